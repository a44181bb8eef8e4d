import random
import ./support/drawn { Drawer, site_ids }
import ./messages { Stamp }

// Delivers the oldest message to those of these sites that it's for, and discards it.
fn Cluster.pass_on(edit self, reached: [SiteId]) {
  for id in reached {
    if @in_flight[0].is_for(id) { _ = @deliver(0, id) }
  }

  @discard_oldest(1)
}

fn Cluster.drain(edit self, reached: [SiteId]) {
  while not @in_flight.is_empty() { @pass_on(reached) }
}

test "with no failures, the transaction commits exactly when every vote is yes" (
  first: Vote,
  others: List<Vote>,
  seed: u32,
) {
  var draw = Drawer(seed)
  votes = [first] + others
  var cluster = draw.cluster(votes)
  cluster.drain(site_ids(votes.size))
  for site in cluster.sites {
    expect site.decision() == if votes.has(:no) { :abort } else { :commit }
  }
}

test "the coordinator commits only once a majority is in tentative commit" {
  var cluster = Cluster([:yes, :yes, :yes], Weights.equal(3), :prefer_abort)
  for _ in 0..4 { cluster.pass_on([0, 1, 2]) }  // The request, and three votes.

  var alone = copy cluster
  alone.drain([0])
  expect alone.sites[0].state == :undecided(:tentative(Stamp { direction: :commit, attempt: 1 }))

  cluster.drain([0, 1])
  expect cluster.sites.map(site => site.decision()) == [:commit, :commit, none]
}

// The network and the timers do whatever they like. Numbers are taken modulo what there is.
type Mishap =
  | pass_on(missed: List<u8>)
  | deliver_out_of_turn(position: u8, to: u8)
  | time_out(u8)
  | crash(u8)

fn Cluster.suffer(edit self, mishap: Mishap) {
  count = @sites.size
  match mishap {
    :pass_on(missed) => if not @in_flight.is_empty() {
      @pass_on(site_ids(count).filter(id => not missed.first_items(2).has(u8(id))))
    }
    :deliver_out_of_turn(position, to) => if not @in_flight.is_empty() {
      at = Int(position) % @in_flight.size
      _ = @deliver(at, if @in_flight[at].to is :only(id) { id } else { Int(to) % count })
    }
    :time_out(id) => _ = @time_out(Int(id) % count)
    :crash(id) => @crash(Int(id) % count)
  }
}

fn random_mishap(edit rng: random.Rng) -> Mishap {
  match rng.below(20) {
    0 => :crash(u8(rng.below(60)))
    1..=3 => :time_out(u8(rng.below(60)))
    4..=7 => :deliver_out_of_turn(u8(rng.below(256)), u8(rng.below(60)))
    else => :pass_on([u8(rng.below(8)), u8(rng.below(8))])
  }
}

test "after any loss, delay, repeat or crash, sites agree and a connected majority decides" (
  seed: u32,
) {
  var draw = Drawer(seed)
  for _ in 0..20 {
    votes = draw.votes(most_sites: 6)
    var cluster = draw.cluster(votes)

    // Most runs get past the voting, since otherwise nearly all would abort at once.
    if draw.rng.below(4) > 0 {
      for _ in 0..=votes.size { cluster.suffer(:pass_on([])) }
    }

    for _ in 0..draw.rng.below(150) { cluster.suffer(random_mishap(edit draw.rng)) }

    // The survivors' timers run in any order, but slower than their messages. It can take two
    // timeouts to be done with a stale election, and then one each to call the roll, stand and
    // propose.
    var survivors = draw.majority(cluster.weights)
    cluster.drain(survivors)
    for _ in 0..5 {
      draw.rng.shuffle(edit survivors)
      for id in survivors {
        _ = cluster.time_out(id)
        cluster.drain(survivors)
      }
    }

    expect survivors.all(id => cluster.sites[id].decision() is not none)
    decisions = Set.of(cluster.sites.filter_map(site => site.decision()))
    expect decisions.size == 1
    expect not (votes.has(:no) and decisions.has(:commit))
    expect cluster.sites.all(site => cluster.weights.by_site[site.id] > 0 or site.last_stood == 1)
  }
}
