// Tries to keep a connected majority from deciding, by having the other sites come and go.
import ../cluster { Cluster }
import ../messages { Message }
import ../network { most_rounds, run_phase }
import ../phases { Phase }
import ../site { Site }
import ../support/clusters { after_phases, all_yes, decisions, phase, play, weighted }
import ../support/drawn { Drawer, outweigh_the_rest, site_ids }
import ../tally { SiteId }
import ../weights { Weight }

// The spec sets no limit. This one only has to tell a delay from a wait that never ends.
const patience = 100

test "a site that answers each roll call and then goes down doesn't hold up a majority" {
  var cluster = all_yes(3, [phase("aaa", 3), phase("...")])
  for _ in 0..50 { play(edit cluster, [phase(".aa", 1), phase("aaa", 2)]) }

  expect decisions(cluster)[1..] == [:commit, :commit]
}

test "a site that stands again and again, and is cut off each time, doesn't hold up a majority" {
  var cluster = all_yes(3, [phase("aaa", 3), phase("...")])
  for _ in 0..50 {
    // Site 1 is there for the roll call and for its candidacy, but never hears the reports.
    play(edit cluster, [phase("aaa", 5), phase("baa", 1)])
  }

  expect decisions(cluster)[1..] == [:commit, :commit]
}

test "a majority that stays the same decides, while the other sites split, crash and return" (
  seed: u32,
) {
  var draw = Drawer(seed)
  var cluster = after_phases(draw.run())
  site_count = cluster.sites.size
  members = draw.majority(cluster.weights)
  for _ in 0..most_rounds {
    _ = run_phase(edit cluster, around(edit draw, members, site_count))
  }

  expect members.all(id => cluster.sites[id].decision() is not none)
}

test "whatever came before, and whatever one other site does, a connected majority decides" (
  seed: u32,
) {
  var draw = Drawer(seed)
  run = draw.run()
  ids = site_ids(run.votes.size)
  all_but_one = ids.map(other => ids.filter(id => id != other))
  majorities = all_but_one.filter(members => outweigh_the_rest(members, run.weights()))
  if majorities.is_empty() { return }
  var cluster = run.start()
  for each_phase in run.phases {
    _ = run_phase(edit cluster, each_phase)
    expect_cannot_be_held_up(cluster, majorities[draw.rng.below(majorities.size)])
  }
}

test "two sites can't hold up the other three by taking turns" {
  first = each(0..4)
  second = each(first + 1..5)
  cluster = all_yes(5, [phase("aaaaa", 3), phase(".....")])
  members = site_ids(5).filter(id => id != first and id != second)
  expect_cannot_be_held_up(cluster, members)
}

test "two sites can't hold up a majority by being heavier, or by being observers" {
  (weights, members): (List<Weight>, List<SiteId>) =
    each(([3, 3, 2, 2, 3], [2, 3, 4]), ([0, 0, 1], [2]), ([0, 1, 1, 3], [0, 3]))
  everyone = phase("a".repeat(weights.size), 3)
  expect_cannot_be_held_up(weighted(weights, [everyone, phase(".".repeat(weights.size))]), members)
}

test "a bare majority of up to seven sites decides, while the others repeat any moves" (seed: u32) {
  var draw = Drawer(seed)
  var run = draw.run()
  run.phases.truncate(1 + draw.rng.below(4))
  start = after_phases(run)
  site_count = start.sites.size
  members = draw.majority(start.weights)
  moves = moves_around(members, site_count)
  for _ in 0..20 {
    // The others have to be there for much of the time, or they're never chosen to stand.
    cycle = [phase("a".repeat(site_count), 1 + draw.rng.below(8))]
      + List.filled_by(1 + draw.rng.below(3), _ => moves[draw.rng.below(moves.size)])
    var cluster = copy start
    for _ in 0..patience { play(edit cluster, cycle) }

    expect members.all(id => cluster.sites[id].decision() is not none)
  }
}

// Tries every sequence of moves, and expects the members to have decided by the end of each.
fn expect_cannot_be_held_up(start: Cluster, members: [SiteId]) {
  moves = moves_around(members, start.sites.size)
  var pending: List<(Cluster, Int)> = [(start, 0)]
  var seen = Set<(List<Site>, List<Message>, Int)>()
  while pending.pop() is some((before, elapsed)) {
    if members.all(id => before.sites[id].decision() is not none) { continue }
    expect elapsed < patience
    for move in moves {
      var after = copy before
      later = elapsed + run_phase(edit after, move).size
      if seen.add((after.sites, after.in_flight, later)) { pending.push((after, later)) }
    }
  }
}

// All that can happen next while these sites stay together. Each of the others joins them, is cut
// off or is down, either for a round or for no time at all.
fn moves_around(members: [SiteId], site_count: Size) -> List<Phase> {
  var splits: List<Text> = [""]
  for id in 0..site_count {
    places: List<Text> = if members.has(id) { ["a"] } else { ["a", "b", "c", "."] }
    splits = splits.flat_map(groups => places.map(place => groups + place))
  }

  splits.flat_map(groups => [phase(groups, 0), phase(groups, 1)])
}

// Draws a phase of one round, in which these sites are a group and the others are anywhere else.
fn around(edit draw: Drawer, members: [SiteId], site_count: Size) -> Phase {
  groups = List.filled_by(site_count, id => if members.has(id) {
    "a"
  } else {
    ["b", "c", "."][draw.rng.below(3)]
  })

  phase(groups.join(""), 1)
}
