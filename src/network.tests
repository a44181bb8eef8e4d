import ./site { Vote }
import ./support/clusters { all_yes, decisions, phase, weighted }
import ./support/drawn { Drawer, outweigh_the_rest, site_ids }
import ./weights { Weight }

fn tentative(direction: Direction, attempt: Attempt) -> State {
  :tentative(Stamp { direction, attempt })
}

test "an undisturbed commit takes five rounds and loses nothing" {
  var cluster = all_yes(3, [])
  expect run_phase(edit cluster, phase("aaa")).map(round => round.lost) == [0, 0, 0, 0, 0]
  expect decisions(cluster) == [:commit, :commit, :commit]
}

test "the survivors commit if one of them heard the proposal, and otherwise abort" {
  heard = all_yes(3, [phase("aaa", 2), phase("aba", 1), phase(".aa")])
  expect decisions(heard) == [none, :commit, :commit]
  expect decisions(all_yes(3, [phase("aaa", 2), phase(".aa")])) == [none, :abort, :abort]
}

test "a stand-in hears out every site that it can reach, and not just the first majority" {
  cluster = all_yes(5, [phase("aaaaa", 2), phase("abbba", 1), phase(".aaaa")])
  expect decisions(cluster) == [none, :commit, :commit, :commit, :commit]
}

test "two halves both wait, and finish when they meet again" {
  split = [phase("aaaa", 3), phase("aabb")]
  expect decisions(all_yes(4, split)) == [none, none, none, none]
  expect decisions(all_yes(4, split + [phase("aaaa")])) == [:commit, :commit, :commit, :commit]
}

test "the heavier of two halves carries on, and exactly half of the weight doesn't" {
  split = [phase("aaaa", 3), phase("aabb")]
  expect decisions(weighted([2, 1, 1, 1], split)) == [:commit, :commit, none, none]
  expect decisions(weighted([3, 1, 2, 2], split)) == [none, none, none, none]
}

test "one site can be a majority alone, and the others wait even while it's down" {
  voted = phase("aaaa", 2)
  expect decisions(weighted([1, 1, 1, 4], [voted, phase("...a")])) == [none, none, none, :abort]
  expect decisions(weighted([1, 1, 1, 4], [voted, phase("aaa.")])) == [none, none, none, none]
}

test "a coordinator that's a majority alone still needs every vote" {
  expect decisions(weighted([5, 1, 0], [phase("aa.")])) == [:abort, :abort, none]
}

test "an observer coordinates, and its vote of no rules out a commit" {
  vote = each(Vote.all)
  var cluster = Cluster([vote, :yes, :yes], Weights([0, 1, 1]))
  expect run_phase(edit cluster, phase("aaa")).size <= 5
  expect decisions(cluster).all(outcome => outcome == if vote is :yes { :commit } else { :abort })
}

test "a stand-in follows an attempt that only an observer reports" {
  cluster = weighted([1, 0, 2], [phase("aaa", 2), phase("aab", 1), phase(".aa")])
  expect decisions(cluster) == [none, :commit, :commit]
}

test "a minority learns the outcome from any site that knows it" {
  cluster = all_yes(5, [phase("aaaaa", 3), phase("aaabb"), phase("..aa.")])
  expect decisions(cluster) == [:commit, :commit, :commit, :commit, none]
}

// Without attempt numbers, these two sites would be stuck, though they're a majority.
test "a tentative abort overrides a tentative commit from an earlier attempt" {
  var cluster = all_yes(3, [phase("aaa", 2), phase("abb", 9), phase("abc", 1)])
  expect cluster.sites.map(site => site.state)
    == [tentative(:commit, 1), tentative(:abort, 2), :voted_yes]
  _ = run_phase(edit cluster, phase("aa."))
  expect decisions(cluster) == [:abort, :abort, none]
}

test "recovery can be interrupted any number of times" {
  var cluster = all_yes(3, [phase("aaa", 3), phase("...")])
  for attempt in 2..200 {
    // Two sites get as far as their stamps, and then all three crash.
    pair = ["aa.", ".aa", "a.a"][attempt % 3]
    _ = run_phase(edit cluster, phase(pair, 8))
    _ = run_phase(edit cluster, phase("..."))
    expect cluster.sites.count(site => site.state == tentative(:commit, attempt)) == 2
  }

  _ = run_phase(edit cluster, phase("aaa"))
  expect decisions(cluster) == [:commit, :commit, :commit]
}

// Draws a phase of one round, in which these sites are a group and the others are anywhere else.
fn around(edit draw: Drawer, members: [SiteId], site_count: Size) -> Phase {
  groups = List.filled_by(site_count, id => if members.has(id) {
    "a"
  } else {
    ["b", "c", "."][draw.rng.below(3)]
  })

  phase(groups.join(""), 1)
}

test "a majority that stays the same decides, while the other sites split, crash and return" (
  seed: u32,
) {
  var draw = Drawer(seed)
  run = draw.run()
  var cluster = run.start()
  for each_phase in run.phases { _ = run_phase(edit cluster, each_phase) }

  site_count = run.votes.size
  members = draw.majority(cluster.weights)
  for _ in 0..37 {
    _ = run_phase(edit cluster, around(edit draw, members, site_count))
  }

  expect members.all(id => cluster.sites[id].decision() is not none)
}

test "a site that answers each roll call and then goes down doesn't hold up a majority" {
  var cluster = all_yes(3, [phase("aaa", 3), phase("...")])
  for _ in 0..50 {
    for each_phase in [phase(".aa", 1), phase("aaa", 2)] { _ = run_phase(edit cluster, each_phase) }
  }

  expect decisions(cluster)[1..] == [:commit, :commit]
}

test "a site that stands again and again, and is cut off each time, doesn't hold up a majority" {
  var cluster = all_yes(3, [phase("aaa", 3), phase("...")])
  for _ in 0..50 {
    // Site 1 is there for the roll call and for its candidacy, but never hears the reports.
    for each_phase in [phase("aaa", 5), phase("baa", 1)] { _ = run_phase(edit cluster, each_phase) }
  }

  expect decisions(cluster)[1..] == [:commit, :commit]
}

// All that can happen next while these sites stay together. Each of the others joins them, is cut
// off or is down, either for a round or for no time at all.
fn moves_around(members: [SiteId], site_count: Size) -> List<Phase> {
  var splits: List<Text> = [""]
  for id in 0..site_count {
    places: List<Text> = if members.has(id) { ["a"] } else { ["a", "b", "c", "."] }
    splits = splits.flat_map(groups => places.map(place => groups + place))
  }

  splits.flat_map(groups => [phase(groups, 0), phase(groups, 1)])
}

// The spec sets no limit. This one only has to tell a delay from a wait that never ends.
const patience = 100

// Tries every sequence of moves, and expects the members to have decided by the end of each.
fn expect_cannot_be_held_up(start: Cluster, members: [SiteId]) {
  moves = moves_around(members, start.sites.size)
  var pending: List<(Cluster, Int)> = [(start, 0)]
  var seen = Set<(List<Site>, List<Message>, Int)>()
  while pending.pop() is some((before, elapsed)) {
    if members.all(id => before.sites[id].decision() is not none) { continue }
    expect elapsed < patience
    for move in moves {
      var after = copy before
      later = elapsed + run_phase(edit after, move).size
      if seen.add((after.sites, after.in_flight, later)) { pending.push((after, later)) }
    }
  }
}

test "whatever came before, and whatever one other site does, a connected majority decides" (
  seed: u32,
) {
  var draw = Drawer(seed)
  run = draw.run()
  ids = site_ids(run.votes.size)
  all_but_one = ids.map(other => ids.filter(id => id != other))
  majorities = all_but_one.filter(members => outweigh_the_rest(members, run.weights()))
  if majorities.is_empty() { return }
  var cluster = run.start()
  for each_phase in run.phases {
    _ = run_phase(edit cluster, each_phase)
    expect_cannot_be_held_up(cluster, majorities[draw.rng.below(majorities.size)])
  }
}

test "two sites can't hold up the other three by taking turns" {
  first = each(0..4)
  second = each(first + 1..5)
  cluster = all_yes(5, [phase("aaaaa", 3), phase(".....")])
  members = site_ids(5).filter(id => id != first and id != second)
  expect_cannot_be_held_up(cluster, members)
}

test "two sites can't hold up a majority by being heavier, or by being observers" {
  (weights, members): (List<Weight>, List<SiteId>) =
    each(([3, 3, 2, 2, 3], [2, 3, 4]), ([0, 0, 1], [2]), ([0, 1, 1, 3], [0, 3]))
  everyone = phase("a".repeat(weights.size), 3)
  expect_cannot_be_held_up(weighted(weights, [everyone, phase(".".repeat(weights.size))]), members)
}

test "a bare majority of up to seven sites decides, while the others repeat any moves" (seed: u32) {
  var draw = Drawer(seed)
  run = draw.run()
  var start = run.start()
  for each_phase in run.phases.first_items(1 + draw.rng.below(4)) {
    _ = run_phase(edit start, each_phase)
  }

  site_count = run.votes.size
  members = draw.majority(start.weights)
  moves = moves_around(members, site_count)
  for _ in 0..20 {
    // The others have to be there for much of the time, or they're never chosen to stand.
    cycle = [phase("a".repeat(site_count), 1 + draw.rng.below(8))]
      + List.filled_by(1 + draw.rng.below(3), _ => moves[draw.rng.below(moves.size)])
    var cluster = copy start
    for _ in 0..patience {
      for move in cycle { _ = run_phase(edit cluster, move) }
    }

    expect members.all(id => cluster.sites[id].decision() is not none)
  }
}
