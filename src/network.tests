import ./site { State, Vote }

// Each character is a site's group, or a dot if the site is down.
fn phase(groups: Str, max_rounds: Size? = none) -> Phase {
  Phase {
    group_of: groups.bytes.map(byte => if byte == '.' { none } else { Size(byte) }),
    max_rounds,
  }
}

fn all_yes(site_count: Size, phases: [Phase]) -> Cluster {
  var cluster = Cluster(List.filled(site_count, Vote.yes))
  for each_phase in phases { _ = run_phase(edit cluster, each_phase) }
  cluster
}

fn decisions(cluster: Cluster) -> List<Direction?> { cluster.sites.map(site => site.decision()) }

fn tentative(direction: Direction, attempt: Attempt) -> State {
  :tentative(Stamp { direction, attempt })
}

test "an undisturbed commit takes five rounds and loses nothing" {
  var cluster = all_yes(3, [])
  expect run_phase(edit cluster, phase("aaa")).map(round => round.lost) == [0, 0, 0, 0, 0]
  expect decisions(cluster) == [:commit, :commit, :commit]
}

test "the survivors commit if one of them heard the proposal, and otherwise abort" {
  heard = all_yes(3, [phase("aaa", 2), phase("aba", 1), phase(".aa")])
  expect decisions(heard) == [none, :commit, :commit]
  expect decisions(all_yes(3, [phase("aaa", 2), phase(".aa")])) == [none, :abort, :abort]
}

test "two halves both wait, and finish when they meet again" {
  split = [phase("aaaa", 3), phase("aabb")]
  expect decisions(all_yes(4, split)) == [none, none, none, none]
  expect decisions(all_yes(4, split + [phase("aaaa")])) == [:commit, :commit, :commit, :commit]
}

test "a minority learns the outcome from any site that knows it" {
  cluster = all_yes(5, [phase("aaaaa", 3), phase("aaabb"), phase("..aa.")])
  expect decisions(cluster) == [:commit, :commit, :commit, :commit, none]
}

// Without attempt numbers, these two sites would be stuck, though they're a majority.
test "a tentative abort overrides a tentative commit from an earlier attempt" {
  var cluster = all_yes(3, [phase("aaa", 2), phase("abb", 8), phase("abc", 1)])
  expect cluster.sites.map(site => site.state)
    == [tentative(:commit, 1), tentative(:abort, 2), :voted_yes]
  _ = run_phase(edit cluster, phase("aa."))
  expect decisions(cluster) == [:abort, :abort, none]
}

test "recovery can be interrupted any number of times" {
  var cluster = all_yes(3, [phase("aaa", 3), phase("...")])
  for attempt in 2..200 {
    // Two sites get as far as their stamps, and then all three crash.
    pair = ["aa.", ".aa", "a.a"][attempt % 3]
    _ = run_phase(edit cluster, phase(pair, 7))
    _ = run_phase(edit cluster, phase("..."))
    expect cluster.sites.count(site => site.state == tentative(:commit, attempt)) == 2
  }

  _ = run_phase(edit cluster, phase("aaa"))
  expect decisions(cluster) == [:commit, :commit, :commit]
}
