// Worked examples, each of a few phases. The tests that try many runs are in src/searches/.
import ./messages { Attempt, Direction, Stamp }
import ./site { State, Vote }
import ./support/clusters { all_yes, decisions, phase, weighted }
import ./weights { Weights }

fn tentative(direction: Direction, attempt: Attempt) -> State {
  :undecided(:tentative(Stamp { direction, attempt }))
}

test "an undisturbed commit takes five rounds and loses nothing" {
  var cluster = all_yes(3, [])
  expect run_phase(edit cluster, phase("aaa")).map(round => round.lost) == [0, 0, 0, 0, 0]
  expect decisions(cluster) == [:commit, :commit, :commit]
}

test "the survivors commit if one of them heard the proposal, and otherwise abort" {
  heard = all_yes(3, [phase("aaa", 2), phase("aba", 1), phase(".aa")])
  expect decisions(heard) == [none, :commit, :commit]
  expect decisions(all_yes(3, [phase("aaa", 2), phase(".aa")])) == [none, :abort, :abort]
}

test "a stand-in hears out every site that it can reach, and not just the first majority" {
  cluster = all_yes(5, [phase("aaaaa", 2), phase("abbba", 1), phase(".aaaa")])
  expect decisions(cluster) == [none, :commit, :commit, :commit, :commit]
}

test "two halves both wait, and finish when they meet again" {
  split = [phase("aaaa", 3), phase("aabb")]
  expect decisions(all_yes(4, split)) == [none, none, none, none]
  expect decisions(all_yes(4, split + [phase("aaaa")])) == [:commit, :commit, :commit, :commit]
}

test "the heavier of two halves carries on, and exactly half of the weight doesn't" {
  split = [phase("aaaa", 3), phase("aabb")]
  expect decisions(weighted([2, 1, 1, 1], split)) == [:commit, :commit, none, none]
  expect decisions(weighted([3, 1, 2, 2], split)) == [none, none, none, none]
}

test "one site can be a majority alone, and the others wait even while it's down" {
  voted = phase("aaaa", 2)
  expect decisions(weighted([1, 1, 1, 4], [voted, phase("...a")])) == [none, none, none, :abort]
  expect decisions(weighted([1, 1, 1, 4], [voted, phase("aaa.")])) == [none, none, none, none]
}

test "a coordinator that's a majority alone still needs every vote" {
  expect decisions(weighted([5, 1, 0], [phase("aa.")])) == [:abort, :abort, none]
}

test "an observer coordinates, and its vote of no rules out a commit" {
  vote = each(Vote.all)
  var cluster = Cluster([vote, :yes, :yes], Weights([0, 1, 1]), :prefer_abort)
  expect run_phase(edit cluster, phase("aaa")).size <= 5
  expect decisions(cluster).all(outcome => outcome == if vote is :yes { :commit } else { :abort })
}

test "a stand-in follows an attempt that only an observer reports" {
  cluster = weighted([1, 0, 2], [phase("aaa", 2), phase("aab", 1), phase(".aa")])
  expect decisions(cluster) == [none, :commit, :commit]
}

test "a minority learns the outcome from any site that knows it" {
  cluster = all_yes(5, [phase("aaaaa", 3), phase("aaabb"), phase("..aa.")])
  expect decisions(cluster) == [:commit, :commit, :commit, :commit, none]
}

// Without attempt numbers, these two sites would be stuck, though they're a majority.
test "a tentative abort overrides a tentative commit from an earlier attempt" {
  var cluster = all_yes(3, [phase("aaa", 2), phase("abb", 9), phase("abc", 1)])
  expect cluster.sites.map(site => site.state)
    == [tentative(:commit, 1), tentative(:abort, 2), :undecided(:voted_yes)]
  _ = run_phase(edit cluster, phase("aa."))
  expect decisions(cluster) == [:abort, :abort, none]
}

test "recovery can be interrupted any number of times" {
  var cluster = all_yes(3, [phase("aaa", 3), phase("...")])
  for attempt in 2..200 {
    // Two sites get as far as their stamps, and then all three crash.
    pair = ["aa.", ".aa", "a.a"][attempt % 3]
    _ = run_phase(edit cluster, phase(pair, 8))
    _ = run_phase(edit cluster, phase("..."))
    expect cluster.sites.count(site => site.state == tentative(:commit, attempt)) == 2
  }

  _ = run_phase(edit cluster, phase("aaa"))
  expect decisions(cluster) == [:commit, :commit, :commit]
}
