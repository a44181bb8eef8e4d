// Searches the states that partitions can lead to. The sites have to agree in each, and have to
// settle if a partition lasts: a majority decides, and any site that's left waiting is really
// stuck.
import ../cluster { Cluster }
import ../messages { Attempt, Message }
import ../network { run_phase }
import ../site { Policy, Site, Vote }
import ../support/clusters { decisions, phase }
import ../support/drawn { Drawer, outweigh_the_rest, site_ids }
import ../weights { Weight, Weights }

test "three sites agree and settle, from the states that they reach in three attempts" {
  set_time_limit(360s)
  explore_three([each(Vote.all), each(Vote.all), each(Vote.all)], Weights.equal(3), attempts: 3)
}

test "three weighted sites agree and settle, from the states that they reach in two attempts" {
  set_time_limit(120s)
  weights: [Weight; 3] = each([0, 1, 1], [1, 0, 2], [1, 1, 2], [1, 2, 2], [0, 0, 1], [3, 1, 1])
  explore_three([:yes, :yes, :yes], Weights(weights), attempts: 2)
}

test "three sites that prefer commit agree and settle, from the states of two attempts" {
  set_time_limit(120s)
  votes = [each(Vote.all), each(Vote.all), each(Vote.all)]
  weights: [Weight; 3] = each([1, 1, 1], [1, 2, 0])
  explore_three(votes, Weights(weights), attempts: 2, policy: :prefer_commit)
}

test "up to seven sites agree and settle, after random partitions" (seed: u32) {
  var draw = Drawer(seed)
  for _ in 0..10 {
    votes = draw.votes(most_sites: 7)
    site_count = votes.size
    var cluster = draw.cluster(votes)
    _ = run_phase(edit cluster, phase("a".repeat(site_count), draw.rng.below(4)))
    for _ in 0..12 {
      groups =
        List.filled_by(site_count, _ => ["a", "a", "a", "a", "b", "."][draw.rng.below(6)]).join("")
      expect_settles(cluster, groups)
      before = copy cluster
      _ = run_phase(edit cluster, phase(groups, 1 + draw.rng.below(8)))
      expect_safe(votes, before, cluster)
    }
  }
}

// Every way to split three sites, with any of them down.
const splits_of_three = [
  "aaa", "aab", "aba", "abb", "abc", "aa.", "ab.", "a.a", "a.b", ".aa", ".ab", "a..", ".a.", "..a",
  "...",
]

// Tries every sequence of rounds, under every split, until a site stands for too high an attempt.
fn explore_three(
  votes: [Vote],
  weights: Weights,
  attempts: Attempt,
  policy: Policy = :prefer_abort,
) {
  var pending: List<Cluster> = [Cluster(votes, weights, policy)]
  var seen = Set<(List<Site>, List<Message>)>()
  while pending.pop() is some(before) {
    for groups in splits_of_three { expect_settles(before, groups) }
    for groups in splits_of_three {
      var after = copy before
      _ = run_phase(edit after, phase(groups, 1))
      expect_safe(votes, before, after)
      is_in_bounds = after.sites.all(site => site.last_stood <= attempts)

      // Of the states that differ only in their streaks, one stands for the rest.
      key = (sites_without_streaks(after), messages_without_streaks(after))
      if is_in_bounds and seen.add(key) { pending.push(after) }
    }
  }
}

fn expect_safe(votes: [Vote], before: Cluster, after: Cluster) {
  outcomes = decisions(after)
  expect not (outcomes.has(:commit) and (outcomes.has(:abort) or votes.has(:no)))
  for id, outcome in decisions(before) { expect outcome is none or outcome == outcomes[id] }
  expect after.sites.all(site => after.weights.by_site[site.id] > 0 or site.last_stood == 1)
}

// Lets a partition last, and expects each majority in it to decide, and any others to be truly
// stuck.
fn expect_settles(start: Cluster, groups: Str) {
  var cluster = copy start
  expect run_phase(edit cluster, phase(groups, 21)).size <= 20
  outcomes = decisions(cluster)
  for id, group in groups.bytes {
    peers = site_ids(groups.size).filter(peer => groups[peer] == group)
    if group != '.' and outweigh_the_rest(peers, cluster.weights) {
      expect outcomes[id] is not none
    }
  }

  // A site that's stuck loses its streak at its next timeout, and nothing else changes.
  settled = sites_without_streaks(cluster)
  for _ in 0..3 { _ = run_phase(edit cluster, phase(groups, 1)) }
  expect sites_without_streaks(cluster) == settled
}

fn sites_without_streaks(cluster: Cluster) -> List<Site> {
  var sites = copy cluster.sites
  for edit site in sites {
    site.streak = 0
    :calling_roll(roll) = edit site.role else continue
    roll.favorite.rank.streak = 0

    // Streaks choose the favorite, but without a majority it's never nominated.
    if not roll.present.is_majority() {
      roll.favorite.id = site.id
      roll.favorite.weight = site.weights.by_site[site.id]
    }
  }

  sites
}

fn messages_without_streaks(cluster: Cluster) -> List<Message> {
  var messages = copy cluster.in_flight
  for edit message in messages {
    if edit message.body is :present(_, rank) { rank.streak = 0 }
  }

  messages
}
