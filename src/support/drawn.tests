// Draws votes, weights and phases for tests. Most phases are short and have a large group, so that
// recoveries get under way and are interrupted at every stage.
import random
import ../cluster { Cluster }
import ../phases { Phase }
import ../site { Policy, Vote }
import ../tally { SiteId }
import ../weights { Weight, Weights }

// `given_weights` is none for a run without --weights.
pub data Run {
  votes: List<Vote>,
  phases: List<Phase>,
  given_weights: List<Weight>? = none,
  policy: Policy = :prefer_abort,
}

pub fn Run.weights(self) -> Weights {
  Weights(@given_weights else List.filled(@votes.size, Weight(1)))
}

// The sites before the first phase.
pub fn Run.start(self) -> Cluster { Cluster(@votes, @weights(), @policy) }

// Whether the sites with these numbers, from 1, are a majority.
pub fn Run.is_majority(self, sites: [Int]) -> Bool {
  outweigh_the_rest(sites.map(site => Size(site - 1)), @weights())
}

pub type Drawer { pub rng: random.Rng, is_weighted: Bool, policy: Policy }

// A test that calls this runs with and without weights, and under each policy.
pub fn Drawer.new(seed: u32) -> Drawer {
  Drawer { rng: random.new(seed), is_weighted: each(false, true), policy: each(Policy.all) }
}

pub fn Drawer.run(edit self) -> Run {
  votes = @votes(most_sites: 7)

  // Most runs get past the voting, since otherwise nearly all would abort at once.
  var phases: List<Phase> = [
    Phase { group_of: List.filled(votes.size, 0), max_rounds: [0, 1, 2, 2, 2, 3][@rng.below(6)] },
  ]
  if @policy is :prefer_commit and @rng.below(3) > 0 { phases = @outage_in_voting(votes.size) }
  for _ in 0..@rng.below(12) { phases.push(@phase(votes.size)) }
  @run_of(votes, phases)
}

// Any number of sites miss the request to vote, and the others hold up to three elections. Those
// sites are mostly down, or they'd time out and abort, but come back as each candidate stands.
pub fn Drawer.run_with_missed_votes(edit self) -> Run {
  site_count = 2 + @rng.below(6)
  everyone: List<Size?> = List.filled(site_count, 0)
  var voters = copy everyone
  for _ in 0..@rng.below(4) { voters[1 + @rng.below(site_count - 1)] = none }

  var phases: List<Phase> = [Phase { group_of: voters, max_rounds: 1 }]
  for _ in 0..=@rng.below(3) {
    phases += outage_until_one_stands(voters)

    // The candidacy arrives, and then the reports do. Either may miss a site.
    for _ in 0..2 {
      var reached = copy everyone
      if @rng.below(4) == 0 { reached[@rng.below(site_count)] = none }
      phases.push(Phase { group_of: reached, max_rounds: 1 })
    }

    // The candidate may propose, and the proposal may arrive.
    group_of = if @rng.below(5) == 0 { everyone } else { voters }
    phases.push(Phase { group_of, max_rounds: @rng.below(3) })
  }

  votes = voters.map(group => if group is none and @rng.below(3) == 0 { Vote.no } else { :yes })
  @run_of(votes, phases)
}

// Sites with these votes, for a test that chooses what happens to them as it goes.
pub fn Drawer.cluster(edit self, votes: [Vote]) -> Cluster { @run_of(votes, []).start() }

// A no is rare, since it leaves nothing to recover.
pub fn Drawer.votes(edit self, most_sites: Size) -> List<Vote> {
  site_count = 1 + @rng.below(most_sites)
  List.filled_by(site_count, _ => if @rng.below(30) == 0 { Vote.no } else { :yes })
}

// Adds sites in a random order until they're a majority.
pub fn Drawer.majority(edit self, weights: Weights) -> List<SiteId> {
  var ids = site_ids(weights.site_count()), members = List<SiteId>()
  @rng.shuffle(edit ids)
  for id in ids {
    if not outweigh_the_rest(members, weights) { members.push(id) }
  }

  members
}

fn Drawer.run_of(edit self, votes: [Vote], phases: [Phase]) -> Run {
  given_weights: List<Weight>? = if @is_weighted { @weights(votes.size) } else { none }
  Run { votes, phases, given_weights, policy: @policy }
}

// Most weights are small, so that observers, ties and exact halves are common.
fn Drawer.weights(edit self, site_count: Size) -> List<Weight> {
  choices: List<Weight> = [0, 0, 0, 0, 1, 1, 1, 1, 2, 2, 2, 3, 3, 5, 1_000_000]
  loop {
    weights = List.filled_by(site_count, _ => choices[@rng.below(choices.size)])
    if weights.any(weight => weight > 0) { return weights }
  }
}

fn Drawer.phase(edit self, site_count: Size) -> Phase {
  groups: List<Size?> = [0, 0, 0, 0, 0, 0, 1, 1, 2, none, none]
  Phase {
    group_of: List.filled_by(site_count, _ => groups[@rng.below(groups.size)]),
    max_rounds: if @rng.below(10) == 0 { none } else { @rng.below(9) },
  }
}

// The power fails before the votes are counted, and every site is back for the election. Often one
// of them has missed the request to vote, and is down until a candidate stands.
fn Drawer.outage_in_voting(edit self, site_count: Size) -> List<Phase> {
  everyone: List<Size?> = List.filled(site_count, 0)
  var voters = copy everyone
  if @rng.below(3) == 0 { voters[@rng.below(site_count)] = none }
  [Phase { group_of: voters, max_rounds: 1 }]
    + outage_until_one_stands(voters)
    + [Phase { group_of: everyone, max_rounds: 1 + @rng.below(5) }]
}

// Sites that restart take one round each to call the roll, answer it, count the answers and stand.
const rounds_to_stand = 4

// Every site goes down. Then these are back, up to the point at which a candidacy is in flight.
fn outage_until_one_stands(restarted: [Size?]) -> List<Phase> {
  [
    Phase { group_of: List.filled(restarted.size, none), max_rounds: none },
    Phase { group_of: restarted, max_rounds: rounds_to_stand },
  ]
}

// Whether these sites outweigh all the others.
pub fn outweigh_the_rest(ids: [SiteId], weights: Weights) -> Bool {
  var lead = 0
  for id, weight in weights.by_site.value {
    lead += if ids.has(id) { weight } else { -Int(weight) }
  }

  lead > 0
}

pub fn site_ids(site_count: Size) -> List<SiteId> { List.filled_by(site_count, id => SiteId(id)) }

// The sites as a user numbers them, from 1.
pub fn site_numbers(site_count: Size) -> List<Int> { List.filled_by(site_count, id => Int(id) + 1) }

// The command line that asks for this run.
pub fn Run.arguments(self) -> Text {
  var words = @votes.map(vote => vote.name).join(",")
  if @given_weights is some(weights) {
    words.add(" --weights {weights.map(weight => "{weight}").join(",")}")
  }

  if @policy is :prefer_commit { words.add(" --prefer-commit") }

  for phase in @phases {
    groups = groups_in(phase).map(group => group.map(number => "{number}").join(","))
    words.add(if groups.is_empty() { " none" } else { " {groups.join("/")}" })
    if phase.max_rounds is some(limit) { words.add(":{limit}") }
  }

  words
}

// The running sites of each group, numbered from 1. The group with the lowest site is first.
pub fn groups_in(phase: Phase) -> List<List<Int>> {
  running = site_numbers(phase.group_of.size).filter(site => phase.group_of[site - 1] is not none)
  running.group_by(site => phase.group_of[site - 1]).values().sorted()
}

expect groups_in(Phase { group_of: [7, 0, none, 1, 2, 7], max_rounds: none })
  == [[1, 6], [2], [4], [5]]
