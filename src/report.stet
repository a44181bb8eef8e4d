// Puts a simulation into words. Sites are numbered from 1 here.
import unicode
import ./messages { Direction, Stamp }
import ./phases { Phase }
import ./rounds { Act, Round }
import ./site { Basis, Grounds, Site, State, first_attempt }
import ./tally { SiteId, Tally }
import ./weights { Weights }

// How a majority is described. It's by weight if the user gave weights, even if they're all 1.
pub type Wording = by_count | by_weight

pub fn introduction(sites: [Site], weights: Weights, wording: Wording) -> Text {
  votes = sites.map(site => site.vote.name).join(", ")
  majority = "{weights.majority()} of {weights.total}"
  match wording {
    :by_count => "Votes: {votes}. Site 1 coordinates, and a majority is {majority}.\n"
    :by_weight => {
      listed = weights.by_site.map(weight => "{weight}").join(", ")
      "Votes: {votes}. Weights: {listed}. Site 1 coordinates, and a majority is weight {majority}.\n"
    }
  }
}

pub fn heading(number: Int, phase: Phase) -> Text {
  var groups = Map<Size, List<SiteId>>(), down = List<SiteId>()
  for id, group in phase.group_of {
    if group is some(key) { groups.get_or_insert(key, []).push(id) } else { down.push(id) }
  }

  var parts =
    groups.map((_, ids) => named(ids) + if ids.size == 1 { " alone" } else { " together" })
  if not down.is_empty() { parts.push("{named(down)} down") }
  "\nPhase {number}: {parts.join("; ")}\n"
}

// What happened in each round. Sites that did the same thing share a line.
pub fn history(rounds: [Round]) -> Text {
  var rows = List<List<Text>>()
  for index, round in rounds {
    // A site may learn the outcome and pass it on in one round, so those answers go last.
    acts = round.acts.entry_list().sorted_by(entry => entry.key is :repeated_outcome)
    var lines = acts.map(entry => "{named(entry.value.keys())} {describe_act(entry.key)}")
    if round.lost > 0 {
      lines.push("the network lost {round.lost.with_noun("message", "messages")}")
    }

    if lines.is_empty() { lines.push("messages arrived, and no site had to act") }
    for position, line in lines {
      rows.push([if position == 0 { "  round {index + 1}" } else { "" }, line])
    }
  }

  if rows.is_empty() { "" } else { unicode.format_table(rows, []) + "\n" }
}

// A line for each site, with its state, and why it decided or what it's waiting for.
pub fn states(sites: [Site], phase: Phase, wording: Wording) -> Text {
  rows: List<List<Text>> = sites.map(site => {
    reason: Text = if phase.is_up(site.id) { explain(site, wording) } else { "down" }
    ["  site {site.id + 1}", describe_state(site.state), reason]
  })

  unicode.format_table(rows, [])
}

pub fn conclusion(sites: [Site]) -> Text {
  var parts = List<Text>()
  for decision in [Direction.commit, Direction.abort, none] {
    ids = sites.filter_map(site => if site.decision() == decision { site.id } else { none })
    verb = if decision is some(direction) { past_tense(direction) } else { "undecided" }
    if not ids.is_empty() { parts.push("{named(ids)} {verb}") }
  }

  "\nResult: {parts.join("; ")}.\n"
}

fn describe_act(act: Act) -> Text {
  match act {
    :voted_yes => "voted yes"
    :called_roll => "timed out and called the roll"
    :answered_roll => "answered the roll call"
    :stood(attempt) => "stood for election in attempt {attempt}"
    :backed(candidate, attempt, reported) => {
      stamp = reported.map(stamp => describe_stamp(stamp)) else "no tentative state"
      "backed site {candidate + 1} for attempt {attempt}, reporting {stamp}"
    }
    :proposed(stamp, basis) => {
      "proposed {stamp.direction.name} in attempt {stamp.attempt}: {describe_basis(basis)}"
    }
    :stamped(stamp) => "entered {describe_stamp(stamp)}"
    :decided(direction, grounds) => "{past_tense(direction)}: {describe_grounds(grounds)}"
    :repeated_outcome => "answered with the outcome"
  }
}

fn describe_basis(basis: Basis) -> Text {
  match basis {
    :all_voted_yes => "every site voted yes"
    :latest_report(stamp) =>
      "a majority elected it, and the latest report was {describe_stamp(stamp)}"
    :all_backed => "every site backed it, and reported no attempt"
    :missing_votes(nonvoters) => "every site backed it, but {named(nonvoters)} hadn't voted"
    :no_attempt => "a majority elected it, and reported no attempt"
  }
}

fn describe_state(state: State) -> Text {
  match state {
    :undecided(:not_voted) => "not voted"
    :undecided(:voted_yes) => "voted yes"
    :undecided(:tentative(stamp)) => describe_stamp(stamp)
    :decided(direction, _) => past_tense(direction)
  }
}

fn describe_stamp(stamp: Stamp) -> Text {
  "tentative {stamp.direction.name} (attempt {stamp.attempt})"
}

table past_tense(direction: Direction) -> Str {
  :commit => "committed"
  :abort  => "aborted"
}

fn describe_grounds(grounds: Grounds) -> Text {
  match grounds {
    :voted_no => "voted no"
    :timed_out => "timed out before the voting finished"
    :majority(attempt) => "a majority acknowledged attempt {attempt}"
    :told_by(id) => "told by site {id + 1}"
  }
}

fn explain(site: Site, wording: Wording) -> Text {
  stance = match site.state {
    :undecided(current) => current
    :decided(_, grounds) => return describe_grounds(grounds)
  }

  match site.role {
    :idle => "restarted, and waiting to time out"
    :following(leader) => {
      awaited = if stance.stamp()?.attempt == site.joined { "decision" } else { "proposal" }
      if stance is :not_voted and site.joined == first_attempt {
        "waiting for the request to vote"
      } else {
        "waiting for site {leader + 1}'s {awaited} in attempt {site.joined}"
      }
    }
    :collecting_votes(votes) => "waiting for votes from {named(votes.missing())}"
    :calling_roll(roll) => match roll.nominee() {
      none => "waiting for a majority to answer its roll call {progress(roll.present, wording)}"
      some(id) if roll.favorite.rank.is_leading => "waiting for site {id + 1} to finish its attempt"
      some(id) if id == site.id => "heard a majority, and will stand when it times out"
      some(id) => "waiting for site {id + 1} to stand"
    }
    :standing(election) if election.backers.is_majority() =>
      "elected for attempt {election.attempt}, and waiting for any more reports"
    :standing(election) =>
      "waiting to be elected for attempt {election.attempt} {progress(election.backers, wording)}"
    :proposing(proposal) => {
      Stamp { direction, attempt } = proposal.stamp
      "waiting for acknowledgments of {direction.name} in attempt {attempt} {progress(proposal.acknowledged, wording)}"
    }
  }
}

fn progress(tally: Tally, wording: Wording) -> Text {
  needed = tally.weights.majority()
  match wording {
    :by_count => "(has {tally.count}, needs {needed})"
    :by_weight => {
      lacking = tally.missing().filter(id => tally.weights.by_site[id] > 0)
      "(has weight {tally.weight}, needs {needed}, lacks {named(lacking)})"
    }
  }
}

fn named(ids: [SiteId]) -> Text {
  "{if ids.size == 1 { "site" } else { "sites" }} {numbers(ids)}"
}

// Writes sites as the command line takes them, as in "1,3-5".
fn numbers(ids: [SiteId]) -> Text {
  var runs = List<(SiteId, SiteId)>()
  for id in ids.sorted() {
    if edit runs.last() is some(run) and run.1 + 1 == id { run.1 = id } else { runs.push((id, id)) }
  }

  runs
    .map(((first, last)) => if first == last { "{first + 1}" } else { "{first + 1}-{last + 1}" })
    .join(",")
}

expect numbers([4, 0, 2, 3, 9]) == "1,3-5,10"
