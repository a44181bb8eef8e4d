// Runs the real main on drawn command lines, and holds all that it prints to what the sites did in
// the plain network. The words are written out again here, so that a slip in report.stet shows.
import server/scenarios
import ../main { with_tool }
import ../messages { Attempt, Stamp, Stance }
import ../phases { Phase }
import ../site { Policy, Site }
import ../support/drawn { Drawer, Run, groups_in, site_numbers }
import ../support/plain { Event, PlainNetwork, PlainRound }
import ../support/transcript {
  PrintedRound, PrintedSite, Said, read_sentence, site_words, transcript_of,
}
import ../tally { Tally }

with scenarios

test "the states, the rounds and the result that are printed are what the sites did" (seed: u32) {
  var draw = Drawer(seed)
  with_tool(() => for _ in 0..5 { expect_faithful(draw.run()) })
}

// Few drawn runs elect a stand-in while a site has yet to vote.
test "each proposal gives the reason that settled it, whichever sites hadn't voted" (seed: u32) {
  var draw = Drawer(seed)
  with_tool(() => for _ in 0..3 { expect_faithful(draw.run_with_missed_votes()) })
}

fn expect_faithful(run: Run) {
  transcript = transcript_of(run.arguments())
  votes = run.votes.map(vote => if vote is :yes { "yes" } else { "no" }).join(", ")
  expect transcript.introduction
    == if run.given_weights is some(weights) {
      listed = weights.map(weight => "{weight}").join(", ")
      total = weights.sum(weight => Int(weight))
      "Votes: {votes}. Weights: {listed}. Site 1 coordinates, and a majority is weight {total / 2 + 1} of {total}."
    } else {
      "Votes: {votes}. Site 1 coordinates, and a majority is {run.votes.size / 2 + 1} of {run.votes.size}."
    }

  expect transcript.phases.size == run.phases.size

  var plain = PlainNetwork(run.votes, run.weights(), run.policy)
  for index, phase in run.phases {
    printed = transcript.phases[index]
    expect printed.groups.map(group => read_sentence(group)) == heading_for(phase)
    rounds = plain.run(phase)
    expect printed.rounds.size == rounds.size
    for position, round in rounds { expect_round(printed.rounds[position], round, run, plain) }

    expect printed.sites == plain.sites.map(site => row_for(site, phase, run))
  }

  expect transcript.result.sorted_by(said => said.site) == plain.sites.map(site => {
    words: Text = if site.state is :decided(_, _) { state_words(site) } else { "undecided" }
    Said { site: site.id + 1, words }
  })

  // --quiet leaves out the rounds, and nothing else.
  var without_rounds = copy transcript
  for edit phase in without_rounds.phases { phase.rounds.clear() }
  expect transcript_of("--quiet {run.arguments()}") == without_rounds
}

fn heading_for(phase: Phase) -> List<List<Said>> {
  var parts = groups_in(phase).map(group => {
    group.map(site => Said { site, words: if group.size == 1 { "alone" } else { "together" } })
  })

  var down = List<Said>()
  for id, group in phase.group_of {
    if group is none { down.push(Said { site: id + 1, words: "down" }) }
  }

  if not down.is_empty() { parts.push(down) }
  parts
}

fn expect_round(printed: PrintedRound, round: PlainRound, run: Run, plain: PlainNetwork) {
  acts = Set.of(round.events.filter_map(event => {
    Said { site: event.after.id + 1, words: try act_words(event, run, plain) }
  }))

  expect Set.of(printed.acts) == acts and printed.acts.size == acts.size

  notes: List<Text> = match round.lost {
    0 if acts.is_empty() => ["messages arrived, and no site had to act"]
    0 => []
    1 => ["the network lost 1 message"]
    else => ["the network lost {round.lost} messages"]
  }

  expect printed.notes == notes
}

// The program goes by the message that a site sent. This goes by how the site changed, if it did.
fn act_words(event: Event, run: Run, plain: PlainNetwork) -> Text? {
  Event { before, after, sent } = event
  if before.state is :decided(_, _) { return sent.map(_ => "answered with the outcome") }
  if after.state is :decided(_, _) { return "{state_words(after)}: {reason_words(after, run)}" }
  if after.state != before.state {
    return if after.state is :undecided(:voted_yes) {
      "voted yes"
    } else {
      "entered {state_words(after)}"
    }
  }

  if after.last_stood != before.last_stood {
    return "stood for election in attempt {after.last_stood}"
  }

  message = try sent
  if after.joined != before.joined and message.to is :only(candidate) {
    reported: Text = if after.state is :undecided(:tentative(_)) {
      state_words(after)
    } else {
      "no tentative state"
    }

    return "backed site {candidate + 1} for attempt {after.joined}, reporting {reported}"
  }

  match (before.role, after.role) {
    _ if message.to is :only(_) => "answered the roll call"
    (:collecting_votes(_), :proposing(_)) => "proposed commit in attempt 1: every site voted yes"
    (:standing(_), :proposing(_)) =>
      proposal_words(after.last_stood, plain.reports_to(after.id, after.last_stood), run.policy)
    else => "timed out and called the roll"
  }
}

// This goes by the reports that reached the stand-in, and not by what it kept of them.
fn proposal_words(attempt: Attempt, reports: [Stance?], policy: Policy) -> Text {
  stamps = reports.filter_map(report => report?.stamp())
  if stamps.max_by(stamp => stamp.attempt) is some(latest) {
    return "proposed {latest.direction.name} in attempt {attempt}: a majority elected it, and the latest report was {stamp_words(latest)}"
  }

  if policy is :prefer_abort or reports.has(none) {
    return "proposed abort in attempt {attempt}: a majority elected it, and reported no attempt"
  }

  nonvoters = site_numbers(reports.size).filter(site => reports[site - 1] is some(:not_voted))
  if nonvoters.is_empty() {
    "proposed commit in attempt {attempt}: every site backed it, and reported no attempt"
  } else {
    "proposed abort in attempt {attempt}: every site backed it, but {site_words(nonvoters)} hadn't voted"
  }
}

fn row_for(site: Site, phase: Phase, run: Run) -> PrintedSite {
  reason: Text = if phase.group_of[site.id] is none { "down" } else { reason_words(site, run) }
  PrintedSite { state: state_words(site), reason }
}

fn state_words(site: Site) -> Text {
  match site.state {
    :undecided(:not_voted) => "not voted"
    :undecided(:voted_yes) => "voted yes"
    :undecided(:tentative(stamp)) => stamp_words(stamp)
    :decided(:commit, _) => "committed"
    :decided(:abort, _) => "aborted"
  }
}

fn stamp_words(stamp: Stamp) -> Text {
  "tentative {if stamp.direction is :commit { "commit" } else { "abort" }} (attempt {stamp.attempt})"
}

fn reason_words(site: Site, run: Run) -> Text {
  match (site.state, site.role) {
    (:decided(_, :voted_no), _) => "voted no"
    (:decided(_, :timed_out), _) => "timed out before the voting finished"
    (:decided(_, :majority(attempt)), _) => "a majority acknowledged attempt {attempt}"
    (:decided(_, :told_by(id)), _) => "told by site {id + 1}"
    (_, :idle) => "restarted, and waiting to time out"
    (:undecided(:not_voted), :following(_)) if site.joined == 1 => "waiting for the request to vote"
    (:undecided(:tentative(stamp)), :following(leader)) if stamp.attempt == site.joined =>
      "waiting for site {leader + 1}'s decision in attempt {stamp.attempt}"
    (_, :following(leader)) => "waiting for site {leader + 1}'s proposal in attempt {site.joined}"
    (_, :collecting_votes(votes)) => "waiting for votes from {site_words(numbers_in(votes, false))}"
    (_, :calling_roll(roll)) => {
      if shortfall(roll.present, run) is some(words) {
        "waiting for a majority to answer its roll call {words}"
      } else if roll.favorite.id == site.id {
        "heard a majority, and will stand when it times out"
      } else if roll.favorite.rank.is_leading {
        "waiting for site {roll.favorite.id + 1} to finish its attempt"
      } else {
        "waiting for site {roll.favorite.id + 1} to stand"
      }
    }
    (_, :standing(election)) => {
      if shortfall(election.backers, run) is some(words) {
        "waiting to be elected for attempt {election.attempt} {words}"
      } else {
        "elected for attempt {election.attempt}, and waiting for any more reports"
      }
    }
    (_, :proposing(proposal)) => {
      awaited =
        "acknowledgments of {proposal.stamp.direction.name} in attempt {proposal.stamp.attempt}"
      words = shortfall(proposal.acknowledged, run) else panic("it should have decided")
      "waiting for {awaited} {words}"
    }
  }
}

// What a tally has and needs, or none if it's a majority.
fn shortfall(tally: Tally, run: Run) -> Text? {
  heard = numbers_in(tally, true)
  if run.is_majority(heard) { return none }
  weights = run.given_weights else return "(has {heard.size}, needs {run.votes.size / 2 + 1})"
  held = heard.sum(site => Int(weights[site - 1]))
  needed = weights.sum(weight => Int(weight)) / 2 + 1
  lacking = numbers_in(tally, false).filter(site => weights[site - 1] != 0)
  "(has weight {held}, needs {needed}, lacks {site_words(lacking)})"
}

fn numbers_in(tally: Tally, has_answered: Bool) -> List<Int> {
  site_numbers(tally.answered.size).filter(site => tally.answered[site - 1] == has_answered)
}
