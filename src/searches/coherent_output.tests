// Runs the real main, and checks that what it prints tells one story. This looks only at the
// output, so it doesn't share any mistake in how a site keeps its own records.
import server/scenarios
import ../main { with_tool }
import ../phases { Phase }
import ../support/drawn { Drawer, Run, site_numbers }
import ../support/transcript { Said, number, site_words, transcript_of }

with scenarios

test "the printed rounds lead to the printed states, and bear out their reasons" (seed: u32) {
  var draw = Drawer(seed)
  with_tool(() => for _ in 0..5 { expect_coherent(draw.run()) })
}

// Few drawn runs elect a stand-in while a site has yet to vote.
test "the printed votes bear out each proposal's reason, whichever sites hadn't voted" (seed: u32) {
  var draw = Drawer(seed)
  with_tool(() => for _ in 0..3 { expect_coherent(draw.run_with_missed_votes()) })
}

// Few drawn runs split the sites during the voting, when some give up while others call the roll.
test "the printed rounds read in order, however the voting of four sites is interrupted" {
  splits: List<List<Size?>> =
    List.filled_by(8, bits => [0, Size(bits % 2), Size(bits / 2 % 2), Size(bits / 4)])
  with_tool(
    () => for first in splits {
      for second in splits {
        phases: List<Phase> = [
          Phase { group_of: first, max_rounds: 1 },
          Phase { group_of: second, max_rounds: none },
        ]
        expect_coherent(Run { votes: [:yes, :yes, :yes, :yes], phases })
      }
    }
  )
}

fn expect_coherent(run: Run) {
  transcript = transcript_of(run.arguments())
  var states: List<Text> = List.filled(run.votes.size, "not voted"), story = List<Said>()
  for phase in transcript.phases {
    for said in phase.rounds.flat_map(round => round.acts) {
      expect_borne_out(said.words, story, run)
      if said.words.starts_with("stood") { expect not is_observer(said.site, run) }
      story.push(said)

      // A site can't pass on the outcome until it has decided, and does nothing else afterward.
      has_decided = states[said.site - 1] is "committed" | "aborted"
      expect has_decided == (said.words == "answered with the outcome")
      if state_after(said.words) is some(state) { states[said.site - 1] = state }
    }

    expect phase.sites.map(site => site.state) == states
    for id, site in phase.sites {
      expect_borne_out(site.reason, story, run)
      if site.reason.contains("will stand") { expect not is_observer(id + 1, run) }
    }
  }

  for said in transcript.result {
    state = states[said.site - 1]
    expect said.words == if state is "committed" | "aborted" { state } else { "undecided" }
  }

  expect not (states.has("committed") and (states.has("aborted") or run.votes.has(:no)))
}

fn state_after(act: Str) -> Text? {
  if act == "voted yes" { return act }
  if act.strip_prefix("entered ") is some(state) { return state }
  (outcome, _) = act.cut(':')
  if outcome is "committed" | "aborted" { outcome } else { none }
}

// Whatever a line says that other sites have done, an earlier line has to show them doing.
fn expect_borne_out(words: Str, story: [Said], run: Run) {
  match words.words().list() {
    ["proposed", "commit", "in", "attempt", "1:", ..] =>
      expect sites_that(story, "voted yes").size == run.votes.size
    ["proposed", direction, "in", "attempt", attempt, "every", "site", "backed", ..] => {
      backing = "for attempt {attempt.trim_suffix(":")}, reporting no tentative state"
      expect run.policy is :prefer_commit
      expect story.count(said => said.words.ends_with(backing)) == run.votes.size

      voters = sites_that(story, "voted yes")
      nonvoters = site_numbers(run.votes.size).filter(site => not voters.has(site))
      expect (direction == "commit") == nonvoters.is_empty()
      if direction == "abort" {
        expect words.ends_with("but {site_words(nonvoters)} hadn't voted")
      }
    }
    ["proposed", _, "in", "attempt", attempt, ..] => {
      backers = story.filter(said => said.words.contains("for attempt {attempt.trim_suffix(":")},"))
      expect run.is_majority(backers.map(said => said.site))
    }
    [outcome, "a", "majority", "acknowledged", "attempt", attempt] => {
      direction = if outcome == "committed:" { "commit" } else { "abort" }
      stamped = sites_that(story, "entered tentative {direction} (attempt {attempt})")
      expect run.is_majority(stamped.keys())
    }
    [outcome, "told", "by", "site", teller] => expect sites_that(story, outcome).has(number(teller))
    ["backed", "site", candidate, "for", "attempt", attempt, ..] =>
      expect has_led(story, candidate, attempt.trim_suffix(","))
    ["waiting", "for", "site", leader, _, "in", "attempt", attempt] =>
      expect has_led(story, leader.trim_suffix("'s"), attempt)
    ["waiting", "for", "site", awaited, "to", ..] => expect not is_observer(number(awaited), run)
    else => {}
  }
}

fn is_observer(site: Int, run: Run) -> Bool { run.weights().by_site[site - 1] == 0 }

fn has_led(story: [Said], leader: Str, attempt: Str) -> Bool {
  if attempt == "1" { return leader == "1" }
  story.has(Said { site: number(leader), words: "stood for election in attempt {attempt}" })
}

fn sites_that(story: [Said], prefix: Str) -> Set<Int> {
  Set.of(story.filter(said => said.words.starts_with(prefix)).map(said => said.site))
}
