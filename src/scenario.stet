// What's to be simulated, and how the votes, the weights and the phases that the user typed are
// read.
import ./phases { Phase }
import ./site { Policy, Vote }
import ./tally { SiteId }
import ./weights { Weight, Weights, max_weight }

pub data Scenario { votes: List<Vote>, weights: Weights, policy: Policy, phases: List<Phase> }

pub type Mistake =
  | bad_vote(Text)
  | bad_weight(Text)
  | wrong_weight_count(given: Size, site_count: Size)
  | only_observers
  | bad_sites(Text)
  | no_such_site(number: Int, site_count: Size)
  | repeated_site(number: Int)
  | bad_rounds(Text)

pub fn Mistake.message(self) -> Text {
  match self {
    :bad_vote(word) => "a vote is yes or no, not '{word}'"
    :bad_weight(word) => "a weight is a whole number from 0 to {max_weight}, not '{word}'"
    :wrong_weight_count(given, site_count) =>
      "expected {site_count.with_noun("weight", "weights")}, one for each vote, but got {given}"
    :only_observers => "at least one site needs a weight above 0"
    :bad_sites(word) => "expected a site such as 2 or a range such as 2-4, not '{word}'"
    :no_such_site(number, site_count) =>
      "there's no site {number}, since the votes are for sites 1 to {site_count}"
    :repeated_site(number) => "site {number} is named twice"
    :bad_rounds(word) => "expected a number of rounds after the colon, not '{word}'"
  }
}

// Reads a list such as "yes,no,yes", which has a vote for each site.
pub fn parse_votes(text: Str) -> List<Vote> {
  var votes = List<Vote>()
  for word in text.split(',') {
    votes.push(Vote.from_name(word) else fail Mistake.bad_vote(word))
  }

  votes
}

// Reads a list such as "2,1,0", which has a weight for each site.
pub fn parse_weights(text: Str, site_count: Size) -> Weights {
  var weights = List<Weight>()
  for word in text.split(',') {
    weights.push(parse_weight(word) else fail Mistake.bad_weight(word))
  }

  if weights.size != site_count { fail Mistake.wrong_weight_count(weights.size, site_count) }
  if weights.all(weight => weight == 0) { fail Mistake.only_observers }
  Weights(weights)
}

fn parse_weight(digits: Str) -> Weight? { Weight.of(try digits.parse_digits(10)) }

// Reads a phase such as "1,4/2-3:5", in which sites 1 and 4 are cut off from sites 2 and 3 for five
// rounds, and any others are down.
pub fn parse_phase(text: Str, site_count: Size) -> Phase {
  (groups, limit) = text.cut(':')
  var max_rounds: Size? = none
  if limit is some(digits) {
    max_rounds = parse_size(digits) else fail Mistake.bad_rounds(digits)
  }

  Phase { group_of: parse_groups(groups, site_count), max_rounds }
}

fn parse_groups(text: Str, site_count: Size) -> List<Size?> {
  if text == "all" { return List.filled(site_count, 0) }
  var group_of: List<Size?> = List.filled(site_count, none)
  if text == "none" { return group_of }

  for group, members in text.split('/').list() {
    for word in members.split(',') {
      (first, last) = parse_range(word, site_count)
      for id in first..=last {
        if group_of[id] is not none { fail Mistake.repeated_site(id + 1) }
        group_of[id] = group
      }
    }
  }

  group_of
}

fn parse_range(word: Str, site_count: Size) -> (SiteId, SiteId) {
  (start, end) = word.cut('-')
  first = parse_size(start) else fail Mistake.bad_sites(word)
  last = parse_size(end else start) else fail Mistake.bad_sites(word)
  if first > last { fail Mistake.bad_sites(word) }
  if first < 1 { fail Mistake.no_such_site(first, site_count) }
  if last > site_count { fail Mistake.no_such_site(last, site_count) }
  (first - 1, last - 1)
}

fn parse_size(digits: Str) -> Size? { Size.of(try digits.parse_digits(10)) }
