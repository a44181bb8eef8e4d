// What sites say to each other.
import ./tally { SiteId }

pub type Direction = commit | abort

// Attempt 1 is the coordinator's. Each stand-in is elected for a later one.
pub type Attempt = Int

// How many times in a row a majority has answered a site, since it last crashed.
pub type Streak = Int where it >= 0

// How fit a site is to be the stand-in. It's leading while it stands or proposes.
pub data Rank { is_leading: Bool, streak: Streak }

// A tentative commit or abort, with the attempt that proposed it.
pub data Stamp { direction: Direction, attempt: Attempt }

// Whether `stamp` is from an attempt at least as high as `other`'s. Having no stamp ranks lowest.
pub spec fn is_as_late(stamp: Stamp?, other: Stamp?) -> Bool {
  earlier = other else return true
  stamp is some(later) and later.attempt >= earlier.attempt
}

// How far an undecided site has got. It reports this to a candidate, which it can back before it
// has voted.
pub type Stance = not_voted | voted_yes | tentative(Stamp)

pub fn Stance.stamp(self) -> Stamp? {
  if self is :tentative(stamp) { stamp } else { none }
}

pub type Body =
  | vote_request
  | yes_vote
  | veto  // The sender voted no or gave up on the voting, so commit will never be proposed.
  | roll_call
  | present(Attempt, Rank)  // The latest attempt that the sender has joined, and its rank.
  | candidacy(Attempt)
  | report(Attempt, Stance)  // The sender backs the candidate for this attempt.
  | proposal(Stamp)
  | acknowledgment(Attempt)
  | outcome(Direction)

// A message for everyone goes to its sender too, so a leader votes and stamps as the others do.
pub type Recipient = everyone | only(SiteId)

pub data Message { from: SiteId, to: Recipient, body: Body }

pub fn Message.is_for(self, site: SiteId) -> Bool { @to is :everyone or @to == :only(site) }
