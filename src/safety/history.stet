// What's true of the messages that sites have sent, and why that allows only one outcome. Nothing
// here is compiled. `sent` is every message so far, whether or not it arrived.
import ../messages { Attempt, Body, Direction, Message, Stamp, is_as_late }
import ../site { Election, Proposal, coordinator, first_attempt }
import ../tally { SiteId, majorities_overlap }
import ../weights { Weights }

pub spec fn has_said(sent: [Message], site: Int, body: Body) -> Bool {
  any message in sent { message.from == site and message.body == body }
}

pub spec fn was_proposed(sent: [Message], stamp: Stamp) -> Bool {
  any message in sent { message.body == :proposal(stamp) }
}

pub spec fn was_vetoed(sent: [Message]) -> Bool {
  any message in sent { message.body is :veto }
}

// A stamp that's reported in an attempt comes from an earlier attempt's proposal.
pub spec fn is_from_before(sent: [Message], reported: Stamp?, attempt: Attempt) -> Bool {
  if reported is some(stamp) { was_proposed(sent, stamp) and stamp.attempt < attempt } else { true }
}

// Whether this is a site's report to a candidate, and the election takes account of it.
pub spec fn is_backing(message: Message, candidate: SiteId, election: Election) -> Bool {
  message.to == :only(candidate)
    and message.body is :report(attempt, reported)
    and attempt == election.attempt
    and is_as_late(election.latest, reported.stamp())
    and (election.nonvoters.count > 0 or reported is not :not_voted)
}

// Whether a candidate's record of an election matches what was sent.
pub spec fn is_true_election(
  sent: [Message],
  weights: Weights,
  candidate: SiteId,
  election: Election,
) -> Bool {
  election.attempt > first_attempt
    and weights.at(candidate) > 0
    and election.backers.weights == weights
    and election.nonvoters.weights == weights
    and is_from_before(sent, election.latest, election.attempt)
    and every site in 0..weights.site_count() {
      if election.backers.answered[site] {
        any message in sent {
          message.from == site and is_backing(message, candidate, election)
        }
      }
    }
}

// Whether a leader's record of a proposal matches what was sent.
pub spec fn is_true_proposal(sent: [Message], weights: Weights, proposal: Proposal) -> Bool {
  was_proposed(sent, proposal.stamp)
    and proposal.acknowledged.weights == weights
    and every site in 0..weights.site_count() {
      if proposal.acknowledged.answered[site] {
        has_said(sent, site, :acknowledgment(proposal.stamp.attempt))
      }
    }
}

// Whether a majority elected this leader, and the stamp follows the latest that they reported.
// If they reported none, commit takes the backing of every site, each after its vote.
pub spec fn gives_mandate(
  sent: [Message],
  weights: Weights,
  leader: SiteId,
  election: Election,
  stamp: Stamp,
) -> Bool {
  is_true_election(sent, weights, leader, election)
    and election.backers.is_majority()
    and stamp.attempt == election.attempt
    and if election.latest is some(latest) {
      stamp.direction == latest.direction
    } else {
      stamp.direction is :abort
        or (election.nonvoters.count == 0
          and every has_backed in election.backers.answered { has_backed })
    }
}

pub spec fn may_propose(sent: [Message], weights: Weights, leader: SiteId, stamp: Stamp) -> Bool {
  if stamp.attempt == first_attempt {
    leader == coordinator
      and stamp.direction is :commit
      and every site in 0..weights.site_count() { has_said(sent, site, :yes_vote) }
  } else {
    any election: Election { gives_mandate(sent, weights, leader, election, stamp) }
  }
}

// Whether a majority has entered the tentative state that this proposal asks for.
pub spec fn is_carried(sent: [Message], weights: Weights, proposal: Proposal) -> Bool {
  is_true_proposal(sent, weights, proposal) and proposal.acknowledged.is_majority()
}

pub spec fn was_carried(sent: [Message], weights: Weights, stamp: Stamp) -> Bool {
  any proposal: Proposal {
    is_carried(sent, weights, proposal) and proposal.stamp == stamp
  }
}

pub spec fn may_decide(sent: [Message], weights: Weights, direction: Direction) -> Bool {
  (direction is :abort and was_vetoed(sent)) or any proposal: Proposal {
    is_carried(sent, weights, proposal) and proposal.stamp.direction == direction
  }
}

// Whether other messages gave the sender the right to send this one.
pub spec fn is_justified(sent: [Message], weights: Weights, message: Message) -> Bool {
  message.from < weights.site_count() and match message.body {
    :candidacy(_) => weights.at(message.from) > 0
    :report(attempt, reported) => message.to is :only(_)
      and is_from_before(sent, reported.stamp(), attempt)
      and if reported is :voted_yes { has_said(sent, message.from, :yes_vote) }
    :proposal(stamp) => may_propose(sent, weights, message.from, stamp)
    :outcome(direction) => may_decide(sent, weights, direction)
    else => true
  }
}

// Whether one site would go back on its word by sending both of these, in either order.
pub spec fn contradicts(a: Message, b: Message) -> Bool {
  a.from == b.from and match (a.body, b.body) {
    (:report(attempt, _), :report(other, _)) => attempt == other and a.to != b.to
    (:report(attempt, reported), :acknowledgment(earlier)) =>
      earlier < attempt and not (reported is :tentative(stamp) and stamp.attempt >= earlier)
    (:proposal(stamp), :proposal(other)) => stamp.attempt == other.attempt and stamp != other
    (:veto, :yes_vote) => a.from != coordinator
    (:veto, :report(_, :voted_yes)) => true
    (:veto, :proposal(stamp)) => stamp.attempt == first_attempt
    else => false
  }
}

pub spec fn is_lawful(sent: [Message], weights: Weights) -> Bool {
  (every message in sent { is_justified(sent, weights, message) }) and every a in sent {
    every b in sent { not contradicts(a, b) }
  }
}

// Commit and abort are never both allowed.
pub proof fn only_one_outcome(sent: [Message], weights: Weights) {
  require is_lawful(sent, weights)
  claim not (may_decide(sent, weights, :commit) and may_decide(sent, weights, :abort))

  if may_decide(sent, weights, :commit) { commit_needs_every_vote(sent, weights) }
  prove every a: Proposal {
    every b: Proposal {
      if is_carried(sent, weights, a)
          and is_carried(sent, weights, b)
          and a.stamp.attempt <= b.stamp.attempt {
        a.stamp.direction == b.stamp.direction
      }
    }
  } by {
    later_attempts_follow(sent, weights, a, b.stamp)
  }
}

pub proof fn commit_needs_every_vote(sent: [Message], weights: Weights) {
  require is_lawful(sent, weights), may_decide(sent, weights, :commit)
  claim every site in 0..weights.site_count() { has_said(sent, site, :yes_vote) }
  claim not was_vetoed(sent)

  prove every proposal: Proposal {
    if is_carried(sent, weights, proposal) and proposal.stamp.direction is :commit {
      is_unanimous(sent, weights)
    }
  } by {
    commit_goes_back_to_the_votes(sent, weights, proposal.stamp)
  }
}

spec fn is_unanimous(sent: [Message], weights: Weights) -> Bool {
  not was_vetoed(sent) and every site in 0..weights.site_count() { has_said(sent, site, :yes_vote) }
}

// Each proposal of commit follows an earlier one, back to a leader that heard every site's yes:
// either the coordinator, or a stand-in that every site backed.
proof fn commit_goes_back_to_the_votes(sent: [Message], weights: Weights, stamp: Stamp) {
  require is_lawful(sent, weights), was_proposed(sent, stamp), stamp.direction is :commit
  claim is_unanimous(sent, weights)
  decreases max(stamp.attempt, 0)

  if stamp.attempt == first_attempt {
    prove every message in sent { message.body is not :veto } by {
      prove is_justified(sent, weights, message)
    }

    return
  }

  spec leader = leader_of(sent, stamp)
  prove every election: Election {
    if gives_mandate(sent, weights, leader, election, stamp) { is_unanimous(sent, weights) }
  } by {
    if election.latest is some(latest) {
      commit_goes_back_to_the_votes(sent, weights, latest)
    } else {
      // Each site reported its yes, and such a site never vetoes, even if it's the coordinator.
      prove every site in 0..weights.site_count() {
        has_said(sent, site, :report(election.attempt, :voted_yes))
      }

      prove every message in sent { message.body is not :veto } by {
        prove is_justified(sent, weights, message)
      }
    }
  }
}

spec fn leader_of(sent: [Message], stamp: Stamp) -> SiteId {
  claim if was_proposed(sent, stamp) {
    any message in sent { message.from == result and message.body == :proposal(stamp) }
  }

  sent.first_where(message => message.body == :proposal(stamp))?.from else coordinator
}

// Once a majority has stamped a direction, no attempt from then on proposes the other. The later
// attempt's backers include one of that majority, so the latest stamp that they report is no older
// than the carried one, and by induction it points the same way.
proof fn later_attempts_follow(sent: [Message], weights: Weights, carried: Proposal, stamp: Stamp) {
  require is_lawful(sent, weights), is_carried(sent, weights, carried)
  require was_proposed(sent, stamp), carried.stamp.attempt <= stamp.attempt
  claim stamp.direction == carried.stamp.direction
  decreases stamp.attempt - carried.stamp.attempt

  if stamp.attempt == carried.stamp.attempt {
    one_proposal_for_each_attempt(sent, weights, carried.stamp, stamp)
    return
  }

  spec leader = leader_of(sent, stamp)
  prove every election: Election {
    if gives_mandate(sent, weights, leader, election, stamp) {
      stamp.direction == carried.stamp.direction
    }
  } by {
    majorities_overlap(election.backers, carried.acknowledged)

    // The site in common acknowledged before it reported, or it would have refused to.
    prove is_as_late(election.latest, carried.stamp)
    if election.latest is some(latest) { later_attempts_follow(sent, weights, carried, latest) }
  }
}

// Two majorities have a backer in common, so they elected the same leader.
proof fn one_proposal_for_each_attempt(sent: [Message], weights: Weights, a: Stamp, b: Stamp) {
  require is_lawful(sent, weights), was_proposed(sent, a), was_proposed(sent, b)
  require a.attempt == b.attempt
  claim a == b

  spec leader_a = leader_of(sent, a)
  spec leader_b = leader_of(sent, b)
  prove every first: Election {
    every second: Election {
      if gives_mandate(sent, weights, leader_a, first, a)
          and gives_mandate(sent, weights, leader_b, second, b) {
        leader_a == leader_b
      }
    }
  } by {
    majorities_overlap(first.backers, second.backers)
  }
}
