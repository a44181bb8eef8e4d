// Ties each site's state to the messages that have been sent, so that following the rules keeps the
// history lawful. Nothing here is compiled.
import ../messages { Message, Stamp }
import ../site { Site, coordinator, first_attempt }
import ../weights { Weights }
import ./history {
  contradicts, has_said, is_justified, is_lawful, is_true_election, is_true_proposal, may_decide,
  was_carried, was_proposed,
}

// Whether all that a site believes is borne out by messages.
pub spec fn is_grounded(site: Site, sent: [Message]) -> Bool {
  site.id < site.weights.site_count()
    and site.joined >= first_attempt
    and site.last_stood >= first_attempt
    and is_state_grounded(site, sent)
    and is_role_grounded(site, sent)
}

pub spec fn is_state_grounded(site: Site, sent: [Message]) -> Bool {
  match site.state {
    :undecided(:not_voted) => true
    :undecided(:voted_yes) => has_said(sent, site.id, :yes_vote)
    :undecided(:tentative(stamp)) => was_proposed(sent, stamp) and stamp.attempt <= site.joined
    :decided(direction, grounds) => may_decide(sent, site.weights, direction)
      and if grounds is :majority(attempt) {
        was_carried(sent, site.weights, Stamp { direction, attempt })
      }
  }
}

pub spec fn is_role_grounded(site: Site, sent: [Message]) -> Bool {
  match site.role {
    :idle | :following(_) => true
    :calling_roll(roll) => roll.present.weights == site.weights
      and roll.favorite.weight == site.weights.at(roll.favorite.id)
      and (roll.present.weight == 0 or roll.favorite.weight > 0)
    :collecting_votes(votes) => site.id == coordinator
      and votes.weights == site.weights
      and every voter in 0..site.weights.site_count() {
        if votes.answered[voter] { has_said(sent, voter, :yes_vote) }
      }
    :standing(election) => election.attempt == site.last_stood
      and is_true_election(sent, site.weights, site.id, election)
    :proposing(proposal) => is_true_proposal(sent, site.weights, proposal)
  }
}

// Whether a site's state will stop it from contradicting this message, if it's the sender.
pub spec fn remembers(site: Site, message: Message) -> Bool {
  message.from != site.id or match message.body {
    :yes_vote => site.vote is :yes and site.state is not :undecided(:not_voted)
    :veto => site.state is :decided(_, _)
    :candidacy(_) => site.role is not :collecting_votes(_)
    :report(attempt, reported) => attempt <= site.joined
      and site.role is not :collecting_votes(_)
      and if reported is :voted_yes { site.state is not :undecided(:not_voted) }
    :acknowledgment(attempt) => attempt <= site.joined and match site.state {
      :undecided(:not_voted | :voted_yes) => false
      :undecided(:tentative(stamp)) => attempt <= stamp.attempt
      :decided(_, _) => true
    }
    :proposal(stamp) => stamp.attempt <= site.last_stood and match site.role {
      :collecting_votes(_) => false
      :standing(election) => stamp.attempt < election.attempt
      else => true
    }
    else => true
  }
}

pub spec fn is_in_step(site: Site, sent: [Message]) -> Bool {
  is_grounded(site, sent) and every message in sent { remembers(site, message) }
}

// What holds between any two events.
pub spec fn is_consistent(sites: [Site], weights: Weights, sent: [Message]) -> Bool {
  sites.size == weights.site_count() and is_lawful(sent, weights) and every id, site in sites {
    site.id == id and site.weights == weights and is_in_step(site, sent)
  }
}

pub spec fn with_response(sent: [Message], response: Message?) -> [Message] {
  if response is some(message) { sent + [message] } else { sent }
}

// What a site has to do with an event, for the cluster to stay consistent.
pub spec fn is_good_conduct(
  before: Site,
  after: Site,
  response: Message?,
  sent: [Message],
) -> Bool {
  after.id == before.id
    and after.weights == before.weights
    and after.policy == before.policy
    and after.vote == before.vote
    and is_grounded(after, with_response(sent, response))
    and (every earlier in sent { remembers(after, earlier) })
    and if response is some(message) {
      message.from == before.id
        and remembers(after, message)
        and is_justified(sent, before.weights, message)
        and every earlier in sent {
          not contradicts(earlier, message) and not contradicts(message, earlier)
        }
    } else {
      true
    }
}

pub proof fn good_conduct_keeps_consistency(
  sites: [Site],
  weights: Weights,
  sent: [Message],
  after: Site,
  response: Message?,
) {
  require is_consistent(sites, weights, sent), after.id < sites.size
  require is_good_conduct(sites[after.id], after, response, sent)
  claim is_consistent(sites.with_item_at(after.id, after), weights, with_response(sent, response))

  message = response else return
  prove every earlier in sent + [message] { is_justified(sent + [message], weights, earlier) }
}
