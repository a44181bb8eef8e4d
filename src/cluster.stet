// All the sites of one transaction, and the messages between them. The caller plays the network: it
// may deliver a message late, out of order, twice or never.
import ./messages { Direction, Message, Stamp }
import ./progress/polls { announces, is_responsive, takes_initiative }
import ./safety/conduct { good_conduct_keeps_consistency, is_consistent, with_response }
import ./safety/history {
  commit_needs_every_vote, has_said, is_carried, only_one_outcome, was_carried,
}
import ./safety/steps
import ./site { Policy, Proposal, Site, Vote, is_explained, is_open_change, vote_request }
import ./tally { SiteId }
import ./weights { Weights }

pub type Cluster {
  pub readonly sites: List<Site>,
  pub readonly weights: Weights,
  pub readonly in_flight: List<Message>,
  sent: ProofOnly<List<Message>>,  // Every message so far.
}
  claim is_consistent(@sites, @weights, @sent)
  claim @sites.size == @weights.site_count()
  claim every id, site in @sites { site.id == id and site.weights == @weights }
  claim every message in @in_flight { @sent.has(message) }
  claim every message in @in_flight {
    if message.to is :only(id) { id < @sites.size }
  }
  claim every site in @sites {
    if site.role is :calling_roll(roll) { roll.present.weights == @weights }
  }

  // No event changes a vote, a weight or a policy, or takes back a decision.
  claim every method {
    @weights == old @weights
      and @sites.size == (old @sites).size
      and every id, before in old @sites {
        @sites[id].vote == before.vote
          and @sites[id].policy == before.policy
          and (before.state is not :decided(_, _) or @sites[id].state == before.state)
      }
  }

// No two sites ever reach opposite final decisions.
pub proof fn sites_agree(cluster: Cluster) {
  claim not (cluster.has_decided(:commit) and cluster.has_decided(:abort))

  only_one_outcome(cluster.sent, cluster.weights)
}

// One no vote rules out a commit, and so does a vote that hasn't been cast.
pub proof fn commit_is_unanimous(cluster: Cluster) {
  require cluster.has_decided(:commit)
  claim every site in cluster.sites { site.vote is :yes }
  claim every site in cluster.sites { has_said(cluster.sent, site.id, :yes_vote) }

  commit_needs_every_vote(cluster.sent, cluster.weights)
}

// Nothing commits until a majority has acknowledged a proposal of commit.
pub proof fn commit_has_a_majority(cluster: Cluster) {
  require cluster.has_decided(:commit)
  claim any proposal: Proposal {
    proposal.stamp.direction is :commit and is_carried(cluster.sent, cluster.weights, proposal)
  }
}

// In either direction, half of the weight or less never carries a proposal.
pub proof fn carrying_takes_a_majority(cluster: Cluster, id: SiteId) {
  require id < cluster.sites.size
  claim if cluster.sites[id].state is :decided(direction, :majority(attempt)) {
    was_carried(cluster.sent, cluster.weights, Stamp { direction, attempt })
  }
}

// An observer never stands for election, and no roll call ever nominates one.
pub proof fn observers_never_stand(cluster: Cluster, observer: SiteId) {
  require observer < cluster.sites.size, cluster.weights.by_site[observer] == 0
  claim cluster.sites[observer].role is not :standing(_)
  claim every message in cluster.sent {
    message.from != observer or message.body is not :candidacy(_)
  }

  claim every site in cluster.sites {
    if site.role is :calling_roll(roll) { roll.nominee() != observer }
  }
}

spec fn Cluster.has_decided(self, direction: Direction) -> Bool {
  any site in @sites {
    site.state is :decided(decision, _) and decision == direction
  }
}

pub fn Cluster.new(votes: [Vote], weights: Weights, policy: Policy) -> Cluster {
  require votes.size == weights.site_count()
  claim result.weights == weights
  claim result.sites.size == votes.size
    and every id, vote in votes { result.sites[id].vote == vote }
  claim every site in result.sites { site.policy == policy }

  sites = List.filled_by(votes.size, id => Site(id, weights, votes[id], policy))
  Cluster { sites, weights, in_flight: [vote_request()], sent: proof_only([vote_request()]) }
}

// Hands a message to one of its recipients, and returns what that site sent in response. The
// message stays in flight until it's discarded.
pub fn Cluster.deliver(edit self, position: Size, to: SiteId) -> Message? {
  require position < @in_flight.size, to < @sites.size, @in_flight[position].is_for(to)
  claim @sites == (old @sites).with_item_at(to, @sites[to])
  claim @in_flight == with_response(old @in_flight, result)
  claim if result is some(message) { message.from == to }
  claim is_open_change((old @sites)[to].state, @sites[to].state, result)
  claim is_explained((old @sites)[to].state, @sites[to], result)
  claim is_responsive((old @sites)[to], (old @in_flight)[position], @sites[to], result)

  response = steps.receive(edit @sites[to], @in_flight[position], @sent)
  proof good_conduct_keeps_consistency(old @sites, @weights, @sent, @sites[to], response)
  @sent = proof_only(with_response(@sent, response))
  if response is some(message) { @in_flight.push(message) }
  response
}

// Returns what the site sent.
pub fn Cluster.time_out(edit self, id: SiteId) -> Message? {
  require id < @sites.size
  claim @sites == (old @sites).with_item_at(id, @sites[id])
  claim @in_flight == with_response(old @in_flight, result)
  claim if result is some(message) { message.from == id }
  claim is_open_change((old @sites)[id].state, @sites[id].state, result)
  claim is_explained((old @sites)[id].state, @sites[id], result)
  claim takes_initiative((old @sites)[id], @sites[id]), announces(@sites[id], result)

  response = steps.time_out(edit @sites[id], @sent)
  proof good_conduct_keeps_consistency(old @sites, @weights, @sent, @sites[id], response)
  @sent = proof_only(with_response(@sent, response))
  if response is some(message) { @in_flight.push(message) }
  response
}

pub fn Cluster.crash(edit self, id: SiteId) {
  require id < @sites.size
  claim @sites == (old @sites).with_item_at(id, Site { ..(old @sites)[id], role: :idle, streak: 0 })
  claim @in_flight == old @in_flight

  @sites[id].crash()
}

pub fn Cluster.discard_oldest(edit self, count: Size) {
  require count <= @in_flight.size
  claim @sites == old @sites, @in_flight == (old @in_flight)[count..]

  @in_flight.remove_range(0, count)
}
