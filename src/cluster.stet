// All the sites of one transaction, and the messages between them. The caller plays the network: it
// may deliver a message late, out of order, twice or never.
import ./messages { Message }
import ./site { Site, Vote, vote_request }
import ./tally { SiteId }

pub type Cluster { pub readonly sites: List<Site>, pub readonly in_flight: List<Message> }

pub fn Cluster.new(votes: [Vote]) -> Cluster {
  require votes.size > 0

  sites = List.filled_by(votes.size, id => Site(id, votes.size, votes[id]))
  Cluster { sites, in_flight: [vote_request()] }
}

// Hands a message to one of its recipients, and returns what that site sent in response. The
// message stays in flight until it's discarded.
pub fn Cluster.deliver(edit self, position: Size, to: SiteId) -> Message? {
  require position < @in_flight.size, to < @sites.size, @in_flight[position].is_for(to)

  response = @sites[to].receive(@in_flight[position])
  if response is some(message) { @in_flight.push(message) }
  response
}

// Returns what the site sent.
pub fn Cluster.time_out(edit self, id: SiteId) -> Message? {
  require id < @sites.size

  response = @sites[id].time_out()
  if response is some(message) { @in_flight.push(message) }
  response
}

pub fn Cluster.crash(edit self, id: SiteId) {
  require id < @sites.size

  @sites[id].crash()
}

pub fn Cluster.discard_oldest(edit self, count: Size) {
  require count <= @in_flight.size

  @in_flight.remove_range(0, count)
}
