// What a phase is: which sites are up, which of them can reach each other, and for how long.
import ./site { Site }
import ./tally { SiteId }
import ./weights { Weights }

// One partition of the sites, and how long it lasts.
pub data Phase {
  // Each site's group, or none if it's down. A message arrives only within its sender's group.
  group_of: List<Size?>,
  // If this is none, the phase lasts until nothing more can happen.
  max_rounds: Size?,
}

pub fn Phase.is_up(self, id: SiteId) -> Bool { @group_of[id] is not none }

pub fn Phase.connects(self, from: SiteId, to: SiteId) -> Bool {
  @is_up(from) and @group_of[from] == @group_of[to]
}

// Claims use these two in place of `is_up` and `connects`, so that a slip in those is caught.
pub spec fn Phase.is_running(self, id: Int) -> Bool {
  0 <= id < @group_of.size and @group_of[id] is not none
}

pub spec fn Phase.are_together(self, a: Int, b: Int) -> Bool {
  @is_running(a) and @is_running(b) and @group_of[a] == @group_of[b]
}

// Whether a site's group holds more than half of the weight of all the sites, up or down.
pub spec fn Phase.is_in_majority(self, weights: Weights, id: Int) -> Bool {
  opaque

  claim if result { @is_running(id) }

  @is_running(id) and 2 * weights.held_by(@peers_of(id)) > weights.total
}

// For each site, whether it's in this one's group.
pub spec fn Phase.peers_of(self, id: Int) -> [Bool] {
  claim result.size == @group_of.size
  claim every peer in 0..@group_of.size { result[peer] == @are_together(id, peer) }

  range_list(0, @group_of.size).map(peer => @are_together(id, peer))
}

// Whether each site that's down is left as it was.
pub spec fn Phase.spares_down_sites(self, before: [Site], after: [Site]) -> Bool {
  after.size == before.size and every id, site in before { @is_running(id) or after[id] == site }
}
