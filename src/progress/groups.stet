// Facts about the groups of a partition. Nothing here is compiled.
import ../phases { Phase }
import ../site { Site }
import ../tally { Tally }
import ../weights { Weights, heavy_sets_overlap }

// The frontrunner of a partition that has no majority.
pub const nobody = -1

// Whether `a` ranks no lower than `b` when neither is leading. Observers come last, and then it
// goes by the longer streak, the greater weight and the lower number.
pub spec fn is_as_steady(weights: Weights, sites: [Site], a: Int, b: Int) -> Bool {
  if not (0 <= a < sites.size and 0 <= b < sites.size) { return false }
  if (weights.at(a) > 0) != (weights.at(b) > 0) { return weights.at(a) > 0 }
  wins_tie = weights.at(a) > weights.at(b) or (weights.at(a) == weights.at(b) and a <= b)
  sites[a].streak > sites[b].streak or (sites[a].streak == sites[b].streak and wins_tie)
}

// The steadiest of the sites before `end` that are in a connected majority.
pub spec fn steadiest(phase: Phase, weights: Weights, sites: [Site], end: Int) -> Int {
  require end <= sites.size
  claim result == nobody or (result < end and phase.is_in_majority(weights, result))
  claim every id in 0..end {
    if phase.is_in_majority(weights, id) { is_as_steady(weights, sites, result, id) }
  }

  if end <= 0 { return nobody }
  best = steadiest(phase, weights, sites, end - 1)
  if phase.is_in_majority(weights, end - 1) and not is_as_steady(weights, sites, best, end - 1) {
    end - 1
  } else {
    best
  }
}

pub proof fn only_one_majority(phase: Phase, weights: Weights, frontrunner: Int) {
  require phase.is_in_majority(weights, frontrunner), phase.group_of.size == weights.site_count()
  claim every id in 0..phase.group_of.size {
    phase.is_in_majority(weights, id) == phase.are_together(id, frontrunner)
  } by {
    if phase.is_in_majority(weights, id) {
      heavy_sets_overlap(weights, phase.peers_of(id), phase.peers_of(frontrunner))
    }
  }
}

// What a site can tell from a tally of exactly its own group.
pub proof fn tally_of_group(phase: Phase, tally: Tally, id: Int) {
  require phase.is_running(id), tally.answered.size == phase.group_of.size
  require every peer, has_answered in tally.answered {
    has_answered == phase.are_together(id, peer)
  }

  claim tally.is_majority() == phase.is_in_majority(tally.weights, id)
}
