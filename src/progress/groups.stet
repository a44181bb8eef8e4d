// Facts about the groups of a partition. Nothing here is compiled.
import ../network { Phase }
import ../tally { Tally }
import ./polls { is_first_of_majority }

// Whether this is the lowest-numbered site of a connected majority.
pub spec fn is_leader(phase: Phase, id: Int) -> Bool {
  phase.is_in_majority(id) and every other in 0..id { not phase.are_together(id, other) }
}

pub proof fn has_a_leader(phase: Phase, id: Int) {
  require phase.is_in_majority(id)
  claim any leader in 0..phase.group_of.size {
    phase.are_together(id, leader) and is_leader(phase, leader)
  }
}

// What a site can tell from a tally of exactly its own group.
pub proof fn tally_of_group(phase: Phase, tally: Tally, id: Int) {
  require phase.is_running(id), tally.answered.size == phase.group_of.size
  require every peer, has_answered in tally.answered {
    has_answered == phase.are_together(id, peer)
  }

  claim tally.is_majority() == phase.is_in_majority(id)
  claim is_first_of_majority(tally, id) == is_leader(phase, id)
}
