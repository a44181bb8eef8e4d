// Draws votes and phases for tests. Most phases are short and have a large group, so that
// recoveries get under way and are interrupted at every stage.
import random
import ./network { Phase }
import ./site { Vote }

pub data Run { votes: List<Vote>, phases: List<Phase> }

pub fn draw_run(edit rng: random.Rng) -> Run {
  site_count = 1 + rng.below(7)
  votes = List.filled_by(site_count, _ => if rng.below(30) == 0 { Vote.no } else { :yes })

  // Most runs get past the voting, since otherwise nearly all would abort at once.
  var phases: List<Phase> = [
    Phase { group_of: List.filled(site_count, 0), max_rounds: [0, 1, 2, 2, 2, 3][rng.below(6)] },
  ]
  for _ in 0..rng.below(12) { phases.push(draw_phase(edit rng, site_count)) }
  Run { votes, phases }
}

pub fn draw_phase(edit rng: random.Rng, site_count: Size) -> Phase {
  groups: List<Size?> = [0, 0, 0, 0, 0, 0, 1, 1, 2, none, none]
  Phase {
    group_of: List.filled_by(site_count, _ => groups[rng.below(groups.size)]),
    max_rounds: if rng.below(10) == 0 { none } else { rng.below(9) },
  }
}
