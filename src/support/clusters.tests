// Short ways to write a phase, and to put a cluster through some.
import ../cluster { Cluster }
import ../messages { Direction }
import ../network { run_phase }
import ../phases { Phase }
import ../site { Vote }
import ../weights { Weight }
import ./drawn { Run }

// Each character is a site's group, or a dot if the site is down.
pub fn phase(groups: Str, max_rounds: Size? = none) -> Phase {
  Phase {
    group_of: groups.bytes.map(byte => if byte == '.' { none } else { Size(byte) }),
    max_rounds,
  }
}

// Sites of equal weight that all vote yes, as they are after these phases.
pub fn all_yes(site_count: Size, phases: [Phase]) -> Cluster {
  weighted(List.filled(site_count, 1), phases)
}

// The same, with these weights.
pub fn weighted(weights: [Weight], phases: [Phase]) -> Cluster {
  after_phases(Run { votes: List.filled(weights.size, Vote.yes), phases, given_weights: weights })
}

pub fn after_phases(run: Run) -> Cluster {
  var cluster = run.start()
  play(edit cluster, run.phases)
  cluster
}

pub fn play(edit cluster: Cluster, phases: [Phase]) {
  for each_phase in phases { _ = run_phase(edit cluster, each_phase) }
}

pub fn decisions(cluster: Cluster) -> List<Direction?> {
  cluster.sites.map(site => site.decision())
}
