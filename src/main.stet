// finish [--quiet] [--prefer-commit] [--weights WEIGHTS] VOTES [PHASE...]
//
// Runs one transaction through a sequence of network partitions, and prints what becomes of it.
import cli
import io
import system
import ./cluster { Cluster }
import ./network { run_phase }
import ./phases { Phase }
import ./report { Wording }
import ./scenario { Scenario }
import ./site { Policy }
import ./weights { Weights }

// Simulates a quorum-based three-phase commit through a sequence of network partitions.
// For example: finish yes,yes,yes all:2 1,3/2:1 2,3
data Options {
  // a vote for each site, as in yes,yes,no. Site 1 coordinates
  votes: Text,
  // groups of connected sites, as in 1,4/2-3, or all or none. Sites that aren't named are down.
  // Add :N to cut the phase short after N rounds
  phases: List<Text>,
  // a weight from 0 to 1000000 for each site, as in 2,1,1,0. A majority holds more than half of the
  // total. A site of weight 0 is an observer, and never stands for election. By default each is 1
  weights: cli.AnyText?,
  // have a stand-in propose commit instead of abort if every site has voted yes and backed it, and
  // none of them reported a tentative state
  prefer_commit: Bool,
  // leave out what happens in each round
  quiet: Bool,
}

Options is cli.Cli {
  votes as "VOTES", phases as "PHASE", weights as "--weights WEIGHTS", quiet as "-q --quiet"
}

// How a simulation is printed.
data Style { wording: Wording, shows_rounds: Bool }

fn simulate_transaction(scenario: Scenario, style: Style) {
  var cluster = Cluster(scenario.votes, scenario.weights, scenario.policy)
  io.write_stdout(report.introduction(cluster.sites, scenario.weights, style.wording))
  for index, phase in scenario.phases {
    io.write_stdout(report.heading(index + 1, phase))
    rounds = run_phase(edit cluster, phase)
    if style.shows_rounds { io.write_stdout(report.history(rounds)) }
    io.write_stdout(report.states(cluster.sites, phase, style.wording))
  }

  io.write_stdout(report.conclusion(cluster.sites))
}

fn refuse(place: Str, mistake: scenario.Mistake) -> u8 {
  io.report(2, "finish: {system.unquoted_line("{place}: {mistake.message()}")}")
}

fn main() -> u8 {
  options = cli.read<Options>("finish") catch e { return cli.report(e) }
  votes = scenario.parse_votes(options.votes) catch mistake { return refuse("votes", mistake) }
  weights = if options.weights is some(given) {
    scenario.parse_weights(given.text(), votes.size) catch mistake {
      return refuse("weights", mistake)
    }
  } else {
    Weights.equal(votes.size)
  }

  var phases = List<Phase>()
  for index, text in if options.phases.is_empty() { ["all"] } else { options.phases } {
    phase = scenario.parse_phase(text, votes.size) catch mistake {
      return refuse("phase {index + 1}", mistake)
    }

    phases.push(phase)
  }

  policy: Policy = if options.prefer_commit { :prefer_commit } else { :prefer_abort }
  wording: Wording = if options.weights is none { :by_count } else { :by_weight }
  style = Style { wording, shows_rounds: not options.quiet }
  simulate_transaction(Scenario { votes, weights, policy, phases }, style) catch e {
    return io.report(1, "finish: output was lost: {e}")
  }

  0
}
