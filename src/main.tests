// Runs the real main on a simulated machine. The tests here are about the command line. Whole runs
// are in src/runs/, where each file takes one subject, and says at its top which runs belong there.
import server/scenarios { CommandResult, run_command }

with scenarios

pub fn with_tool(scene: fn()) { scenarios.run(main, autostart: false, scene) }

// Expects a run to succeed, and to print exactly these lines. A `>` in place of a line's first
// space isn't printed. It points the reader to a line that the run is about.
pub fn expect_run(arguments: Str, lines: Str) {
  stdout = lines.replace("\n>", "\n ") + "\n"
  with_tool(() => { expect run_command(arguments) == CommandResult { stdout } })
}

test "the help describes weights and observers" {
  with_tool(() => {
    stdout = run_command("--help").stdout
    expect stdout.contains("--weights WEIGHTS") and stdout.contains("observer")
  })
}

test "the help describes --prefer-commit" {
  with_tool(() => {
    stdout = run_command("--help").stdout
    expect stdout.contains("--prefer-commit") and stdout.contains("propose commit instead of abort")
  })
}

test "a mistake is reported before anything runs" {
  (arguments, message) = each(
    ("yes,maybe", "votes: a vote is yes or no, not 'maybe'"),
    ("yes,yes all 1/3", "phase 2: there's no site 3, since the votes are for sites 1 to 2"),
    ("yes,yes 1/1", "phase 1: site 1 is named twice"),
    ("yes,yes,yes all 1-2/2-3", "phase 2: site 2 is named twice"),
    ("yes,yes a", "phase 1: expected a site such as 2 or a range such as 2-4, not 'a'"),
    ("yes,yes all:x", "phase 1: expected a number of rounds after the colon, not 'x'"),
    ("--weights 2,1 yes,yes,yes", "weights: expected 3 weights, one for each vote, but got 2"),
    ("--weights 2,1 yes", "weights: expected 1 weight, one for each vote, but got 2"),
    ("--weights 0,0,0 yes,yes,yes all", "weights: at least one site needs a weight above 0"),
    ("--weights -1,2 yes,yes", "weights: a weight is a whole number from 0 to 1000000, not '-1'"),
    ("--weights -q yes", "weights: a weight is a whole number from 0 to 1000000, not '-q'"),
    ("--weights 1,x yes,maybe 9", "votes: a vote is yes or no, not 'maybe'"),
  )
  with_tool(() => {
    expect run_command(arguments) == CommandResult { exit_code: 2, stderr: "finish: {message}\n" }
  })
}
