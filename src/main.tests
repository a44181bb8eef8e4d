// Runs the real main on a simulated machine. The tests here are about the command line. Whole runs
// are in src/runs/, where each file takes one subject, and says at its top which runs belong there.
import server/scenarios { CommandResult, run_command }

pub fn with_tool(scene: fn()) { scenarios.run(main, autostart: false, scene) }

// Expects a run to succeed, and to print exactly these lines. A `>` in place of a line's first
// space isn't printed. It points the reader to a line that the run is about.
pub fn expect_run(arguments: Str, lines: Str) {
  stdout = lines.replace("\n>", "\n ") + "\n"
  with_tool(() => { expect run_command(arguments) == CommandResult { stdout } })
}

// A command line, and a line that it prints.
table Example  | arguments: Str                          | line: Str {
  no_phases    | "yes,yes"                               | "Result: sites 1-2 committed."
  one_site     | "yes"                                   | "Result: site 1 committed."
  no_vote      | "yes,no,yes"                            | "site 2  aborted  voted no"
  never_asked  | "yes,yes,yes 2"                         | "site 2  aborted    timed out before the voting finished"
  missing_vote | "yes,yes,yes 1,2"                       | "site 1  aborted    timed out before the voting finished"
  not_started  | "yes,yes all:0"                         | "site 2  not voted  waiting for the request to vote"
  collecting   | "yes,yes,yes 1,2:2"                     | "site 1  voted yes  waiting for votes from site 3"
  stamped      | "yes,yes all:3"                         | "site 2  tentative commit (attempt 1)  waiting for site 1's decision in attempt 1"
  restarted    | "yes,yes all:2 none all:0"              | "site 1  voted yes  restarted, and waiting to time out"
  nominee      | "yes,yes,yes all:2 2,3:4"               | "site 2  voted yes  heard a majority, and will stand when it times out"
  deferring    | "yes,yes,yes all:2 2,3:4"               | "site 3  voted yes  waiting for site 2 to stand"
  standing     | "yes,yes,yes all:2 2,3:5"               | "site 2  voted yes  waiting to be elected for attempt 2 (has 0, needs 2)"
  voting       | "yes,yes"                               | "round 1  sites 1-2 voted yes"
  proposing    | "yes,yes"                               | "round 2  site 1 proposed commit in attempt 1: every site voted yes"
  no_attempt   | "yes,yes,yes all:2 2,3:8"               | "round 8  site 2 proposed abort in attempt 2: a majority elected it, and reported no attempt"
  catching_up  | "yes,yes,yes all:3 1,2 2,3"             | "site 2 answered with the outcome"
  elected      | "yes,yes,yes all:2 2,3:7"               | "site 2  voted yes  elected for attempt 2, and waiting for any more reports"
  late_backer  | "yes,yes,yes,yes,yes 1-4:1 2-4:5 2-5:1" | "site 5  not voted  waiting for site 2's proposal in attempt 2"
  backing      | "yes,yes,yes all:2 2,3:6"               | "site 3  voted yes  waiting for site 2's proposal in attempt 2"
}

test "each state and each act has its words" with scenarios {
  example = each(Example.all)
  with_tool(() => {
    outcome = run_command(example.arguments)
    expect outcome.exit_code == 0
      and outcome.stdout.lines().any(line => line.trim() == example.line)
  })
}

test "weights change the wording, even if they're all 1" with scenarios {
  with_tool(() => {
    stdout = run_command("-q --weights 1,1,1 yes,yes,yes all:3 2").stdout
    expect stdout.starts_with(
      "Votes: yes, yes, yes. Weights: 1, 1, 1. Site 1 coordinates, and a majority is weight 2 of 3.\n"
    )
    expect stdout.contains("its roll call (has weight 1, needs 2, lacks sites 1,3)\n")
  })
}

test "the help describes weights and observers" with scenarios {
  with_tool(() => {
    stdout = run_command("--help").stdout
    expect stdout.contains("--weights WEIGHTS") and stdout.contains("observer")
  })
}

test "the help describes --prefer-commit" with scenarios {
  with_tool(() => {
    stdout = run_command("--help").stdout
    expect stdout.contains("--prefer-commit") and stdout.contains("propose commit instead of abort")
  })
}

test "a mistake is reported before anything runs" with scenarios {
  (arguments, message) = each(
    ("yes,maybe", "votes: a vote is yes or no, not 'maybe'"),
    ("yes,yes all 1/3", "phase 2: there's no site 3, since the votes are for sites 1 to 2"),
    ("yes,yes 1/1", "phase 1: site 1 is named twice"),
    ("yes,yes a", "phase 1: expected a site such as 2 or a range such as 2-4, not 'a'"),
    ("yes,yes all:x", "phase 1: expected a number of rounds after the colon, not 'x'"),
    ("--weights 2,1 yes,yes,yes", "weights: expected 3 weights, one for each vote, but got 2"),
    ("--weights 2,1 yes", "weights: expected 1 weight, one for each vote, but got 2"),
    ("--weights 0,0,0 yes,yes,yes all", "weights: at least one site needs a weight above 0"),
    ("--weights -1,2 yes,yes", "weights: a weight is a whole number from 0 to 1000000, not '-1'"),
    ("--weights -q yes", "weights: a weight is a whole number from 0 to 1000000, not '-q'"),
  )
  with_tool(() => {
    expect run_command(arguments) == CommandResult { exit_code: 2, stderr: "finish: {message}\n" }
  })
}

test "a site is shown learning the outcome before it's shown passing it on" with scenarios {
  with_tool(() => {
    lines = run_command("yes,yes,yes,yes 1,2,4:1 1/2-4").stdout.lines().map(line => "{line.trim()}")
    learned = lines.find("sites 2,4 aborted: told by site 3") else panic("they weren't told")
    expect lines[learned + 1] == "sites 2-4 answered with the outcome"
  })
}
