// Runs that show how something is worded or laid out. If one line is enough, add a row to
// `Example`.
import server/scenarios { run_command }
import ../main { expect_run, with_tool }

with scenarios

// A command line, and a line that it prints.
table Example  | arguments: Str                          | line: Str {
  no_phases    | "yes,yes"                               | "Result: sites 1-2 committed."
  one_site     | "yes"                                   | "Result: site 1 committed."
  no_vote      | "yes,no,yes"                            | "site 2  aborted  voted no"
  never_asked  | "yes,yes,yes 2"                         | "site 2  aborted    timed out before the voting finished"
  missing_vote | "yes,yes,yes 1,2"                       | "site 1  aborted    timed out before the voting finished"
  not_started  | "yes,yes all:0"                         | "site 2  not voted  waiting for the request to vote"
  collecting   | "yes,yes,yes 1,2:2"                     | "site 1  voted yes  waiting for votes from site 3"
  stamped      | "yes,yes all:3"                         | "site 2  tentative commit (attempt 1)  waiting for site 1's decision in attempt 1"
  restarted    | "yes,yes all:2 none all:0"              | "site 1  voted yes  restarted, and waiting to time out"
  nominee      | "yes,yes,yes all:2 2,3:4"               | "site 2  voted yes  heard a majority, and will stand when it times out"
  deferring    | "yes,yes,yes all:2 2,3:4"               | "site 3  voted yes  waiting for site 2 to stand"
  standing     | "yes,yes,yes all:2 2,3:5"               | "site 2  voted yes  waiting to be elected for attempt 2 (has 0, needs 2)"
  voting       | "yes,yes"                               | "round 1  sites 1-2 voted yes"
  proposing    | "yes,yes"                               | "round 2  site 1 proposed commit in attempt 1: every site voted yes"
  no_attempt   | "yes,yes,yes all:2 2,3:8"               | "round 8  site 2 proposed abort in attempt 2: a majority elected it, and reported no attempt"
  catching_up  | "yes,yes,yes all:3 1,2 2,3"             | "site 2 answered with the outcome"
  elected      | "yes,yes,yes all:2 2,3:7"               | "site 2  voted yes  elected for attempt 2, and waiting for any more reports"
  late_backer  | "yes,yes,yes,yes,yes 1-4:1 2-4:5 2-5:1" | "site 5  not voted  waiting for site 2's proposal in attempt 2"
  backing      | "yes,yes,yes all:2 2,3:6"               | "site 3  voted yes  waiting for site 2's proposal in attempt 2"
}

test "each state and each act has its words" {
  example = each(Example.all)
  with_tool(() => {
    outcome = run_command(example.arguments)
    expect outcome.exit_code == 0
      and outcome.stdout.lines().any(line => line.trim() == example.line)
  })
}

test "weights change the wording, even if they're all 1" {
  expect_run(
    "-q --weights 1,1,1 yes,yes,yes all:3 2",
    """
      Votes: yes, yes, yes. Weights: 1, 1, 1. Site 1 coordinates, and a majority is weight 2 of 3.

      Phase 1: sites 1-3 together
        site 1  tentative commit (attempt 1)  waiting for acknowledgments of commit in attempt 1 (has weight 0, needs 2, lacks sites 1-3)
        site 2  tentative commit (attempt 1)  waiting for site 1's decision in attempt 1
        site 3  tentative commit (attempt 1)  waiting for site 1's decision in attempt 1

      Phase 2: site 2 alone; sites 1,3 down
        site 1  tentative commit (attempt 1)  down
      > site 2  tentative commit (attempt 1)  waiting for a majority to answer its roll call (has weight 1, needs 2, lacks sites 1,3)
        site 3  tentative commit (attempt 1)  down

      Result: sites 1-3 undecided.
      """,
  )
}

test "a site is shown learning the outcome before it's shown passing it on" {
  expect_run(
    "yes,yes,yes,yes 1,2,4:1 1/2-4",
    """
      Votes: yes, yes, yes, yes. Site 1 coordinates, and a majority is 3 of 4.

      Phase 1: sites 1-2,4 together; site 3 down
        round 1  sites 1-2,4 voted yes
                 the network lost 1 message

        site 1  voted yes  waiting for votes from sites 1-4
        site 2  voted yes  waiting for site 1's proposal in attempt 1
        site 3  not voted  down
        site 4  voted yes  waiting for site 1's proposal in attempt 1

      Phase 2: site 1 alone; sites 2-4 together
        round 1  the network lost 2 messages
        round 2  sites 1,3 aborted: timed out before the voting finished
                 sites 2,4 timed out and called the roll
        round 3  sites 2,4 answered the roll call
      >          sites 2,4 aborted: told by site 3
      >          sites 2-4 answered with the outcome
                 the network lost 6 messages
        round 4  messages arrived, and no site had to act

        site 1  aborted  timed out before the voting finished
        site 2  aborted  told by site 3
        site 3  aborted  timed out before the voting finished
        site 4  aborted  told by site 3

      Result: sites 1-4 aborted.
      """,
  )
}
