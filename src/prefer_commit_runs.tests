// Whole runs for --prefer-commit, as the owner wrote them out.
import server/scenarios { CommandResult, run_command }
import ./main { with_tool }

test "a transaction survives a power failure during the voting" with scenarios {
  arguments = "--prefer-commit yes,yes,yes all:1 none all"
  expected = """
    Votes: yes, yes, yes. Site 1 coordinates, and a majority is 2 of 3.

    Phase 1: sites 1-3 together
      round 1  sites 1-3 voted yes

      site 1  voted yes  waiting for votes from sites 1-3
      site 2  voted yes  waiting for site 1's proposal in attempt 1
      site 3  voted yes  waiting for site 1's proposal in attempt 1

    Phase 2: sites 1-3 down
      round 1  the network lost 3 messages

      site 1  voted yes  down
      site 2  voted yes  down
      site 3  voted yes  down

    Phase 3: sites 1-3 together
      round 1   sites 1-3 timed out and called the roll
      round 2   sites 1-3 answered the roll call
      round 3   messages arrived, and no site had to act
      round 4   site 1 stood for election in attempt 2
                sites 2-3 timed out and called the roll
      round 5   sites 1-3 backed site 1 for attempt 2, reporting no tentative state
                sites 1-3 answered the roll call
      round 6   messages arrived, and no site had to act
      round 7   site 1 proposed commit in attempt 2: every site backed it, and reported no attempt
                sites 2-3 timed out and called the roll
      round 8   sites 1-3 entered tentative commit (attempt 2)
                sites 1-3 answered the roll call
      round 9   site 1 committed: a majority acknowledged attempt 2
      round 10  sites 2-3 committed: told by site 1

      site 1  committed  a majority acknowledged attempt 2
      site 2  committed  told by site 1
      site 3  committed  told by site 1

    Result: sites 1-3 committed.

    """
  with_tool(() => {
    expect run_command(arguments) == CommandResult { stdout: expected }
  })
}

test "without the option, the same transaction aborts" with scenarios {
  arguments = "--quiet yes,yes,yes all:1 none all"
  expected = """
    Votes: yes, yes, yes. Site 1 coordinates, and a majority is 2 of 3.

    Phase 1: sites 1-3 together
      site 1  voted yes  waiting for votes from sites 1-3
      site 2  voted yes  waiting for site 1's proposal in attempt 1
      site 3  voted yes  waiting for site 1's proposal in attempt 1

    Phase 2: sites 1-3 down
      site 1  voted yes  down
      site 2  voted yes  down
      site 3  voted yes  down

    Phase 3: sites 1-3 together
      site 1  aborted  a majority acknowledged attempt 2
      site 2  aborted  told by site 1
      site 3  aborted  told by site 1

    Result: sites 1-3 aborted.

    """
  with_tool(() => {
    expect run_command(arguments) == CommandResult { stdout: expected }
  })
}

test "a stand-in that every site backed proposes abort if one report is lost" with scenarios {
  arguments = "--prefer-commit yes,yes,yes all:1 none all:5 1,2/3:1 all"
  expected = """
    Votes: yes, yes, yes. Site 1 coordinates, and a majority is 2 of 3.

    Phase 1: sites 1-3 together
      round 1  sites 1-3 voted yes

      site 1  voted yes  waiting for votes from sites 1-3
      site 2  voted yes  waiting for site 1's proposal in attempt 1
      site 3  voted yes  waiting for site 1's proposal in attempt 1

    Phase 2: sites 1-3 down
      round 1  the network lost 3 messages

      site 1  voted yes  down
      site 2  voted yes  down
      site 3  voted yes  down

    Phase 3: sites 1-3 together
      round 1  sites 1-3 timed out and called the roll
      round 2  sites 1-3 answered the roll call
      round 3  messages arrived, and no site had to act
      round 4  site 1 stood for election in attempt 2
               sites 2-3 timed out and called the roll
      round 5  sites 1-3 backed site 1 for attempt 2, reporting no tentative state
               sites 1-3 answered the roll call

      site 1  voted yes  waiting to be elected for attempt 2 (has 0, needs 2)
      site 2  voted yes  waiting for site 1's proposal in attempt 2
      site 3  voted yes  waiting for site 1's proposal in attempt 2

    Phase 4: sites 1-2 together; site 3 alone
      round 1  the network lost 4 messages

      site 1  voted yes  elected for attempt 2, and waiting for any more reports
      site 2  voted yes  waiting for site 1's proposal in attempt 2
      site 3  voted yes  waiting for site 1's proposal in attempt 2

    Phase 5: sites 1-3 together
      round 1  site 1 proposed abort in attempt 2: a majority elected it, and reported no attempt
               sites 2-3 timed out and called the roll
      round 2  sites 1-3 entered tentative abort (attempt 2)
               sites 1-3 answered the roll call
      round 3  site 1 aborted: a majority acknowledged attempt 2
      round 4  sites 2-3 aborted: told by site 1

      site 1  aborted  a majority acknowledged attempt 2
      site 2  aborted  told by site 1
      site 3  aborted  told by site 1

    Result: sites 1-3 aborted.

    """
  with_tool(() => {
    expect run_command(arguments) == CommandResult { stdout: expected }
  })
}

test "the option goes with weights and an observer" with scenarios {
  arguments = "--quiet --prefer-commit --weights 1,2,0 yes,yes,yes all:1 none all"
  expected = """
    Votes: yes, yes, yes. Weights: 1, 2, 0. Site 1 coordinates, and a majority is weight 2 of 3.

    Phase 1: sites 1-3 together
      site 1  voted yes  waiting for votes from sites 1-3
      site 2  voted yes  waiting for site 1's proposal in attempt 1
      site 3  voted yes  waiting for site 1's proposal in attempt 1

    Phase 2: sites 1-3 down
      site 1  voted yes  down
      site 2  voted yes  down
      site 3  voted yes  down

    Phase 3: sites 1-3 together
      site 1  committed  told by site 2
      site 2  committed  a majority acknowledged attempt 2
      site 3  committed  told by site 2

    Result: sites 1-3 committed.

    """
  with_tool(() => {
    expect run_command(arguments) == CommandResult { stdout: expected }
  })
}

test "a stand-in proposes abort if only an observer is missing" with scenarios {
  arguments = "--quiet --prefer-commit --weights 1,2,0 yes,yes,yes all:1 none 1,2"
  expected = """
    Votes: yes, yes, yes. Weights: 1, 2, 0. Site 1 coordinates, and a majority is weight 2 of 3.

    Phase 1: sites 1-3 together
      site 1  voted yes  waiting for votes from sites 1-3
      site 2  voted yes  waiting for site 1's proposal in attempt 1
      site 3  voted yes  waiting for site 1's proposal in attempt 1

    Phase 2: sites 1-3 down
      site 1  voted yes  down
      site 2  voted yes  down
      site 3  voted yes  down

    Phase 3: sites 1-2 together; site 3 down
      site 1  aborted    told by site 2
      site 2  aborted    a majority acknowledged attempt 2
      site 3  voted yes  down

    Result: sites 1-2 aborted; site 3 undecided.

    """
  with_tool(() => {
    expect run_command(arguments) == CommandResult { stdout: expected }
  })
}

test "a later stand-in aborts if it doesn't hear of a preferred commit" with scenarios {
  arguments = "--quiet --prefer-commit yes,yes,yes all:1 none all:7 2,3 all"
  expected = """
    Votes: yes, yes, yes. Site 1 coordinates, and a majority is 2 of 3.

    Phase 1: sites 1-3 together
      site 1  voted yes  waiting for votes from sites 1-3
      site 2  voted yes  waiting for site 1's proposal in attempt 1
      site 3  voted yes  waiting for site 1's proposal in attempt 1

    Phase 2: sites 1-3 down
      site 1  voted yes  down
      site 2  voted yes  down
      site 3  voted yes  down

    Phase 3: sites 1-3 together
      site 1  voted yes  waiting for acknowledgments of commit in attempt 2 (has 0, needs 2)
      site 2  voted yes  waiting for a majority to answer its roll call (has 0, needs 2)
      site 3  voted yes  waiting for a majority to answer its roll call (has 0, needs 2)

    Phase 4: sites 2-3 together; site 1 down
      site 1  voted yes  down
      site 2  aborted    a majority acknowledged attempt 3
      site 3  aborted    told by site 2

    Phase 5: sites 1-3 together
      site 1  aborted  told by site 2
      site 2  aborted  a majority acknowledged attempt 3
      site 3  aborted  told by site 2

    Result: sites 1-3 aborted.

    """
  with_tool(() => {
    expect run_command(arguments) == CommandResult { stdout: expected }
  })
}
