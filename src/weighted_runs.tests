// Whole runs with --weights, as the owner wrote them out.
import server/scenarios { CommandResult, run_command }
import ./main { with_tool }

test "an observer coordinates and reports the latest attempt, but doesn't stand" with scenarios {
  arguments = "--weights 0,1,2 yes,yes,yes all:2 1/2/3:1 1,3"
  expected = """
    Votes: yes, yes, yes. Weights: 0, 1, 2. Site 1 coordinates, and a majority is weight 2 of 3.

    Phase 1: sites 1-3 together
      round 1  sites 1-3 voted yes
      round 2  site 1 proposed commit in attempt 1: every site voted yes

      site 1  voted yes  waiting for acknowledgments of commit in attempt 1 (has weight 0, needs 2, lacks sites 2-3)
      site 2  voted yes  waiting for site 1's proposal in attempt 1
      site 3  voted yes  waiting for site 1's proposal in attempt 1

    Phase 2: site 1 alone; site 2 alone; site 3 alone
      round 1  site 1 entered tentative commit (attempt 1)
               the network lost 2 messages

      site 1  tentative commit (attempt 1)  waiting for acknowledgments of commit in attempt 1 (has weight 0, needs 2, lacks sites 2-3)
      site 2  voted yes                     waiting for site 1's proposal in attempt 1
      site 3  voted yes                     waiting for site 1's proposal in attempt 1

    Phase 3: sites 1,3 together; site 2 down
      round 1   messages arrived, and no site had to act
      round 2   sites 1,3 timed out and called the roll
      round 3   sites 1,3 answered the roll call
                the network lost 2 messages
      round 4   messages arrived, and no site had to act
      round 5   site 1 timed out and called the roll
                site 3 stood for election in attempt 2
      round 6   sites 1,3 answered the roll call
                site 1 backed site 3 for attempt 2, reporting tentative commit (attempt 1)
                site 3 backed site 3 for attempt 2, reporting no tentative state
                the network lost 2 messages
      round 7   messages arrived, and no site had to act
      round 8   site 1 timed out and called the roll
                site 3 proposed commit in attempt 2: a majority elected it, and the latest report was tentative commit (attempt 1)
      round 9   sites 1,3 answered the roll call
                sites 1,3 entered tentative commit (attempt 2)
                the network lost 2 messages
      round 10  site 3 committed: a majority acknowledged attempt 2
      round 11  site 1 committed: told by site 3
                the network lost 1 message

      site 1  committed  told by site 3
      site 2  voted yes  down
      site 3  committed  a majority acknowledged attempt 2

    Result: sites 1,3 committed; site 2 undecided.

    """
  with_tool(() => {
    expect run_command(arguments) == CommandResult { stdout: expected }
  })
}

test "the heaviest site stands on a tie, and a longer streak beats it" with scenarios {
  arguments =
    "--quiet --weights 0,2,2,3 yes,yes,yes,yes all:3 none all:3 all:1 1-3:0 all:4 all:3 all"
  expected = """
    Votes: yes, yes, yes, yes. Weights: 0, 2, 2, 3. Site 1 coordinates, and a majority is weight 4 of 7.

    Phase 1: sites 1-4 together
      site 1  tentative commit (attempt 1)  waiting for acknowledgments of commit in attempt 1 (has weight 0, needs 4, lacks sites 2-4)
      site 2  tentative commit (attempt 1)  waiting for site 1's decision in attempt 1
      site 3  tentative commit (attempt 1)  waiting for site 1's decision in attempt 1
      site 4  tentative commit (attempt 1)  waiting for site 1's decision in attempt 1

    Phase 2: sites 1-4 down
      site 1  tentative commit (attempt 1)  down
      site 2  tentative commit (attempt 1)  down
      site 3  tentative commit (attempt 1)  down
      site 4  tentative commit (attempt 1)  down

    Phase 3: sites 1-4 together
      site 1  tentative commit (attempt 1)  waiting for site 4 to stand
      site 2  tentative commit (attempt 1)  waiting for site 4 to stand
      site 3  tentative commit (attempt 1)  waiting for site 4 to stand
      site 4  tentative commit (attempt 1)  heard a majority, and will stand when it times out

    Phase 4: sites 1-4 together
      site 1  tentative commit (attempt 1)  waiting for a majority to answer its roll call (has weight 0, needs 4, lacks sites 2-4)
      site 2  tentative commit (attempt 1)  waiting for a majority to answer its roll call (has weight 0, needs 4, lacks sites 2-4)
      site 3  tentative commit (attempt 1)  waiting for a majority to answer its roll call (has weight 0, needs 4, lacks sites 2-4)
      site 4  tentative commit (attempt 1)  waiting to be elected for attempt 2 (has weight 0, needs 4, lacks sites 2-4)

    Phase 5: sites 1-3 together; site 4 down
      site 1  tentative commit (attempt 1)  waiting for a majority to answer its roll call (has weight 0, needs 4, lacks sites 2-4)
      site 2  tentative commit (attempt 1)  waiting for a majority to answer its roll call (has weight 0, needs 4, lacks sites 2-4)
      site 3  tentative commit (attempt 1)  waiting for a majority to answer its roll call (has weight 0, needs 4, lacks sites 2-4)
      site 4  tentative commit (attempt 1)  down

    Phase 6: sites 1-4 together
      site 1  tentative commit (attempt 1)  waiting for a majority to answer its roll call (has weight 0, needs 4, lacks sites 2-4)
      site 2  tentative commit (attempt 1)  waiting for a majority to answer its roll call (has weight 0, needs 4, lacks sites 2-4)
      site 3  tentative commit (attempt 1)  waiting for a majority to answer its roll call (has weight 0, needs 4, lacks sites 2-4)
      site 4  tentative commit (attempt 1)  waiting for a majority to answer its roll call (has weight 0, needs 4, lacks sites 2-4)

    Phase 7: sites 1-4 together
      site 1  tentative commit (attempt 1)  waiting for site 2's proposal in attempt 3
      site 2  tentative commit (attempt 1)  waiting to be elected for attempt 3 (has weight 0, needs 4, lacks sites 2-4)
      site 3  tentative commit (attempt 1)  waiting for site 2's proposal in attempt 3
      site 4  tentative commit (attempt 1)  waiting for site 2's proposal in attempt 3

    Phase 8: sites 1-4 together
      site 1  committed  told by site 2
      site 2  committed  a majority acknowledged attempt 3
      site 3  committed  told by site 2
      site 4  committed  told by site 2

    Result: sites 1-4 committed.

    """
  with_tool(() => {
    expect run_command(arguments) == CommandResult { stdout: expected }
  })
}
