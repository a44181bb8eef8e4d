// Runs that show which site stands for election, and whom the others wait for.
import server/scenarios
import ../main { expect_run }

with scenarios

test "the heaviest site stands on a tie, and a longer streak beats it" {
  expect_run(
    "--quiet --weights 0,2,2,3 yes,yes,yes,yes all:3 none all:3 all:1 1-3:0 all:4 all:3 all",
    """
      Votes: yes, yes, yes, yes. Weights: 0, 2, 2, 3. Site 1 coordinates, and a majority is weight 4 of 7.

      Phase 1: sites 1-4 together
        site 1  tentative commit (attempt 1)  waiting for acknowledgments of commit in attempt 1 (has weight 0, needs 4, lacks sites 2-4)
        site 2  tentative commit (attempt 1)  waiting for site 1's decision in attempt 1
        site 3  tentative commit (attempt 1)  waiting for site 1's decision in attempt 1
        site 4  tentative commit (attempt 1)  waiting for site 1's decision in attempt 1

      Phase 2: sites 1-4 down
        site 1  tentative commit (attempt 1)  down
        site 2  tentative commit (attempt 1)  down
        site 3  tentative commit (attempt 1)  down
        site 4  tentative commit (attempt 1)  down

      Phase 3: sites 1-4 together
        site 1  tentative commit (attempt 1)  waiting for site 4 to stand
        site 2  tentative commit (attempt 1)  waiting for site 4 to stand
        site 3  tentative commit (attempt 1)  waiting for site 4 to stand
      > site 4  tentative commit (attempt 1)  heard a majority, and will stand when it times out

      Phase 4: sites 1-4 together
        site 1  tentative commit (attempt 1)  waiting for a majority to answer its roll call (has weight 0, needs 4, lacks sites 2-4)
        site 2  tentative commit (attempt 1)  waiting for a majority to answer its roll call (has weight 0, needs 4, lacks sites 2-4)
        site 3  tentative commit (attempt 1)  waiting for a majority to answer its roll call (has weight 0, needs 4, lacks sites 2-4)
        site 4  tentative commit (attempt 1)  waiting to be elected for attempt 2 (has weight 0, needs 4, lacks sites 2-4)

      Phase 5: sites 1-3 together; site 4 down
        site 1  tentative commit (attempt 1)  waiting for a majority to answer its roll call (has weight 0, needs 4, lacks sites 2-4)
        site 2  tentative commit (attempt 1)  waiting for a majority to answer its roll call (has weight 0, needs 4, lacks sites 2-4)
        site 3  tentative commit (attempt 1)  waiting for a majority to answer its roll call (has weight 0, needs 4, lacks sites 2-4)
        site 4  tentative commit (attempt 1)  down

      Phase 6: sites 1-4 together
        site 1  tentative commit (attempt 1)  waiting for a majority to answer its roll call (has weight 0, needs 4, lacks sites 2-4)
        site 2  tentative commit (attempt 1)  waiting for a majority to answer its roll call (has weight 0, needs 4, lacks sites 2-4)
        site 3  tentative commit (attempt 1)  waiting for a majority to answer its roll call (has weight 0, needs 4, lacks sites 2-4)
        site 4  tentative commit (attempt 1)  waiting for a majority to answer its roll call (has weight 0, needs 4, lacks sites 2-4)

      Phase 7: sites 1-4 together
        site 1  tentative commit (attempt 1)  waiting for site 2's proposal in attempt 3
      > site 2  tentative commit (attempt 1)  waiting to be elected for attempt 3 (has weight 0, needs 4, lacks sites 2-4)
        site 3  tentative commit (attempt 1)  waiting for site 2's proposal in attempt 3
        site 4  tentative commit (attempt 1)  waiting for site 2's proposal in attempt 3

      Phase 8: sites 1-4 together
        site 1  committed  told by site 2
        site 2  committed  a majority acknowledged attempt 3
        site 3  committed  told by site 2
        site 4  committed  told by site 2

      Result: sites 1-4 committed.
      """,
  )
}

test "a site whose roll call finds a candidate waits for it to finish" {
  expect_run(
    "-q yes,yes,yes all:2 none:0 1,2:5 1/2,3:3 1,2:3",
    """
      Votes: yes, yes, yes. Site 1 coordinates, and a majority is 2 of 3.

      Phase 1: sites 1-3 together
        site 1  voted yes  waiting for acknowledgments of commit in attempt 1 (has 0, needs 2)
        site 2  voted yes  waiting for site 1's proposal in attempt 1
        site 3  voted yes  waiting for site 1's proposal in attempt 1

      Phase 2: sites 1-3 down
        site 1  voted yes  down
        site 2  voted yes  down
        site 3  voted yes  down

      Phase 3: sites 1-2 together; site 3 down
        site 1  tentative commit (attempt 1)  heard a majority, and will stand when it times out
        site 2  tentative commit (attempt 1)  waiting for site 1 to stand
        site 3  voted yes                     down

      Phase 4: site 1 alone; sites 2-3 together
        site 1  tentative commit (attempt 1)  waiting to be elected for attempt 2 (has 1, needs 2)
        site 2  tentative commit (attempt 1)  heard a majority, and will stand when it times out
        site 3  voted yes                     waiting for site 2 to stand

      Phase 5: sites 1-2 together; site 3 down
      > site 1  tentative commit (attempt 1)  waiting for site 2 to finish its attempt
        site 2  tentative commit (attempt 1)  waiting to be elected for attempt 2 (has 1, needs 2)
        site 3  voted yes                     down

      Result: sites 1-3 undecided.
      """,
  )
}

test "a site that has just restarted is waited for, but falls behind and never stands" {
  expect_run(
    "yes,yes,yes all:2 3:1 2,3:1 all:2 all",
    """
      Votes: yes, yes, yes. Site 1 coordinates, and a majority is 2 of 3.

      Phase 1: sites 1-3 together
        round 1  sites 1-3 voted yes
        round 2  site 1 proposed commit in attempt 1: every site voted yes

        site 1  voted yes  waiting for acknowledgments of commit in attempt 1 (has 0, needs 2)
        site 2  voted yes  waiting for site 1's proposal in attempt 1
        site 3  voted yes  waiting for site 1's proposal in attempt 1

      Phase 2: site 3 alone; sites 1-2 down
        round 1  the network lost 3 messages

        site 1  voted yes  down
        site 2  voted yes  down
        site 3  voted yes  waiting for site 1's proposal in attempt 1

      Phase 3: sites 2-3 together; site 1 down
        round 1  sites 2-3 timed out and called the roll

        site 1  voted yes  down
        site 2  voted yes  waiting for a majority to answer its roll call (has 0, needs 2)
        site 3  voted yes  waiting for a majority to answer its roll call (has 0, needs 2)

      Phase 4: sites 1-3 together
        round 1  sites 1-3 answered the roll call
        round 2  messages arrived, and no site had to act

        site 1  voted yes  restarted, and waiting to time out
      > site 2  voted yes  waiting for site 1 to stand
      > site 3  voted yes  waiting for site 1 to stand

      Phase 5: sites 1-3 together
        round 1   sites 1-3 timed out and called the roll
        round 2   sites 1-3 answered the roll call
        round 3   messages arrived, and no site had to act
        round 4   sites 1,3 timed out and called the roll
      >           site 2 stood for election in attempt 2
        round 5   sites 1-3 answered the roll call
                  sites 1-3 backed site 2 for attempt 2, reporting no tentative state
        round 6   messages arrived, and no site had to act
        round 7   sites 1,3 timed out and called the roll
                  site 2 proposed abort in attempt 2: a majority elected it, and reported no attempt
        round 8   sites 1-3 answered the roll call
                  sites 1-3 entered tentative abort (attempt 2)
        round 9   site 2 aborted: a majority acknowledged attempt 2
        round 10  sites 1,3 aborted: told by site 2

        site 1  aborted  told by site 2
        site 2  aborted  a majority acknowledged attempt 2
        site 3  aborted  told by site 2

      Result: sites 1-3 aborted.
      """,
  )
}
