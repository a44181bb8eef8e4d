// Runs that show which messages get through a partition, which group can finish, and why the others
// wait.
import server/scenarios
import ../main { expect_run }

with scenarios

test "a majority finishes without the coordinator, and a minority says why it waits" {
  expect_run(
    "-q yes,yes,yes,yes,yes all:2 2/3-5",
    """
      Votes: yes, yes, yes, yes, yes. Site 1 coordinates, and a majority is 3 of 5.

      Phase 1: sites 1-5 together
        site 1  voted yes  waiting for acknowledgments of commit in attempt 1 (has 0, needs 3)
        site 2  voted yes  waiting for site 1's proposal in attempt 1
        site 3  voted yes  waiting for site 1's proposal in attempt 1
        site 4  voted yes  waiting for site 1's proposal in attempt 1
        site 5  voted yes  waiting for site 1's proposal in attempt 1

      Phase 2: site 2 alone; sites 3-5 together; site 1 down
        site 1  voted yes  down
      > site 2  voted yes  waiting for a majority to answer its roll call (has 1, needs 3)
      > site 3  aborted    a majority acknowledged attempt 2
        site 4  aborted    told by site 3
        site 5  aborted    told by site 3

      Result: sites 3-5 aborted; sites 1-2 undecided.
      """,
  )
}

test "the heavier of two data centres carries on" {
  expect_run(
    "--quiet --weights 2,1,1,1 yes,yes,yes,yes all:3 1,2/3,4",
    """
      Votes: yes, yes, yes, yes. Weights: 2, 1, 1, 1. Site 1 coordinates, and a majority is weight 3 of 5.

      Phase 1: sites 1-4 together
        site 1  tentative commit (attempt 1)  waiting for acknowledgments of commit in attempt 1 (has weight 0, needs 3, lacks sites 1-4)
        site 2  tentative commit (attempt 1)  waiting for site 1's decision in attempt 1
        site 3  tentative commit (attempt 1)  waiting for site 1's decision in attempt 1
        site 4  tentative commit (attempt 1)  waiting for site 1's decision in attempt 1

      Phase 2: sites 1-2 together; sites 3-4 together
      > site 1  committed                     a majority acknowledged attempt 1
        site 2  committed                     told by site 1
      > site 3  tentative commit (attempt 1)  waiting for a majority to answer its roll call (has weight 2, needs 3, lacks sites 1-2)
        site 4  tentative commit (attempt 1)  waiting for a majority to answer its roll call (has weight 2, needs 3, lacks sites 1-2)

      Result: sites 1-2 committed; sites 3-4 undecided.
      """,
  )
}

test "one site that's a majority decides alone, and tells the others later" {
  expect_run(
    "--quiet --weights 1,1,1,4 yes,yes,yes,yes all:2 1-3/4 all",
    """
      Votes: yes, yes, yes, yes. Weights: 1, 1, 1, 4. Site 1 coordinates, and a majority is weight 4 of 7.

      Phase 1: sites 1-4 together
        site 1  voted yes  waiting for acknowledgments of commit in attempt 1 (has weight 0, needs 4, lacks sites 1-4)
        site 2  voted yes  waiting for site 1's proposal in attempt 1
        site 3  voted yes  waiting for site 1's proposal in attempt 1
        site 4  voted yes  waiting for site 1's proposal in attempt 1

      Phase 2: sites 1-3 together; site 4 alone
        site 1  tentative commit (attempt 1)  waiting for a majority to answer its roll call (has weight 3, needs 4, lacks site 4)
        site 2  tentative commit (attempt 1)  waiting for a majority to answer its roll call (has weight 3, needs 4, lacks site 4)
        site 3  tentative commit (attempt 1)  waiting for a majority to answer its roll call (has weight 3, needs 4, lacks site 4)
      > site 4  aborted                       a majority acknowledged attempt 2

      Phase 3: sites 1-4 together
      > site 1  aborted  told by site 4
        site 2  aborted  told by site 4
        site 3  aborted  told by site 4
        site 4  aborted  a majority acknowledged attempt 2

      Result: sites 1-4 aborted.
      """,
  )
}

test "half of the weight waits, and no count lacks an observer" {
  expect_run(
    "--quiet --weights 2,1,1,0 yes,yes,yes,yes all:3 1,4/2,3 all:3 1,3/2,4:2 1-2,4",
    """
      Votes: yes, yes, yes, yes. Weights: 2, 1, 1, 0. Site 1 coordinates, and a majority is weight 3 of 4.

      Phase 1: sites 1-4 together
        site 1  tentative commit (attempt 1)  waiting for acknowledgments of commit in attempt 1 (has weight 0, needs 3, lacks sites 1-3)
        site 2  tentative commit (attempt 1)  waiting for site 1's decision in attempt 1
        site 3  tentative commit (attempt 1)  waiting for site 1's decision in attempt 1
        site 4  tentative commit (attempt 1)  waiting for site 1's decision in attempt 1

      Phase 2: sites 1,4 together; sites 2-3 together
      > site 1  tentative commit (attempt 1)  waiting for a majority to answer its roll call (has weight 2, needs 3, lacks sites 2-3)
      > site 2  tentative commit (attempt 1)  waiting for a majority to answer its roll call (has weight 2, needs 3, lacks site 1)
        site 3  tentative commit (attempt 1)  waiting for a majority to answer its roll call (has weight 2, needs 3, lacks site 1)
        site 4  tentative commit (attempt 1)  waiting for a majority to answer its roll call (has weight 2, needs 3, lacks sites 2-3)

      Phase 3: sites 1-4 together
        site 1  tentative commit (attempt 1)  heard a majority, and will stand when it times out
        site 2  tentative commit (attempt 1)  waiting for site 1 to stand
        site 3  tentative commit (attempt 1)  waiting for site 1 to stand
        site 4  tentative commit (attempt 1)  waiting for site 1 to stand

      Phase 4: sites 1,3 together; sites 2,4 together
        site 1  tentative commit (attempt 1)  waiting to be elected for attempt 2 (has weight 0, needs 3, lacks sites 1-3)
        site 2  tentative commit (attempt 1)  waiting for a majority to answer its roll call (has weight 0, needs 3, lacks sites 1-3)
        site 3  tentative commit (attempt 1)  waiting for site 1's proposal in attempt 2
        site 4  tentative commit (attempt 1)  waiting for a majority to answer its roll call (has weight 0, needs 3, lacks sites 1-3)

      Phase 5: sites 1-2,4 together; site 3 down
        site 1  committed                     a majority acknowledged attempt 3
        site 2  committed                     told by site 1
        site 3  tentative commit (attempt 1)  down
        site 4  committed                     told by site 1

      Result: sites 1-2,4 committed; site 3 undecided.
      """,
  )
}

test "a message that's sent during a partition arrives if that heals in the next round" {
  expect_run(
    "yes,yes,yes all:3 none 1/2/3:1 all:2",
    """
      Votes: yes, yes, yes. Site 1 coordinates, and a majority is 2 of 3.

      Phase 1: sites 1-3 together
        round 1  sites 1-3 voted yes
        round 2  site 1 proposed commit in attempt 1: every site voted yes
        round 3  sites 1-3 entered tentative commit (attempt 1)

        site 1  tentative commit (attempt 1)  waiting for acknowledgments of commit in attempt 1 (has 0, needs 2)
        site 2  tentative commit (attempt 1)  waiting for site 1's decision in attempt 1
        site 3  tentative commit (attempt 1)  waiting for site 1's decision in attempt 1

      Phase 2: sites 1-3 down
        round 1  the network lost 3 messages

        site 1  tentative commit (attempt 1)  down
        site 2  tentative commit (attempt 1)  down
        site 3  tentative commit (attempt 1)  down

      Phase 3: site 1 alone; site 2 alone; site 3 alone
      > round 1  sites 1-3 timed out and called the roll

        site 1  tentative commit (attempt 1)  waiting for a majority to answer its roll call (has 0, needs 2)
        site 2  tentative commit (attempt 1)  waiting for a majority to answer its roll call (has 0, needs 2)
        site 3  tentative commit (attempt 1)  waiting for a majority to answer its roll call (has 0, needs 2)

      Phase 4: sites 1-3 together
      > round 1  sites 1-3 answered the roll call
        round 2  messages arrived, and no site had to act

        site 1  tentative commit (attempt 1)  heard a majority, and will stand when it times out
        site 2  tentative commit (attempt 1)  waiting for site 1 to stand
        site 3  tentative commit (attempt 1)  waiting for site 1 to stand

      Result: sites 1-3 undecided.
      """,
  )
}
