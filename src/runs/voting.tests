// Runs that the voting settles, so that no stand-in is elected.
import server/scenarios
import ../main { expect_run }

with scenarios

test "one site commits alone, through every step of the protocol" {
  expect_run(
    "yes",
    """
      Votes: yes. Site 1 coordinates, and a majority is 1 of 1.

      Phase 1: site 1 alone
        round 1  site 1 voted yes
        round 2  site 1 proposed commit in attempt 1: every site voted yes
        round 3  site 1 entered tentative commit (attempt 1)
      > round 4  site 1 committed: a majority acknowledged attempt 1
        round 5  messages arrived, and no site had to act

        site 1  committed  a majority acknowledged attempt 1

      Result: site 1 committed.
      """,
  )
}

test "an observer's vote of no aborts, whatever the others weigh" {
  expect_run(
    "--quiet --weights 1000000,1,0 yes,yes,no",
    """
      Votes: yes, yes, no. Weights: 1000000, 1, 0. Site 1 coordinates, and a majority is weight 500001 of 1000001.

      Phase 1: sites 1-3 together
        site 1  aborted  told by site 3
        site 2  aborted  told by site 3
      > site 3  aborted  voted no

      Result: sites 1-3 aborted.
      """,
  )
}

test "a coordinator that stays up and misses a vote aborts, even with --prefer-commit" {
  expect_run(
    "--prefer-commit yes,yes,yes all:1 1,2:1 all",
    """
      Votes: yes, yes, yes. Site 1 coordinates, and a majority is 2 of 3.

      Phase 1: sites 1-3 together
        round 1  sites 1-3 voted yes

        site 1  voted yes  waiting for votes from sites 1-3
        site 2  voted yes  waiting for site 1's proposal in attempt 1
        site 3  voted yes  waiting for site 1's proposal in attempt 1

      Phase 2: sites 1-2 together; site 3 down
        round 1  the network lost 1 message

        site 1  voted yes  waiting for votes from site 3
        site 2  voted yes  waiting for site 1's proposal in attempt 1
        site 3  voted yes  down

      Phase 3: sites 1-3 together
      > round 1  site 1 aborted: timed out before the voting finished
                 sites 2-3 timed out and called the roll
        round 2  sites 2-3 aborted: told by site 1
                 sites 1-3 answered with the outcome
        round 3  messages arrived, and no site had to act

        site 1  aborted  timed out before the voting finished
        site 2  aborted  told by site 1
        site 3  aborted  told by site 1

      Result: sites 1-3 aborted.
      """,
  )
}
