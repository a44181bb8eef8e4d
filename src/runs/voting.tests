// Runs that the voting settles, so that no stand-in is elected.
import server/scenarios
import ../main { expect_run }

with scenarios

test "an observer's vote of no aborts, whatever the others weigh" {
  expect_run(
    "--quiet --weights 1000000,1,0 yes,yes,no",
    """
      Votes: yes, yes, no. Weights: 1000000, 1, 0. Site 1 coordinates, and a majority is weight 500001 of 1000001.

      Phase 1: sites 1-3 together
        site 1  aborted  told by site 3
        site 2  aborted  told by site 3
      > site 3  aborted  voted no

      Result: sites 1-3 aborted.
      """,
  )
}
