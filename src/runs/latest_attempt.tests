// Runs in which a stand-in hears of an earlier attempt, and follows the latest.
import server/scenarios
import ../main { expect_run }

with scenarios

// README.md begins with this run.
test "the survivors finish the commit that their coordinator began" {
  expect_run(
    "yes,yes,yes all:3 2,3",
    """
      Votes: yes, yes, yes. Site 1 coordinates, and a majority is 2 of 3.

      Phase 1: sites 1-3 together
        round 1  sites 1-3 voted yes
        round 2  site 1 proposed commit in attempt 1: every site voted yes
        round 3  sites 1-3 entered tentative commit (attempt 1)

        site 1  tentative commit (attempt 1)  waiting for acknowledgments of commit in attempt 1 (has 0, needs 2)
        site 2  tentative commit (attempt 1)  waiting for site 1's decision in attempt 1
        site 3  tentative commit (attempt 1)  waiting for site 1's decision in attempt 1

      Phase 2: sites 2-3 together; site 1 down
        round 1   the network lost 3 messages
        round 2   sites 2-3 timed out and called the roll
        round 3   sites 2-3 answered the roll call
                  the network lost 2 messages
        round 4   messages arrived, and no site had to act
        round 5   site 2 stood for election in attempt 2
                  site 3 timed out and called the roll
        round 6   sites 2-3 backed site 2 for attempt 2, reporting tentative commit (attempt 1)
                  sites 2-3 answered the roll call
                  the network lost 2 messages
        round 7   messages arrived, and no site had to act
      > round 8   site 2 proposed commit in attempt 2: a majority elected it, and the latest report was tentative commit (attempt 1)
                  site 3 timed out and called the roll
        round 9   sites 2-3 entered tentative commit (attempt 2)
                  sites 2-3 answered the roll call
                  the network lost 2 messages
        round 10  site 2 committed: a majority acknowledged attempt 2
        round 11  site 3 committed: told by site 2
                  the network lost 1 message

        site 1  tentative commit (attempt 1)  down
        site 2  committed                     a majority acknowledged attempt 2
        site 3  committed                     told by site 2

      Result: sites 2-3 committed; site 1 undecided.
      """,
  )
}

test "the survivors commit if just one of them heard the coordinator's proposal" {
  expect_run(
    "yes,yes,yes all:2 1,3/2:1 2,3",
    """
      Votes: yes, yes, yes. Site 1 coordinates, and a majority is 2 of 3.

      Phase 1: sites 1-3 together
        round 1  sites 1-3 voted yes
        round 2  site 1 proposed commit in attempt 1: every site voted yes

        site 1  voted yes  waiting for acknowledgments of commit in attempt 1 (has 0, needs 2)
        site 2  voted yes  waiting for site 1's proposal in attempt 1
        site 3  voted yes  waiting for site 1's proposal in attempt 1

      Phase 2: sites 1,3 together; site 2 alone
        round 1  sites 1,3 entered tentative commit (attempt 1)
                 the network lost 1 message

        site 1  tentative commit (attempt 1)  waiting for acknowledgments of commit in attempt 1 (has 0, needs 2)
        site 2  voted yes                     waiting for site 1's proposal in attempt 1
        site 3  tentative commit (attempt 1)  waiting for site 1's decision in attempt 1

      Phase 3: sites 2-3 together; site 1 down
        round 1   the network lost 2 messages
        round 2   sites 2-3 timed out and called the roll
        round 3   sites 2-3 answered the roll call
                  the network lost 2 messages
        round 4   messages arrived, and no site had to act
        round 5   site 2 stood for election in attempt 2
                  site 3 timed out and called the roll
        round 6   site 2 backed site 2 for attempt 2, reporting no tentative state
      >           site 3 backed site 2 for attempt 2, reporting tentative commit (attempt 1)
                  sites 2-3 answered the roll call
                  the network lost 2 messages
        round 7   messages arrived, and no site had to act
      > round 8   site 2 proposed commit in attempt 2: a majority elected it, and the latest report was tentative commit (attempt 1)
                  site 3 timed out and called the roll
        round 9   sites 2-3 entered tentative commit (attempt 2)
                  sites 2-3 answered the roll call
                  the network lost 2 messages
        round 10  site 2 committed: a majority acknowledged attempt 2
        round 11  site 3 committed: told by site 2
                  the network lost 1 message

        site 1  tentative commit (attempt 1)  down
        site 2  committed                     a majority acknowledged attempt 2
        site 3  committed                     told by site 2

      Result: sites 2-3 committed; site 1 undecided.
      """,
  )
}

test "a tentative abort overrides a tentative commit from an earlier attempt" {
  expect_run(
    "--quiet yes,yes,yes all:2 1/2,3:9 1/2/3 1,2",
    """
      Votes: yes, yes, yes. Site 1 coordinates, and a majority is 2 of 3.

      Phase 1: sites 1-3 together
        site 1  voted yes  waiting for acknowledgments of commit in attempt 1 (has 0, needs 2)
        site 2  voted yes  waiting for site 1's proposal in attempt 1
        site 3  voted yes  waiting for site 1's proposal in attempt 1

      Phase 2: site 1 alone; sites 2-3 together
        site 1  tentative commit (attempt 1)  waiting for a majority to answer its roll call (has 0, needs 2)
        site 2  voted yes                     waiting for acknowledgments of abort in attempt 2 (has 0, needs 2)
        site 3  voted yes                     waiting for a majority to answer its roll call (has 0, needs 2)

      Phase 3: site 1 alone; site 2 alone; site 3 alone
      > site 1  tentative commit (attempt 1)  waiting for a majority to answer its roll call (has 1, needs 2)
      > site 2  tentative abort (attempt 2)   waiting for a majority to answer its roll call (has 1, needs 2)
        site 3  voted yes                     waiting for a majority to answer its roll call (has 1, needs 2)

      Phase 4: sites 1-2 together; site 3 down
      > site 1  aborted    a majority acknowledged attempt 3
        site 2  aborted    told by site 1
        site 3  voted yes  down

      Result: sites 1-2 aborted; site 3 undecided.
      """,
  )
}

test "an observer coordinates and reports the latest attempt, but doesn't stand" {
  expect_run(
    "--weights 0,1,2 yes,yes,yes all:2 1/2/3:1 1,3",
    """
      Votes: yes, yes, yes. Weights: 0, 1, 2. Site 1 coordinates, and a majority is weight 2 of 3.

      Phase 1: sites 1-3 together
        round 1  sites 1-3 voted yes
        round 2  site 1 proposed commit in attempt 1: every site voted yes

        site 1  voted yes  waiting for acknowledgments of commit in attempt 1 (has weight 0, needs 2, lacks sites 2-3)
        site 2  voted yes  waiting for site 1's proposal in attempt 1
        site 3  voted yes  waiting for site 1's proposal in attempt 1

      Phase 2: site 1 alone; site 2 alone; site 3 alone
        round 1  site 1 entered tentative commit (attempt 1)
                 the network lost 2 messages

        site 1  tentative commit (attempt 1)  waiting for acknowledgments of commit in attempt 1 (has weight 0, needs 2, lacks sites 2-3)
        site 2  voted yes                     waiting for site 1's proposal in attempt 1
        site 3  voted yes                     waiting for site 1's proposal in attempt 1

      Phase 3: sites 1,3 together; site 2 down
        round 1   messages arrived, and no site had to act
        round 2   sites 1,3 timed out and called the roll
        round 3   sites 1,3 answered the roll call
                  the network lost 2 messages
        round 4   messages arrived, and no site had to act
        round 5   site 1 timed out and called the roll
      >           site 3 stood for election in attempt 2
        round 6   sites 1,3 answered the roll call
      >           site 1 backed site 3 for attempt 2, reporting tentative commit (attempt 1)
                  site 3 backed site 3 for attempt 2, reporting no tentative state
                  the network lost 2 messages
        round 7   messages arrived, and no site had to act
        round 8   site 1 timed out and called the roll
      >           site 3 proposed commit in attempt 2: a majority elected it, and the latest report was tentative commit (attempt 1)
        round 9   sites 1,3 answered the roll call
                  sites 1,3 entered tentative commit (attempt 2)
                  the network lost 2 messages
        round 10  site 3 committed: a majority acknowledged attempt 2
        round 11  site 1 committed: told by site 3
                  the network lost 1 message

        site 1  committed  told by site 3
        site 2  voted yes  down
        site 3  committed  a majority acknowledged attempt 2

      Result: sites 1,3 committed; site 2 undecided.
      """,
  )
}

test "a stand-in that prefers commit follows an attempt to abort, though every site backed it" {
  expect_run(
    "--prefer-commit yes,yes,yes all:1 2,3:9 none all",
    """
      Votes: yes, yes, yes. Site 1 coordinates, and a majority is 2 of 3.

      Phase 1: sites 1-3 together
        round 1  sites 1-3 voted yes

        site 1  voted yes  waiting for votes from sites 1-3
        site 2  voted yes  waiting for site 1's proposal in attempt 1
        site 3  voted yes  waiting for site 1's proposal in attempt 1

      Phase 2: sites 2-3 together; site 1 down
        round 1  the network lost 3 messages
        round 2  sites 2-3 timed out and called the roll
        round 3  sites 2-3 answered the roll call
                 the network lost 2 messages
        round 4  messages arrived, and no site had to act
        round 5  site 2 stood for election in attempt 2
                 site 3 timed out and called the roll
        round 6  sites 2-3 backed site 2 for attempt 2, reporting no tentative state
                 sites 2-3 answered the roll call
                 the network lost 2 messages
        round 7  messages arrived, and no site had to act
        round 8  site 2 proposed abort in attempt 2: a majority elected it, and reported no attempt
                 site 3 timed out and called the roll
        round 9  sites 2-3 entered tentative abort (attempt 2)
                 sites 2-3 answered the roll call
                 the network lost 2 messages

        site 1  voted yes                    down
        site 2  tentative abort (attempt 2)  waiting for acknowledgments of abort in attempt 2 (has 0, needs 2)
        site 3  tentative abort (attempt 2)  waiting for site 2's decision in attempt 2

      Phase 3: sites 1-3 down
        round 1  the network lost 4 messages

        site 1  voted yes                    down
        site 2  tentative abort (attempt 2)  down
        site 3  tentative abort (attempt 2)  down

      Phase 4: sites 1-3 together
        round 1   sites 1-3 timed out and called the roll
        round 2   sites 1-3 answered the roll call
        round 3   messages arrived, and no site had to act
        round 4   site 1 stood for election in attempt 3
                  sites 2-3 timed out and called the roll
        round 5   site 1 backed site 1 for attempt 3, reporting no tentative state
                  sites 2-3 backed site 1 for attempt 3, reporting tentative abort (attempt 2)
                  sites 1-3 answered the roll call
        round 6   messages arrived, and no site had to act
      > round 7   site 1 proposed abort in attempt 3: a majority elected it, and the latest report was tentative abort (attempt 2)
                  sites 2-3 timed out and called the roll
        round 8   sites 1-3 entered tentative abort (attempt 3)
                  sites 1-3 answered the roll call
        round 9   site 1 aborted: a majority acknowledged attempt 3
        round 10  sites 2-3 aborted: told by site 1

        site 1  aborted  a majority acknowledged attempt 3
        site 2  aborted  told by site 1
        site 3  aborted  told by site 1

      Result: sites 1-3 aborted.
      """,
  )
}

test "a stand-in follows a preferred commit that it hears of, like any other attempt" {
  expect_run(
    "--quiet --prefer-commit yes,yes,yes all:1 none all:7 1,3/2:1 2,3",
    """
      Votes: yes, yes, yes. Site 1 coordinates, and a majority is 2 of 3.

      Phase 1: sites 1-3 together
        site 1  voted yes  waiting for votes from sites 1-3
        site 2  voted yes  waiting for site 1's proposal in attempt 1
        site 3  voted yes  waiting for site 1's proposal in attempt 1

      Phase 2: sites 1-3 down
        site 1  voted yes  down
        site 2  voted yes  down
        site 3  voted yes  down

      Phase 3: sites 1-3 together
        site 1  voted yes  waiting for acknowledgments of commit in attempt 2 (has 0, needs 2)
        site 2  voted yes  waiting for a majority to answer its roll call (has 0, needs 2)
        site 3  voted yes  waiting for a majority to answer its roll call (has 0, needs 2)

      Phase 4: sites 1,3 together; site 2 alone
        site 1  tentative commit (attempt 2)  waiting for acknowledgments of commit in attempt 2 (has 0, needs 2)
        site 2  voted yes                     waiting for a majority to answer its roll call (has 0, needs 2)
      > site 3  tentative commit (attempt 2)  waiting for site 1's decision in attempt 2

      Phase 5: sites 2-3 together; site 1 down
        site 1  tentative commit (attempt 2)  down
        site 2  committed                     told by site 3
      > site 3  committed                     a majority acknowledged attempt 3

      Result: sites 2-3 committed; site 1 undecided.
      """,
  )
}
