// Runs in which a site backs a candidate before it has voted.
import server/scenarios { run_command }
import ../main { expect_run, with_tool }

with scenarios

// Most of these runs begin in the same way. This is what the phases `1,2:1 none` print.
const site_3_misses_the_vote = """
  Phase 1: sites 1-2 together; site 3 down
    round 1  sites 1-2 voted yes
             the network lost 1 message

    site 1  voted yes  waiting for votes from sites 1-3
    site 2  voted yes  waiting for site 1's proposal in attempt 1
    site 3  not voted  down

  Phase 2: sites 1-3 down
    round 1  the network lost 2 messages

    site 1  voted yes  down
    site 2  voted yes  down
    site 3  not voted  down
  """

// What `1,2:4` prints next. Site 3 stays down, or it would time out and abort.
const site_1_stands = """
  Phase 3: sites 1-2 together; site 3 down
    round 1  sites 1-2 timed out and called the roll
    round 2  sites 1-2 answered the roll call
             the network lost 2 messages
    round 3  messages arrived, and no site had to act
    round 4  site 1 stood for election in attempt 2
             site 2 timed out and called the roll

    site 1  voted yes  waiting to be elected for attempt 2 (has 0, needs 2)
    site 2  voted yes  waiting for a majority to answer its roll call (has 0, needs 2)
    site 3  not voted  down
  """

// What `all:1` prints after that. The reports are then in flight.
const every_site_backs_it = """
  Phase 4: sites 1-3 together
    round 1  sites 1-3 backed site 1 for attempt 2, reporting no tentative state
             sites 1-3 answered the roll call

    site 1  voted yes  waiting to be elected for attempt 2 (has 0, needs 2)
    site 2  voted yes  waiting for site 1's proposal in attempt 2
    site 3  not voted  waiting for site 1's proposal in attempt 2
  """

test "an abort that's due to a missing vote names the site that hadn't voted" {
  expect_run(
    "--prefer-commit yes,yes,yes 1,2:1 none 1,2:4 all",
    """
      Votes: yes, yes, yes. Site 1 coordinates, and a majority is 2 of 3.

      {site_3_misses_the_vote}

      {site_1_stands}

      Phase 4: sites 1-3 together
        round 1  sites 1-3 backed site 1 for attempt 2, reporting no tentative state
                 sites 1-3 answered the roll call
        round 2  messages arrived, and no site had to act
      > round 3  site 1 proposed abort in attempt 2: every site backed it, but site 3 hadn't voted
                 site 2 timed out and called the roll
                 site 3 aborted: timed out before the voting finished
        round 4  sites 1-2 entered tentative abort (attempt 2)
                 sites 1-2 answered the roll call
                 sites 1-2 aborted: told by site 3
                 site 3 answered with the outcome
        round 5  messages arrived, and no site had to act

        site 1  aborted  told by site 3
        site 2  aborted  told by site 3
        site 3  aborted  timed out before the voting finished

      Result: sites 1-3 aborted.
      """,
  )
}

test "an abort names a site that has gone down since it reported, and would have voted no" {
  expect_run(
    "--prefer-commit yes,yes,no 1,2:1 none 1,2:4 all:2 1,2",
    """
      Votes: yes, yes, no. Site 1 coordinates, and a majority is 2 of 3.

      {site_3_misses_the_vote}

      {site_1_stands}

      Phase 4: sites 1-3 together
        round 1  sites 1-3 backed site 1 for attempt 2, reporting no tentative state
                 sites 1-3 answered the roll call
        round 2  messages arrived, and no site had to act

        site 1  voted yes  elected for attempt 2, and waiting for any more reports
        site 2  voted yes  waiting for site 1's proposal in attempt 2
        site 3  not voted  waiting for site 1's proposal in attempt 2

      Phase 5: sites 1-2 together; site 3 down
      > round 1  site 1 proposed abort in attempt 2: every site backed it, but site 3 hadn't voted
                 site 2 timed out and called the roll
        round 2  sites 1-2 entered tentative abort (attempt 2)
                 sites 1-2 answered the roll call
                 the network lost 2 messages
        round 3  site 1 aborted: a majority acknowledged attempt 2
        round 4  site 2 aborted: told by site 1
                 the network lost 1 message

        site 1  aborted    a majority acknowledged attempt 2
        site 2  aborted    told by site 1
        site 3  not voted  down

      Result: sites 1-2 aborted; site 3 undecided.
      """,
  )
}

test "an abort names every site that hadn't voted, even an observer" {
  expect_run(
    "--prefer-commit --weights 2,0,3,1,1 yes,yes,yes,yes,yes 1,3:1 none 1,3:4 all:3",
    """
      Votes: yes, yes, yes, yes, yes. Weights: 2, 0, 3, 1, 1. Site 1 coordinates, and a majority is weight 4 of 7.

      Phase 1: sites 1,3 together; sites 2,4-5 down
        round 1  sites 1,3 voted yes
                 the network lost 3 messages

        site 1  voted yes  waiting for votes from sites 1-5
        site 2  not voted  down
        site 3  voted yes  waiting for site 1's proposal in attempt 1
        site 4  not voted  down
        site 5  not voted  down

      Phase 2: sites 1-5 down
        round 1  the network lost 2 messages

        site 1  voted yes  down
        site 2  not voted  down
        site 3  voted yes  down
        site 4  not voted  down
        site 5  not voted  down

      Phase 3: sites 1,3 together; sites 2,4-5 down
        round 1  sites 1,3 timed out and called the roll
        round 2  sites 1,3 answered the roll call
                 the network lost 6 messages
        round 3  messages arrived, and no site had to act
        round 4  site 1 timed out and called the roll
                 site 3 stood for election in attempt 2

        site 1  voted yes  waiting for a majority to answer its roll call (has weight 0, needs 4, lacks sites 1,3-5)
        site 2  not voted  down
        site 3  voted yes  waiting to be elected for attempt 2 (has weight 0, needs 4, lacks sites 1,3-5)
        site 4  not voted  down
        site 5  not voted  down

      Phase 4: sites 1-5 together
        round 1  sites 1-5 answered the roll call
                 sites 1-5 backed site 3 for attempt 2, reporting no tentative state
        round 2  messages arrived, and no site had to act
        round 3  site 1 timed out and called the roll
                 sites 2,4-5 aborted: timed out before the voting finished
      >          site 3 proposed abort in attempt 2: every site backed it, but sites 2,4-5 hadn't voted

        site 1  voted yes  waiting for a majority to answer its roll call (has weight 0, needs 4, lacks sites 1,3-5)
        site 2  aborted    timed out before the voting finished
        site 3  voted yes  waiting for acknowledgments of abort in attempt 2 (has weight 0, needs 4, lacks sites 1,3-5)
        site 4  aborted    timed out before the voting finished
        site 5  aborted    timed out before the voting finished

      Result: sites 2,4-5 aborted; sites 1,3 undecided.
      """,
  )
}

test "a missing vote isn't the reason for an abort without --prefer-commit" {
  expect_run(
    "yes,yes,yes 1,2:1 none 1,2:4 all:3",
    """
      Votes: yes, yes, yes. Site 1 coordinates, and a majority is 2 of 3.

      {site_3_misses_the_vote}

      {site_1_stands}

      Phase 4: sites 1-3 together
        round 1  sites 1-3 backed site 1 for attempt 2, reporting no tentative state
                 sites 1-3 answered the roll call
        round 2  messages arrived, and no site had to act
      > round 3  site 1 proposed abort in attempt 2: a majority elected it, and reported no attempt
                 site 2 timed out and called the roll
                 site 3 aborted: timed out before the voting finished

        site 1  voted yes  waiting for acknowledgments of abort in attempt 2 (has 0, needs 2)
        site 2  voted yes  waiting for a majority to answer its roll call (has 0, needs 2)
        site 3  aborted    timed out before the voting finished

      Result: site 3 aborted; sites 1-2 undecided.
      """,
  )
}

test "a missing vote isn't the reason for an abort if another site's report is lost" {
  expect_run(
    "--prefer-commit yes,yes,yes 1,2:1 none 1,2:4 all:1 1,3/2:2",
    """
      Votes: yes, yes, yes. Site 1 coordinates, and a majority is 2 of 3.

      {site_3_misses_the_vote}

      {site_1_stands}

      {every_site_backs_it}

      Phase 5: sites 1,3 together; site 2 alone
        round 1  the network lost 3 messages
      > round 2  site 1 proposed abort in attempt 2: a majority elected it, and reported no attempt
                 site 2 timed out and called the roll
                 site 3 aborted: timed out before the voting finished

        site 1  voted yes  waiting for acknowledgments of abort in attempt 2 (has 0, needs 2)
        site 2  voted yes  waiting for a majority to answer its roll call (has 0, needs 2)
        site 3  aborted    timed out before the voting finished

      Result: site 3 aborted; sites 1-2 undecided.
      """,
  )
}

test "a missing vote isn't the reason for an abort if the report of it is lost" {
  expect_run(
    "--prefer-commit yes,yes,yes 1,2:1 none 1,2:4 all:1 1,2/3:2",
    """
      Votes: yes, yes, yes. Site 1 coordinates, and a majority is 2 of 3.

      {site_3_misses_the_vote}

      {site_1_stands}

      {every_site_backs_it}

      Phase 5: sites 1-2 together; site 3 alone
        round 1  the network lost 2 messages
      > round 2  site 1 proposed abort in attempt 2: a majority elected it, and reported no attempt
                 site 2 timed out and called the roll
                 site 3 aborted: timed out before the voting finished

        site 1  voted yes  waiting for acknowledgments of abort in attempt 2 (has 0, needs 2)
        site 2  voted yes  waiting for a majority to answer its roll call (has 0, needs 2)
        site 3  aborted    timed out before the voting finished

      Result: site 3 aborted; sites 1-2 undecided.
      """,
  )
}

test "a missing vote isn't the reason for an abort if a backer reports a tentative state" {
  expect_run(
    "--prefer-commit yes,yes,yes 1,2:1 none 1,2:8 none 1,2:4 all:3",
    """
      Votes: yes, yes, yes. Site 1 coordinates, and a majority is 2 of 3.

      {site_3_misses_the_vote}

      Phase 3: sites 1-2 together; site 3 down
        round 1  sites 1-2 timed out and called the roll
        round 2  sites 1-2 answered the roll call
                 the network lost 2 messages
        round 3  messages arrived, and no site had to act
        round 4  site 1 stood for election in attempt 2
                 site 2 timed out and called the roll
        round 5  sites 1-2 backed site 1 for attempt 2, reporting no tentative state
                 sites 1-2 answered the roll call
                 the network lost 2 messages
        round 6  messages arrived, and no site had to act
        round 7  site 1 proposed abort in attempt 2: a majority elected it, and reported no attempt
                 site 2 timed out and called the roll
        round 8  sites 1-2 entered tentative abort (attempt 2)
                 sites 1-2 answered the roll call
                 the network lost 2 messages

        site 1  tentative abort (attempt 2)  waiting for acknowledgments of abort in attempt 2 (has 0, needs 2)
        site 2  tentative abort (attempt 2)  waiting for site 1's decision in attempt 2
        site 3  not voted                    down

      Phase 4: sites 1-3 down
        round 1  the network lost 4 messages

        site 1  tentative abort (attempt 2)  down
        site 2  tentative abort (attempt 2)  down
        site 3  not voted                    down

      Phase 5: sites 1-2 together; site 3 down
        round 1  sites 1-2 timed out and called the roll
        round 2  sites 1-2 answered the roll call
                 the network lost 2 messages
        round 3  messages arrived, and no site had to act
        round 4  site 1 stood for election in attempt 3
                 site 2 timed out and called the roll

        site 1  tentative abort (attempt 2)  waiting to be elected for attempt 3 (has 0, needs 2)
        site 2  tentative abort (attempt 2)  waiting for a majority to answer its roll call (has 0, needs 2)
        site 3  not voted                    down

      Phase 6: sites 1-3 together
        round 1  sites 1-2 backed site 1 for attempt 3, reporting tentative abort (attempt 2)
                 site 3 backed site 1 for attempt 3, reporting no tentative state
                 sites 1-3 answered the roll call
        round 2  messages arrived, and no site had to act
      > round 3  site 1 proposed abort in attempt 3: a majority elected it, and the latest report was tentative abort (attempt 2)
                 site 2 timed out and called the roll
                 site 3 aborted: timed out before the voting finished

        site 1  tentative abort (attempt 2)  waiting for acknowledgments of abort in attempt 3 (has 0, needs 2)
        site 2  tentative abort (attempt 2)  waiting for a majority to answer its roll call (has 0, needs 2)
        site 3  aborted                      timed out before the voting finished

      Result: site 3 aborted; sites 1-2 undecided.
      """,
  )
}

// Site 3 misses the request to vote, and is back in time to back site 1. As site 1 proposes, site 3
// is connected, cut off or down, and it aborts when it times out.
test "--prefer-commit changes only the reason for aborting if a backer hadn't voted" {
  arguments = "yes,yes,{each("yes", "no")} 1,2:1 none 1,2:4 all:2 {each("all", "1,2/3", "1,2 3")}"
  with_tool(() => {
    outcome = run_command("--prefer-commit {arguments}")
    expect outcome.stdout.contains("sites 1-3 backed site 1 for attempt 2, reporting no tentative")
    expect outcome.stdout.ends_with("Result: sites 1-3 aborted.\n")

    var expected = run_command(arguments)
    expected.stdout = expected.stdout.replace(
      "a majority elected it, and reported no attempt",
      "every site backed it, but site 3 hadn't voted",
    )
    expect outcome == expected
  })
}
