// Whole runs in which a site backs a candidate before it has voted, as the owner wrote them out.
import server/scenarios { CommandResult, run_command }
import ./main { with_tool }

test "an abort that's due to a missing vote names the site that hadn't voted" with scenarios {
  arguments = "--prefer-commit yes,yes,yes 1,2:1 none 1,2:4 all"
  expected = """
    Votes: yes, yes, yes. Site 1 coordinates, and a majority is 2 of 3.

    Phase 1: sites 1-2 together; site 3 down
      round 1  sites 1-2 voted yes
               the network lost 1 message

      site 1  voted yes  waiting for votes from sites 1-3
      site 2  voted yes  waiting for site 1's proposal in attempt 1
      site 3  not voted  down

    Phase 2: sites 1-3 down
      round 1  the network lost 2 messages

      site 1  voted yes  down
      site 2  voted yes  down
      site 3  not voted  down

    Phase 3: sites 1-2 together; site 3 down
      round 1  sites 1-2 timed out and called the roll
      round 2  sites 1-2 answered the roll call
               the network lost 2 messages
      round 3  messages arrived, and no site had to act
      round 4  site 1 stood for election in attempt 2
               site 2 timed out and called the roll

      site 1  voted yes  waiting to be elected for attempt 2 (has 0, needs 2)
      site 2  voted yes  waiting for a majority to answer its roll call (has 0, needs 2)
      site 3  not voted  down

    Phase 4: sites 1-3 together
      round 1  sites 1-3 backed site 1 for attempt 2, reporting no tentative state
               sites 1-3 answered the roll call
      round 2  messages arrived, and no site had to act
      round 3  site 1 proposed abort in attempt 2: every site backed it, but site 3 hadn't voted
               site 2 timed out and called the roll
               site 3 aborted: timed out before the voting finished
      round 4  sites 1-2 entered tentative abort (attempt 2)
               sites 1-2 answered the roll call
               sites 1-2 aborted: told by site 3
               site 3 answered with the outcome
      round 5  messages arrived, and no site had to act

      site 1  aborted  told by site 3
      site 2  aborted  told by site 3
      site 3  aborted  timed out before the voting finished

    Result: sites 1-3 aborted.

    """
  with_tool(() => {
    expect run_command(arguments) == CommandResult { stdout: expected }
  })
}

test "it names a site that has gone down since it reported, and would have voted no"
    with scenarios {
  arguments = "--prefer-commit yes,yes,no 1,2:1 none 1,2:4 all:2 1,2"
  expected = """
    Votes: yes, yes, no. Site 1 coordinates, and a majority is 2 of 3.

    Phase 1: sites 1-2 together; site 3 down
      round 1  sites 1-2 voted yes
               the network lost 1 message

      site 1  voted yes  waiting for votes from sites 1-3
      site 2  voted yes  waiting for site 1's proposal in attempt 1
      site 3  not voted  down

    Phase 2: sites 1-3 down
      round 1  the network lost 2 messages

      site 1  voted yes  down
      site 2  voted yes  down
      site 3  not voted  down

    Phase 3: sites 1-2 together; site 3 down
      round 1  sites 1-2 timed out and called the roll
      round 2  sites 1-2 answered the roll call
               the network lost 2 messages
      round 3  messages arrived, and no site had to act
      round 4  site 1 stood for election in attempt 2
               site 2 timed out and called the roll

      site 1  voted yes  waiting to be elected for attempt 2 (has 0, needs 2)
      site 2  voted yes  waiting for a majority to answer its roll call (has 0, needs 2)
      site 3  not voted  down

    Phase 4: sites 1-3 together
      round 1  sites 1-3 backed site 1 for attempt 2, reporting no tentative state
               sites 1-3 answered the roll call
      round 2  messages arrived, and no site had to act

      site 1  voted yes  elected for attempt 2, and waiting for any more reports
      site 2  voted yes  waiting for site 1's proposal in attempt 2
      site 3  not voted  waiting for site 1's proposal in attempt 2

    Phase 5: sites 1-2 together; site 3 down
      round 1  site 1 proposed abort in attempt 2: every site backed it, but site 3 hadn't voted
               site 2 timed out and called the roll
      round 2  sites 1-2 entered tentative abort (attempt 2)
               sites 1-2 answered the roll call
               the network lost 2 messages
      round 3  site 1 aborted: a majority acknowledged attempt 2
      round 4  site 2 aborted: told by site 1
               the network lost 1 message

      site 1  aborted    a majority acknowledged attempt 2
      site 2  aborted    told by site 1
      site 3  not voted  down

    Result: sites 1-2 aborted; site 3 undecided.

    """
  with_tool(() => {
    expect run_command(arguments) == CommandResult { stdout: expected }
  })
}

test "it names every site that hadn't voted, even an observer" with scenarios {
  arguments = "--prefer-commit --weights 2,0,3,1,1 yes,yes,yes,yes,yes 1,3:1 none 1,3:4 all:3"
  expected = """
    Votes: yes, yes, yes, yes, yes. Weights: 2, 0, 3, 1, 1. Site 1 coordinates, and a majority is weight 4 of 7.

    Phase 1: sites 1,3 together; sites 2,4-5 down
      round 1  sites 1,3 voted yes
               the network lost 3 messages

      site 1  voted yes  waiting for votes from sites 1-5
      site 2  not voted  down
      site 3  voted yes  waiting for site 1's proposal in attempt 1
      site 4  not voted  down
      site 5  not voted  down

    Phase 2: sites 1-5 down
      round 1  the network lost 2 messages

      site 1  voted yes  down
      site 2  not voted  down
      site 3  voted yes  down
      site 4  not voted  down
      site 5  not voted  down

    Phase 3: sites 1,3 together; sites 2,4-5 down
      round 1  sites 1,3 timed out and called the roll
      round 2  sites 1,3 answered the roll call
               the network lost 6 messages
      round 3  messages arrived, and no site had to act
      round 4  site 1 timed out and called the roll
               site 3 stood for election in attempt 2

      site 1  voted yes  waiting for a majority to answer its roll call (has weight 0, needs 4, lacks sites 1,3-5)
      site 2  not voted  down
      site 3  voted yes  waiting to be elected for attempt 2 (has weight 0, needs 4, lacks sites 1,3-5)
      site 4  not voted  down
      site 5  not voted  down

    Phase 4: sites 1-5 together
      round 1  sites 1-5 answered the roll call
               sites 1-5 backed site 3 for attempt 2, reporting no tentative state
      round 2  messages arrived, and no site had to act
      round 3  site 1 timed out and called the roll
               sites 2,4-5 aborted: timed out before the voting finished
               site 3 proposed abort in attempt 2: every site backed it, but sites 2,4-5 hadn't voted

      site 1  voted yes  waiting for a majority to answer its roll call (has weight 0, needs 4, lacks sites 1,3-5)
      site 2  aborted    timed out before the voting finished
      site 3  voted yes  waiting for acknowledgments of abort in attempt 2 (has weight 0, needs 4, lacks sites 1,3-5)
      site 4  aborted    timed out before the voting finished
      site 5  aborted    timed out before the voting finished

    Result: sites 2,4-5 aborted; sites 1,3 undecided.

    """
  with_tool(() => {
    expect run_command(arguments) == CommandResult { stdout: expected }
  })
}

test "without the option, a missing vote isn't the reason" with scenarios {
  arguments = "yes,yes,yes 1,2:1 none 1,2:4 all:3"
  expected = """
    Votes: yes, yes, yes. Site 1 coordinates, and a majority is 2 of 3.

    Phase 1: sites 1-2 together; site 3 down
      round 1  sites 1-2 voted yes
               the network lost 1 message

      site 1  voted yes  waiting for votes from sites 1-3
      site 2  voted yes  waiting for site 1's proposal in attempt 1
      site 3  not voted  down

    Phase 2: sites 1-3 down
      round 1  the network lost 2 messages

      site 1  voted yes  down
      site 2  voted yes  down
      site 3  not voted  down

    Phase 3: sites 1-2 together; site 3 down
      round 1  sites 1-2 timed out and called the roll
      round 2  sites 1-2 answered the roll call
               the network lost 2 messages
      round 3  messages arrived, and no site had to act
      round 4  site 1 stood for election in attempt 2
               site 2 timed out and called the roll

      site 1  voted yes  waiting to be elected for attempt 2 (has 0, needs 2)
      site 2  voted yes  waiting for a majority to answer its roll call (has 0, needs 2)
      site 3  not voted  down

    Phase 4: sites 1-3 together
      round 1  sites 1-3 backed site 1 for attempt 2, reporting no tentative state
               sites 1-3 answered the roll call
      round 2  messages arrived, and no site had to act
      round 3  site 1 proposed abort in attempt 2: a majority elected it, and reported no attempt
               site 2 timed out and called the roll
               site 3 aborted: timed out before the voting finished

      site 1  voted yes  waiting for acknowledgments of abort in attempt 2 (has 0, needs 2)
      site 2  voted yes  waiting for a majority to answer its roll call (has 0, needs 2)
      site 3  aborted    timed out before the voting finished

    Result: site 3 aborted; sites 1-2 undecided.

    """
  with_tool(() => {
    expect run_command(arguments) == CommandResult { stdout: expected }
  })
}

test "nor is it if another site's report is lost" with scenarios {
  arguments = "--prefer-commit yes,yes,yes 1,2:1 none 1,2:4 all:1 1,3/2:2"
  expected = """
    Votes: yes, yes, yes. Site 1 coordinates, and a majority is 2 of 3.

    Phase 1: sites 1-2 together; site 3 down
      round 1  sites 1-2 voted yes
               the network lost 1 message

      site 1  voted yes  waiting for votes from sites 1-3
      site 2  voted yes  waiting for site 1's proposal in attempt 1
      site 3  not voted  down

    Phase 2: sites 1-3 down
      round 1  the network lost 2 messages

      site 1  voted yes  down
      site 2  voted yes  down
      site 3  not voted  down

    Phase 3: sites 1-2 together; site 3 down
      round 1  sites 1-2 timed out and called the roll
      round 2  sites 1-2 answered the roll call
               the network lost 2 messages
      round 3  messages arrived, and no site had to act
      round 4  site 1 stood for election in attempt 2
               site 2 timed out and called the roll

      site 1  voted yes  waiting to be elected for attempt 2 (has 0, needs 2)
      site 2  voted yes  waiting for a majority to answer its roll call (has 0, needs 2)
      site 3  not voted  down

    Phase 4: sites 1-3 together
      round 1  sites 1-3 backed site 1 for attempt 2, reporting no tentative state
               sites 1-3 answered the roll call

      site 1  voted yes  waiting to be elected for attempt 2 (has 0, needs 2)
      site 2  voted yes  waiting for site 1's proposal in attempt 2
      site 3  not voted  waiting for site 1's proposal in attempt 2

    Phase 5: sites 1,3 together; site 2 alone
      round 1  the network lost 3 messages
      round 2  site 1 proposed abort in attempt 2: a majority elected it, and reported no attempt
               site 2 timed out and called the roll
               site 3 aborted: timed out before the voting finished

      site 1  voted yes  waiting for acknowledgments of abort in attempt 2 (has 0, needs 2)
      site 2  voted yes  waiting for a majority to answer its roll call (has 0, needs 2)
      site 3  aborted    timed out before the voting finished

    Result: site 3 aborted; sites 1-2 undecided.

    """
  with_tool(() => {
    expect run_command(arguments) == CommandResult { stdout: expected }
  })
}

test "nor is it if the report of the missing vote is lost" with scenarios {
  arguments = "--prefer-commit yes,yes,yes 1,2:1 none 1,2:4 all:1 1,2/3:2"
  expected = """
    Votes: yes, yes, yes. Site 1 coordinates, and a majority is 2 of 3.

    Phase 1: sites 1-2 together; site 3 down
      round 1  sites 1-2 voted yes
               the network lost 1 message

      site 1  voted yes  waiting for votes from sites 1-3
      site 2  voted yes  waiting for site 1's proposal in attempt 1
      site 3  not voted  down

    Phase 2: sites 1-3 down
      round 1  the network lost 2 messages

      site 1  voted yes  down
      site 2  voted yes  down
      site 3  not voted  down

    Phase 3: sites 1-2 together; site 3 down
      round 1  sites 1-2 timed out and called the roll
      round 2  sites 1-2 answered the roll call
               the network lost 2 messages
      round 3  messages arrived, and no site had to act
      round 4  site 1 stood for election in attempt 2
               site 2 timed out and called the roll

      site 1  voted yes  waiting to be elected for attempt 2 (has 0, needs 2)
      site 2  voted yes  waiting for a majority to answer its roll call (has 0, needs 2)
      site 3  not voted  down

    Phase 4: sites 1-3 together
      round 1  sites 1-3 backed site 1 for attempt 2, reporting no tentative state
               sites 1-3 answered the roll call

      site 1  voted yes  waiting to be elected for attempt 2 (has 0, needs 2)
      site 2  voted yes  waiting for site 1's proposal in attempt 2
      site 3  not voted  waiting for site 1's proposal in attempt 2

    Phase 5: sites 1-2 together; site 3 alone
      round 1  the network lost 2 messages
      round 2  site 1 proposed abort in attempt 2: a majority elected it, and reported no attempt
               site 2 timed out and called the roll
               site 3 aborted: timed out before the voting finished

      site 1  voted yes  waiting for acknowledgments of abort in attempt 2 (has 0, needs 2)
      site 2  voted yes  waiting for a majority to answer its roll call (has 0, needs 2)
      site 3  aborted    timed out before the voting finished

    Result: site 3 aborted; sites 1-2 undecided.

    """
  with_tool(() => {
    expect run_command(arguments) == CommandResult { stdout: expected }
  })
}

test "nor is it if a backer reports a tentative state" with scenarios {
  arguments = "--prefer-commit yes,yes,yes 1,2:1 none 1,2:8 none 1,2:4 all:3"
  expected = """
    Votes: yes, yes, yes. Site 1 coordinates, and a majority is 2 of 3.

    Phase 1: sites 1-2 together; site 3 down
      round 1  sites 1-2 voted yes
               the network lost 1 message

      site 1  voted yes  waiting for votes from sites 1-3
      site 2  voted yes  waiting for site 1's proposal in attempt 1
      site 3  not voted  down

    Phase 2: sites 1-3 down
      round 1  the network lost 2 messages

      site 1  voted yes  down
      site 2  voted yes  down
      site 3  not voted  down

    Phase 3: sites 1-2 together; site 3 down
      round 1  sites 1-2 timed out and called the roll
      round 2  sites 1-2 answered the roll call
               the network lost 2 messages
      round 3  messages arrived, and no site had to act
      round 4  site 1 stood for election in attempt 2
               site 2 timed out and called the roll
      round 5  sites 1-2 backed site 1 for attempt 2, reporting no tentative state
               sites 1-2 answered the roll call
               the network lost 2 messages
      round 6  messages arrived, and no site had to act
      round 7  site 1 proposed abort in attempt 2: a majority elected it, and reported no attempt
               site 2 timed out and called the roll
      round 8  sites 1-2 entered tentative abort (attempt 2)
               sites 1-2 answered the roll call
               the network lost 2 messages

      site 1  tentative abort (attempt 2)  waiting for acknowledgments of abort in attempt 2 (has 0, needs 2)
      site 2  tentative abort (attempt 2)  waiting for site 1's decision in attempt 2
      site 3  not voted                    down

    Phase 4: sites 1-3 down
      round 1  the network lost 4 messages

      site 1  tentative abort (attempt 2)  down
      site 2  tentative abort (attempt 2)  down
      site 3  not voted                    down

    Phase 5: sites 1-2 together; site 3 down
      round 1  sites 1-2 timed out and called the roll
      round 2  sites 1-2 answered the roll call
               the network lost 2 messages
      round 3  messages arrived, and no site had to act
      round 4  site 1 stood for election in attempt 3
               site 2 timed out and called the roll

      site 1  tentative abort (attempt 2)  waiting to be elected for attempt 3 (has 0, needs 2)
      site 2  tentative abort (attempt 2)  waiting for a majority to answer its roll call (has 0, needs 2)
      site 3  not voted                    down

    Phase 6: sites 1-3 together
      round 1  sites 1-2 backed site 1 for attempt 3, reporting tentative abort (attempt 2)
               site 3 backed site 1 for attempt 3, reporting no tentative state
               sites 1-3 answered the roll call
      round 2  messages arrived, and no site had to act
      round 3  site 1 proposed abort in attempt 3: a majority elected it, and the latest report was tentative abort (attempt 2)
               site 2 timed out and called the roll
               site 3 aborted: timed out before the voting finished

      site 1  tentative abort (attempt 2)  waiting for acknowledgments of abort in attempt 3 (has 0, needs 2)
      site 2  tentative abort (attempt 2)  waiting for a majority to answer its roll call (has 0, needs 2)
      site 3  aborted                      timed out before the voting finished

    Result: site 3 aborted; sites 1-2 undecided.

    """
  with_tool(() => {
    expect run_command(arguments) == CommandResult { stdout: expected }
  })
}
