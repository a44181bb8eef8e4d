# Finishing Without the Coordinator

Several database sites have to agree to commit a transaction or to abort it, and one of them
coordinates that. This program shows when the others can finish if the coordinator vanishes or the
network splits. It simulates a quorum-based three-phase commit. You give it each site's vote and a
sequence of failures, and it prints what the sites do, and why any of them has to wait.

## A first run

Build the program with `stet build`, which writes tmp/main. In this run, three sites vote yes. They're
all connected for three rounds (`all:3`), and then site 1 goes down and leaves sites 2 and 3 (`2,3`).

    $ tmp/main yes,yes,yes all:3 2,3
    Votes: yes, yes, yes. Site 1 coordinates, and a majority is 2 of 3.

    Phase 1: sites 1-3 together
      round 1  sites 1-3 voted yes
      round 2  site 1 proposed commit in attempt 1: every site voted yes
      round 3  sites 1-3 entered tentative commit (attempt 1)

      site 1  tentative commit (attempt 1)  waiting for acknowledgments of commit in attempt 1 (has 0, needs 2)
      site 2  tentative commit (attempt 1)  waiting for site 1's decision in attempt 1
      site 3  tentative commit (attempt 1)  waiting for site 1's decision in attempt 1

    Phase 2: sites 2-3 together; site 1 down
      round 1   the network lost 3 messages
      round 2   sites 2-3 timed out and called the roll
      round 3   sites 2-3 answered the roll call
                the network lost 2 messages
      round 4   messages arrived, and no site had to act
      round 5   site 2 stood for election in attempt 2
                site 3 timed out and called the roll
      round 6   sites 2-3 backed site 2 for attempt 2, reporting tentative commit (attempt 1)
                sites 2-3 answered the roll call
                the network lost 2 messages
      round 7   messages arrived, and no site had to act
      round 8   site 2 proposed commit in attempt 2: a majority elected it, and the latest report was tentative commit (attempt 1)
                site 3 timed out and called the roll
      round 9   sites 2-3 entered tentative commit (attempt 2)
                sites 2-3 answered the roll call
                the network lost 2 messages
      round 10  site 2 committed: a majority acknowledged attempt 2
      round 11  site 3 committed: told by site 2
                the network lost 1 message

      site 1  tentative commit (attempt 1)  down
      site 2  committed                     a majority acknowledged attempt 2
      site 3  committed                     told by site 2

    Result: sites 2-3 committed; site 1 undecided.

Each *phase* of the output is one state of the network. It lists what happened in each *round*, and
then each site's state, with why it decided or what it's waiting for.

- In phase 1, site 1 coordinates. It collects the votes and proposes commit, and that proposal is
  *attempt* 1. Each site enters *tentative commit*, which means that it has accepted the proposal, but
  hasn't decided. Site 1 needs two of the three to acknowledge that, and so far it has heard from none.
- In phase 2, site 1 is down, so the acknowledgments are lost. Sites 2 and 3 time out, and each *calls
  the roll*, which means that it asks who's there. Together they're a majority.
- In rounds 5 to 8, they elect site 2 as a *stand-in* for the coordinator, in attempt 2. Each *backs*
  it and reports its tentative state. A stand-in follows the latest attempt that it hears of, so site 2
  proposes commit again.
- In rounds 9 to 11, a majority acknowledges that, and both sites commit. Site 1 stays undecided until
  it's back and is told the outcome. To see that, add the phase `all` to the command.

A reason for waiting is that site's own view, and no forecast. A site may be waiting for site 1 to
stand for election, say, when site 1 has just restarted and never will.

## Writing your own

    tmp/main [--quiet] [--prefer-commit] [--weights WEIGHTS] VOTES [PHASE...]

`VOTES` has a `yes` or a `no` for each site, as in `yes,yes,no`. Site 1 always coordinates.

| Phase | Meaning |
|-|-|
| `all` | Every site is connected. This is the default. |
| `1,4/2-3` | Sites 1 and 4 are cut off from sites 2 and 3. Any site that isn't named is down. |
| `none` | Every site is down. |
| `2,3:5` | The phase is cut short after 5 rounds. Otherwise it lasts until nothing more can happen. |

In a round, each message in flight arrives or is lost. If there are none in any group, the sites time
out. To interrupt a recovery at some point, run it once, and read that point's round from the output.
`--quiet` leaves the rounds out. Here are some more runs to try:

    tmp/main yes,yes,yes all:2 2,3                # No survivor heard the proposal, so both abort.
    tmp/main yes,yes,yes all:2 1,3/2:1 2,3        # One survivor heard it, so both commit.
    tmp/main yes,yes,yes,yes all:3 1,2/3,4 all    # Two halves wait until they meet again.
    tmp/main yes,no,yes 1,3/2 all                 # A vote never arrives, so they abort.
    tmp/main yes,yes,yes all:2 1/2,3:9 1/2/3 1,2  # A later tentative abort beats a tentative commit.

The program exits with 0 whatever the sites decide, with 1 if its output can't be written, and with 2
for a mistake in the arguments. Time and memory grow with the square of the number of sites. A recovery
among 1,000 takes under a second and about 50 MB, and one among 5,000 takes about 1 GB.

## The protocol

1. The coordinator collects votes. If all are yes, it proposes commit, as attempt 1. A site aborts at
   once if it votes no, or times out before it has voted. So does a coordinator that times out while
   it's waiting for votes.
2. A site that gets a proposal enters tentative commit or tentative abort, stamps that state with the
   attempt, and acknowledges it. Once a majority has, the proposer decides and tells everyone. A site
   that's told the outcome adopts it, whatever its own state.
3. Any other undecided site that times out calls the roll, and a site that has decided answers with
   the outcome. If a majority answers, and none of them is already standing or proposing, the one with
   the longest *streak* stands for election in a new, higher attempt. On a tie, the lowest-numbered
   does. A site's streak is how many times in a row a majority has answered it since it last crashed,
   so a site that comes and goes falls behind those that stay connected.
4. Each site backs one candidate for an attempt, reports its stamp or else whether it has voted, and
   from then on ignores earlier attempts. A candidate with a majority is the stand-in. It proposes the
   direction of the latest stamp reported, or abort if there's none, and step 2 follows.

Two options change these rules.

### Weights and observers

`--weights 2,1,1,0` gives each site a whole number from 0 to 1000000, in the order of the votes. At
least one has to be above 0, and without the option each is 1. A *majority* is any set of sites that
holds more than half of the total weight, counting sites that are down, so one site may be a majority
alone. Voting isn't weighted: a commit still needs a yes from every site. If streaks tie, the heaviest
site stands, and the number only breaks a tie of weights.

A site of weight 0 is an *observer*. It never stands for election, and no site waits for it to. In all
else it acts as any site does, and site 1 coordinates even if it's one.

With the option, a waiting site gives the weight of the answers that it has counted, the least weight
that's a majority, and every site whose answer it lacks, observers aside. Here one of two data centres
is weighted to carry on:

    $ tmp/main --quiet --weights 2,1,1,1 yes,yes,yes,yes all:3 1,2/3,4 | tail -7
    Phase 2: sites 1-2 together; sites 3-4 together
      site 1  committed                     a majority acknowledged attempt 1
      site 2  committed                     told by site 1
      site 3  tentative commit (attempt 1)  waiting for a majority to answer its roll call (has weight 2, needs 3, lacks sites 1-2)
      site 4  tentative commit (attempt 1)  waiting for a majority to answer its roll call (has weight 2, needs 3, lacks sites 1-2)

    Result: sites 1-2 committed; sites 3-4 undecided.

### Preferring commit

A stand-in that hears of no attempt normally proposes abort, so a short outage during the voting throws
away a good transaction. With `--prefer-commit` it proposes commit instead, if all of these are so:

- Every site has backed it for this attempt, and all of their reports have reached it. That includes
  its own, the coordinator's and any observer's. Weights make no difference here.
- None of them reported a tentative state. If one did, it follows the latest attempt as usual.
- Each of them had voted yes. A site that missed the request to vote can still back a candidate, but
  its vote may be no, and it aborts if it times out, so a commit wouldn't be safe.

It waits no longer for a missing report. From there it's an ordinary proposal: a majority has to
acknowledge it, and a later stand-in treats it like any other attempt. Here the power fails before the
votes are counted, and without the option all three would abort:

    $ tmp/main --prefer-commit yes,yes,yes all:1 none all | grep -E 'proposed|Result'
      round 7   site 1 proposed commit in attempt 2: every site backed it, and reported no attempt
    Result: sites 1-3 committed.

If only the third condition fails, the stand-in proposes abort, and names every site that reported that
it hadn't voted, which the line for backing doesn't show. It doesn't ask for their votes.

    $ tmp/main --prefer-commit yes,yes,yes 1,2:1 none 1,2:4 all | grep -E 'proposed|Result'
      round 3  site 1 proposed abort in attempt 2: every site backed it, but site 3 hadn't voted
    Result: sites 1-3 aborted.

If a report is missing and the others show no attempt, the reason is "a majority elected it, and
reported no attempt", as it is without the option. The option doesn't help if the coordinator stays up
and misses a vote, since the coordinator then aborts.

## Finding your way in the code

| Where | What's there |
|-|-|
| src/site.stet | These are the rules that each site follows. |
| src/cluster.stet | This holds all the sites and their messages, and claims that they agree. |
| src/network.stet | This runs a phase (phases.stet), and records its rounds (rounds.stet). |
| src/scenario.stet, src/report.stet | These read the arguments, and word the output. |
| src/safety/, src/progress/ | These prove that the sites agree, and that a majority decides. |
| src/runs/ | These tests give whole runs with their exact output, in a file for each subject. |
| src/searches/, src/support/ | These are the random and exhaustive tests, and their helpers. |

## What's proved and what's tested

`stet prove --thorough` checks the proofs, and `stet test --thorough --scripts` runs the tests. The
proofs cover any number of sites and any weights, with or without `--prefer-commit`.

**Proved of the sites,** whatever crashes or times out, and however messages are lost, late or repeated:
- No two sites reach opposite decisions, and no site takes one back.
- No site commits until every site has voted yes, and a majority has been in tentative commit in the
  same attempt.
- A proposal to commit or to abort is carried only once a majority has acknowledged it.
- A stand-in proposes only with a majority's backing. Its direction and its reason follow from the
  reports that reached it while it stood, as described above.
- An observer never stands for election, and no roll call picks one.

**Proved of the simulated network,** in which timers are slower than messages:
- Every phase ends within 37 rounds, and within any `:N`. It can't panic unless a counter overflows,
  though it can run out of memory.
- Unless a phase uses up its `:N`, every site in a group that's a majority has decided by its end.
- A message arrives only within a group, and one that's lost stays lost.
- A site that's down does nothing, and keeps its state and its attempt numbers.
- The record of a phase shows each site entering its new state, and no decision that wasn't made.

**Only tested,** on examples, on random runs of up to seven sites, and by searches of small clusters:
- The arguments are read correctly, and all that's printed is what the sites did.
- Every message that can arrive does so once, and the lost ones are counted correctly.
- The sites commit if all vote yes and nothing fails, or if `--prefer-commit` saves them from an
  outage. The proofs say that a majority decides, but not that it ever commits.
- A majority that stays connected over several phases decides, while other sites come and go.
- A majority also decides when its sites time out one at a time.
- A site that's left waiting at the end of a phase with no `:N` is really stuck.
