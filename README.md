# Finishing Without the Coordinator

Simulates a quorum-based three-phase commit, to show when the surviving sites can finish a
transaction whose coordinator has vanished. You give it votes and a sequence of partitions. It prints
what happens in each round, and after each partition, each site's state and what it's waiting for.

## Running it

    stet build    # writes tmp/main
    tmp/main [--quiet] [--prefer-commit] [--weights WEIGHTS] VOTES [PHASE...]

`VOTES` has a `yes` or a `no` for each site, as in `yes,yes,no`. Site 1 coordinates.

| Phase | Meaning |
|-|-|
| `all` | Every site is connected. This is the default. |
| `1,4/2-3` | Sites 1 and 4 are cut off from sites 2 and 3. Any site that isn't named is down. |
| `none` | Every site is down. |
| `2,3:5` | The phase is cut short after 5 rounds. Otherwise it lasts until nothing more can happen. |

In a round, each message in flight arrives or is lost. If there are none, the sites time out. To
interrupt a recovery at some point, run it once, and read that point's round from the output.
`--quiet` leaves the rounds out.

A reason for waiting is that site's own view, and no forecast. A site may be waiting for site 1 to
stand, say, when site 1 has just restarted and never will.

Here only the coordinator gets to tentative commit. The others start to abort, and are interrupted
too. When sites 1 and 2 meet, they follow the later attempt:

    $ tmp/main --quiet yes,yes,yes all:2 1/2,3:9 1/2/3 1,2
    Votes: yes, yes, yes. Site 1 coordinates, and a majority is 2 of 3.

    Phase 1: sites 1-3 together
      site 1  voted yes  waiting for acknowledgments of commit in attempt 1 (has 0, needs 2)
      site 2  voted yes  waiting for site 1's proposal in attempt 1
      site 3  voted yes  waiting for site 1's proposal in attempt 1

    Phase 2: site 1 alone; sites 2-3 together
      site 1  tentative commit (attempt 1)  waiting for a majority to answer its roll call (has 0, needs 2)
      site 2  voted yes                     waiting for acknowledgments of abort in attempt 2 (has 0, needs 2)
      site 3  voted yes                     waiting for a majority to answer its roll call (has 0, needs 2)

    Phase 3: site 1 alone; site 2 alone; site 3 alone
      site 1  tentative commit (attempt 1)  waiting for a majority to answer its roll call (has 1, needs 2)
      site 2  tentative abort (attempt 2)   waiting for a majority to answer its roll call (has 1, needs 2)
      site 3  voted yes                     waiting for a majority to answer its roll call (has 1, needs 2)

    Phase 4: sites 1-2 together; site 3 down
      site 1  aborted    a majority acknowledged attempt 3
      site 2  aborted    told by site 1
      site 3  voted yes  down

    Result: sites 1-2 aborted; site 3 undecided.

More to try:

    tmp/main yes,yes,yes all:2 1,3/2:1 2,3      # one survivor heard the proposal, so both commit
    tmp/main yes,yes,yes,yes all:3 1,2/3,4 all  # two halves wait until they meet again
    tmp/main yes,no,yes 1,3/2 all               # a vote never arrives, so they abort

### Weights and observers

`--weights 2,1,1,0` gives each site a whole number from 0 to 1000000, in the order of the votes. At
least one has to be above 0, and without the option each is 1. A *majority* is any set of sites that
holds more than half of the total weight, counting sites that are down, so one site may be a majority
alone. Voting isn't weighted: a commit still needs a yes from every site.

A site of weight 0 is an *observer*. It never stands for election, and no site waits for it to. In all
else it acts as any site does, and site 1 coordinates even if it's one.

With the option, a waiting site gives the weight of the answers that it has counted, the least weight
that's a majority, and every site whose answer it lacks, observers aside. Here one of two data centres
is weighted to carry on:

    $ tmp/main --quiet --weights 2,1,1,1 yes,yes,yes,yes all:3 1,2/3,4
    Votes: yes, yes, yes, yes. Weights: 2, 1, 1, 1. Site 1 coordinates, and a majority is weight 3 of 5.
    ...
    Phase 2: sites 1-2 together; sites 3-4 together
      site 1  committed                     a majority acknowledged attempt 1
      site 2  committed                     told by site 1
      site 3  tentative commit (attempt 1)  waiting for a majority to answer its roll call (has weight 2, needs 3, lacks sites 1-2)
      site 4  tentative commit (attempt 1)  waiting for a majority to answer its roll call (has weight 2, needs 3, lacks sites 1-2)

    Result: sites 1-2 committed; sites 3-4 undecided.

### Preferring commit

A stand-in that hears of no attempt normally proposes abort, so a short outage during the voting throws
away a good transaction. With `--prefer-commit` it proposes commit instead, if all of these are so:

- Every site has backed it for this attempt, and all of their reports have reached it. That includes
  its own, the coordinator's and any observer's. Weights make no difference here.
- None of them reported a tentative state. If one did, it follows the latest attempt as usual.
- Each of them had voted yes. A site that missed the request to vote can still back a candidate, but
  its vote may be no, and it aborts if it times out, so a commit wouldn't be safe.

It waits no longer for a missing report. From there it's an ordinary proposal: a majority has to
acknowledge it, and a later stand-in treats it like any other attempt. The option goes with `--weights`
and `--quiet`. Here the power fails before the votes are counted, and without the option all three abort:

    $ tmp/main --prefer-commit yes,yes,yes all:1 none all
    ...
      round 7   site 1 proposed commit in attempt 2: every site backed it, and reported no attempt
    ...
    Result: sites 1-3 committed.

If only the third condition fails, the stand-in proposes abort, and names every site that reported that
it hadn't voted. It doesn't ask for their votes.

    $ tmp/main --prefer-commit yes,yes,yes 1,2:1 none 1,2:4 all
    ...
      round 3  site 1 proposed abort in attempt 2: every site backed it, but site 3 hadn't voted
    ...
    Result: sites 1-3 aborted.

If a report is missing and the others show no attempt, the reason is "a majority elected it, and
reported no attempt", as it is without the option.

### Exit codes and size

It exits with 0 whatever the sites decide, with 1 if its output can't be written, and with 2 for a
mistake in the arguments. Time and memory grow with the square of the number of sites: a recovery
among 1,000 takes under a second and about 50 MB, with or without weights, and among 5,000 about 1 GB.

## The protocol

1. The coordinator collects votes. If all are yes, it proposes commit, as attempt 1.
2. A site that gets a proposal enters that tentative state, stamps it with the attempt, and
   acknowledges it. Once a majority has, the leader decides and tells everyone.
3. A site that times out calls the roll. A site that has decided answers with the outcome. If a
   majority answers, and none of them is already standing or proposing, the one with the longest
   *streak* stands for a new, higher attempt. On a tie, the heaviest does, and then the
   lowest-numbered. Observers are left out of this choice. A site's streak is how many times in a row
   a majority has answered it since it last crashed, so a site that comes and goes falls behind those
   that stay connected.
4. Each site backs one candidate for an attempt, reports its stamp or else whether it has voted, and
   from then on ignores earlier attempts. A candidate with a majority is the stand-in. It proposes the
   direction of the latest stamp reported, and step 2 follows. If there's none, it proposes abort,
   unless `--prefer-commit` applies.

These rules are in src/site.stet, and the simulated network is in src/network.stet.

## What's proved and what's tested

**Proved,** for any number of sites, any weights, with or without `--prefer-commit`, and for any
sequence of crashes, timeouts and lost, late, reordered or repeated messages. The claims are in
src/cluster.stet and src/site.stet, and the argument is in src/safety/. That a majority means more
than half of the weight is claimed in src/tally.stet.
- No two sites reach opposite decisions, and no site takes one back.
- No site commits until every site has voted yes. One no vote rules it out, even an observer's.
- No site commits until a majority has been in tentative commit in the same attempt.
- A proposal to commit or abort is carried only once a majority has acknowledged it. An abort for a no
  vote, or for a timeout during the voting, needs no majority.
- A stand-in proposes only with a majority's backing, and follows the highest-numbered attempt in the
  reports that reached it while it stood.
- If those reports show no attempt, it proposes abort, with one exception. With `--prefer-commit`, it
  proposes commit if every site has reported a yes vote.
- It puts an abort down to missing votes exactly when it prefers commit, has every site's report, none
  shows an attempt, and some site reported that it hadn't voted. It names just the sites that did.
  The other reasons for a proposal, and how any of them is printed, are only tested.
- An observer never stands for election, and no roll call nominates one.

**Proved of the simulated network,** where timers are shared and slower than messages, for any number
of sites, any weights, with or without `--prefer-commit`, and whatever phases came before. The claims
are in src/network.stet, and the argument for the first two is in src/progress/.
- Every phase ends within 37 rounds, or within N if it has `:N`. It can't panic, unless an attempt
  number or a streak passes 2^63, or a round loses over 2^56 messages. It can still run out of memory.
- Unless a phase uses up its `:N`, every site in a group that's a majority has decided by its end.
  This covers one phase. A majority that stays connected over several is only tested.
- A message arrives only if its sender and recipient are both up and in the same group in the round of
  its arrival. So one that's sent just before a partition heals can still get through.
- A lost message stays lost: after a round, only the messages sent in that round are in flight.
- A site that's down hears nothing and doesn't time out. It keeps its state and attempt numbers, and
  forgets only what it was counting, including its streak.
- If a phase leaves a site in a new state, the record of its rounds shows the site entering that state.
  The record shows no decision that wasn't made. The rest of it, and how it's printed, are only tested.

The proofs say that a majority decides, but not that it ever commits. That's only tested.

**Only tested,** with and without drawn weights and `--prefer-commit` wherever the runs are random:
- All that's printed. On random command lines of up to seven sites, the output is read back, and each
  heading, round, state, reason and the `Result:` line is compared with what the sites did in a plain
  version of the network. Another test checks that the printed rounds lead to the printed states.
  The reason for each stand-in's proposal is worked out from the reports that reached it, including on
  runs in which several sites miss the vote.
- The rest of the network: that every message that can arrive does, once, and the count of those that
  are lost. It's compared with that plain version on random runs.
- A transaction with no failures commits if every vote is yes. `--prefer-commit` saves one if every
  site votes yes, goes down before the votes are counted, and comes back. It doesn't help if the
  coordinator stays up and misses a vote, since the coordinator then aborts.
- A site that's left waiting at the end of a phase with no `:N` is really stuck. This is checked for
  all 15 partitions, from the states that three sites reach in three attempts (two attempts, for
  six choices of weights, and for two with `--prefer-commit`), and on random runs of up to seven
  sites. Where states differ only in their streaks, one of them is tried.
- A majority that stays connected decides even while other sites keep joining it, leaving and
  crashing. Every such sequence is tried for one other site, from random states, and for two other
  sites, from one state each of five equal sites and three weighted clusters. Random repeating
  sequences are tried on up to seven sites.
- A majority also decides when sites time out one at a time.
- Reading the arguments, including the weights, and passing `--prefer-commit` on to the sites.
