# Notes

## Open questions about the spec
- **Must every decision pass through a tentative state?** The spec says that sites pass through one
  before deciding. Here a commit always needs a majority in tentative commit, and a stand-in's abort
  a majority in tentative abort. But as in ordinary three-phase commit, three kinds of site decide
  directly: one that hasn't voted yes aborts, a coordinator that times out waiting for votes aborts,
  and a site that's told the outcome adopts it. In `yes,yes,yes all:2 1,2 all`, site 3 goes straight
  from its vote to committed. A strict reading would have it show a tentative state first.
- **Is the coordinator one of the sites?** Here it's site 1. It votes, and it counts toward a
  majority.
- **What if nobody reports an attempt?** The stand-in proposes abort, even if every site that it
  heard from voted yes, since a site that it can't reach may have voted no. It does so even when
  it reaches them all, as in `yes,yes,yes all:2 none all`, since reports don't carry votes. If they
  did, it could commit there.
- **How many sites must it handle?** There's no limit, but every site calls the roll of every other,
  so memory grows with the square of their number, to about 1 GB for 5,000.

## Rules that must always hold
1. No two sites ever reach opposite final decisions.
2. One no vote rules out a commit.
3. A site never takes back a final decision.
4. A stand-in acts only once a majority has elected it, and follows the highest-numbered attempt
   that it hears about.
5. Nothing commits until a majority has been in tentative commit in the same attempt.
6. A majority that stays connected, with messages arriving, reaches a decision, however often
   recovery was interrupted before, and whatever the other sites do meanwhile.
7. Every phase ends, even with no `:N`.
8. A message arrives only if its sender and recipient are up and in the same group in the round after
   it was sent. Otherwise it's lost for good.
9. A site that's down does nothing. It keeps its state and its attempt numbers, and forgets what it
   was counting, including its streak.
10. The rounds, the states and the `Result:` line that are printed are what the sites really did.

## Other rules that a user would notice
- A majority is more than half of all the sites, including those that are down.
- A site's message to itself takes a round too, so a leader stamps its own proposal with the others.
- Timers are shared: no site times out while any message is in flight, even in another group.
- A candidate listens for reports until it times out, even if it already has a majority.
- Following another site's attempt neither adds to a site's streak nor ends it.
- A phase with `:N` ends sooner if every running site has decided or can't find a majority.
- Sites that do the same thing in a round share a line, which names each of them once. Those that
  answer with the outcome come last, after any decisions.
