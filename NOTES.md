# Notes

## Open questions about the spec
None.

## Rules that must always hold
A majority is any set of sites that holds more than half of the total weight, counting the weight of
sites that are down. These rules hold whatever the weights, with or without `--prefer-commit`.

1. No two sites ever reach opposite final decisions.
2. One no vote, even an observer's, rules out a commit.
3. A site never takes back a final decision.
4. A stand-in acts only once a majority has elected it, and follows the highest-numbered attempt
   that it hears about, even from an observer, and even if every site backed it.
5. Nothing commits until a majority has been in tentative commit in the same attempt. Half of the
   weight or less never carries a proposal, in either direction.
6. A majority that stays connected, with messages arriving, reaches a decision, however few its sites
   are, however often recovery was interrupted before, and whatever the other sites do meanwhile.
7. Every phase ends, even with no `:N`.
8. A message arrives only if its sender and recipient are up and in the same group in the round after
   it was sent. Otherwise it's lost for good.
9. A site that's down does nothing. It keeps its state and its attempt numbers, and forgets what it
   was counting, including its streak.
10. The rounds, the states and the `Result:` line that are printed are what the sites really did.
11. An observer, which is a site of weight 0, never stands for election, and no site waits for it to.
12. The reason printed for a proposal is the one that settled its direction.
13. The sites that a proposal names as not having voted are exactly those that reported so for its
    attempt, even if they're observers, or have gone down or aborted since.

## Other rules that a user would notice
- Three kinds of site decide with no tentative state first: one that hasn't voted yes aborts, a
  coordinator that times out waiting for votes aborts, and a site that's told the outcome adopts it.
  That's so with `--prefer-commit` too.
- The coordinator is site 1, even if it's an observer. It votes, and its weight counts as any site's.
- Voting isn't weighted: the coordinator needs a yes from every site.
- A stand-in that hears of no attempt proposes abort. The one exception is with `--prefer-commit`: it
  proposes commit if it has every site's report for this attempt, its own and any observer's
  included, and each of those sites had voted yes. It waits no longer for a missing report, and
  doesn't ask for a missing vote.
- A report tells the candidate whether its sender has voted, but the line for backing doesn't show it.
- There's no limit on the number of sites, and 1,000 is as many as are needed.
- Observers aside, a site that's standing or proposing is left to finish. Otherwise the longest streak
  stands, then the heaviest site, then the lowest-numbered.
- `--weights` changes the wording even if every weight is 1. The sites that a count `lacks` are all
  those whose answers it hasn't counted, observers aside, and may include the waiting site itself.
- A weight is written in digits alone, with no sign. Mistakes in the votes are reported first, then
  those in the weights, then those in the phases.
- A site's message to itself takes a round too, so a leader stamps its own proposal with the others.
- Timers are shared: no site times out while any message is in flight, even in another group.
- A candidate listens for reports until it times out, even if it already has a majority.
- Following another site's attempt neither adds to a site's streak nor ends it.
- A phase with `:N` ends sooner if every running site has decided or can't find a majority.
- Sites that do the same thing in a round share a line, which names each of them once. Those that
  answer with the outcome come last, after any decisions.
