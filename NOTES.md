# Notes

## Open questions about the spec
None.

## Rules that must always hold
A majority is any set of sites that holds more than half of the total weight, counting the weight of
sites that are down. These rules hold whatever the weights and the options.

1. No two sites ever reach opposite final decisions, and no site takes one back.
2. One no vote, even an observer's, rules out a commit.
3. A stand-in acts only once a majority has elected it, and follows the highest-numbered attempt
   that it hears about, even from an observer, and even if every site backed it.
4. Nothing commits until a majority has been in tentative commit in the same attempt. Half of the
   weight or less never carries a proposal, in either direction.
5. A majority that stays connected, with messages arriving, reaches a decision, however few its sites
   are, however often recovery was interrupted before, and whatever the other sites do meanwhile.
6. An observer, which is a site of weight 0, never stands for election, and no site waits for it to.
7. Every phase ends, even with no `:N`.
8. A message arrives only if its sender and recipient are up and in the same group in the round after
   it was sent. Otherwise it's lost for good.
9. A site that's down does nothing. It keeps its state and its attempt numbers, and forgets what it
   was counting, including its streak.
10. The rounds, the states and the `Result:` line that are printed are what the sites really did.
11. The reason printed for a proposal is the one that settled its direction. If that's missing votes,
    it names exactly the sites that reported for its attempt that they hadn't voted, even if they're
    observers, or have gone down or aborted since.

## Other rules that a user would notice
These are the ones that neither SPEC.md nor README.md gives.

- A candidate listens for reports until it times out, even if it already has a majority.
- Following another site's attempt neither adds to a site's streak nor ends it.
- A site's message to itself takes a round too, so a leader stamps its own proposal with the others,
  and the sites that a count `lacks` may include the one that's counting.
- A phase with `:N` ends sooner if every running site has decided or can't find a majority.
- Sites that do the same thing in a round share a line, which names each of them once. Those that
  answer with the outcome come last, after any decisions.
- `--weights` changes the wording even if every weight is 1.
- A weight is written in digits alone, with no sign.
- Mistakes in the votes are reported first, then those in the weights, then those in the phases.
- There's no limit on the number of sites, and 1,000 is as many as are needed.
