# Reviews

## 2027-01-07, at e7deac5: no bug found

**Tried,** on the built program unless it says otherwise:
- All 16 given cases print what they should.
- 20,000 random command lines, with up to 12 sites, 27 phases, weights, observers, `:0` and
  `--prefer-commit` (about 2,000 of them had a preferred commit). Each phase's states and number of
  rounds matched a separate model, written after reading the code. No run had opposite decisions, a
  commit after a no vote, or a site left waiting that could have decided in a phase with no `:N`.
- In that model alone: three sites that join, leave and crash in every order, round by round, beside
  four that stay connected. From one starting state, with equal weights and with `3,3,0,2,2,2,2`,
  they couldn't keep the four from starting to decide past round 39.
- About 40 odd command lines: empty parts, signs, huge numbers, bytes that aren't text, and repeated
  or misplaced options. Each ran sensibly, or was refused with exit code 2. A closed output gives 1.
- A recovery among 1,000 sites takes about 0.1 s and 44 MB, however they're split or weighted, and
  among 5,000 it takes 2.5 s and 1 GB. 60,000 phases of three sites take 0.2 s.

**For the owner to decide.** Each looks deliberate, and none leads to opposite decisions.
1. **`--prefer-commit` can abort when both of the ticket's conditions are met.** This is the open
   question in NOTES.md. In `--prefer-commit yes,yes,yes 1,2:1 none 1,2:4 all:2 1,2/3`, every site
   backs site 1, "reporting no tentative state", and it proposes abort. That's the safe choice: site 3
   missed the request to vote, and aborts in that same round. But the reason printed is "a majority
   elected it, and reported no attempt", which doesn't say why the option didn't apply. Should it?
2. **`--prefer-commit` doesn't save a transaction if the coordinator stays up.** In
   `--prefer-commit yes,yes,yes all:1 1,2:1 all`, site 3 is down for one round, its yes is lost, and
   everyone is then back. The coordinator times out and aborts, so no stand-in is elected. If the
   coordinator is the one that's down (`all:1 2,3:1 all`), all three commit. The ticket's rule is
   followed, but this is also "a short outage during the voting". Should the option cover it?
3. **A message can be sent during a partition and arrive after it.** In
   `yes,yes,yes all:3 none 1/2/3:1 all:2`, each site calls the roll while it's alone, and is answered in
   the next phase. Likewise `none:0` restarts every site, but loses no messages. That's rule 8 in
   NOTES.md, though someone who uses a short phase to drop a message may not expect it.

## 2027-01-07, at d6ecfd7: no bug found

The first review compared states and numbers of rounds. This one looked at the printed words, the
ticket's three rules, and more sites that come and go.

**Tried,** all on the built program. The first four use 10,000 random command lines, with up to 30
sites, weights and observers.
- Without `--prefer-commit`, each printed exactly what the program did before the ticket (bc2e07d).
  Fifty interrupted recoveries among 1,000 sites take about 7 s in both.
- The option changed 2,942 of the runs. The first line to differ was always a proposal of abort that
  became one of commit, by the same site in the same round.
- From the printed rounds alone, I worked out each stand-in's proposal (7,574 of them), and every
  `has`, `needs` and `lacks` after every round. All matched, including an abort that's followed though
  every site backed the stand-in. The only departure from the ticket is NOTES.md's open question.
- These changed nothing that the sites did: cutting each phase into single rounds, multiplying the
  weights, giving weights of 1, naming groups and sites in another order, and `--quiet`.
- A random search for the moves by which three to six other sites could hold up a connected majority
  for longest, with eight choices of weights and over 20,000 runs each. The majority always started to
  decide by round 45. The search isn't exhaustive.
- One site alone, a majority of one beside observers, 1,000 no votes, 1,000 sites each alone, and 32,767
  sites with no failure (0.04 s). A recovery among 10,000 sites takes 14 s and 4 GB, as README implies.

**For the owner to decide,** beside the three points above, which still stand.
1. **A site can be shown waiting for a candidate that never stands.** In
   `yes,yes,yes all:2 3:1 2,3:1 all:2 all`, phase 4 ends with sites 2 and 3 "waiting for site 1 to
   stand". Nothing fails after that, yet site 2 stands, and site 1 never does. Site 1 restarted in time
   to answer their roll calls, but had called none of its own, so its streak falls behind. The line is
   what those sites believe, and the cost is three rounds, so I don't count it as a bug. But a reader
   may take it as a forecast. Of about 70,000 such lines that I followed up, every one that didn't come
   true named a site that had just restarted. Should README say that a reason is the site's own view?
