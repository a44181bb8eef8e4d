# Reviews

## 2027-01-07, at e7deac5: no bug found

**Tried,** on the built program unless it says otherwise:
- All 16 given cases print what they should.
- 20,000 random command lines, with up to 12 sites, 27 phases, weights, observers, `:0` and
  `--prefer-commit` (about 2,000 of them had a preferred commit). Each phase's states and number of
  rounds matched a separate model, written after reading the code. No run had opposite decisions, a
  commit after a no vote, or a site left waiting that could have decided in a phase with no `:N`.
- In that model alone: three sites that join, leave and crash in every order, round by round, beside
  four that stay connected. From one starting state, with equal weights and with `3,3,0,2,2,2,2`,
  they couldn't keep the four from starting to decide past round 39.
- About 40 odd command lines: empty parts, signs, huge numbers, bytes that aren't text, and repeated
  or misplaced options. Each ran sensibly, or was refused with exit code 2. A closed output gives 1.
- A recovery among 1,000 sites takes about 0.1 s and 44 MB, however they're split or weighted, and
  among 5,000 it takes 2.5 s and 1 GB. 60,000 phases of three sites take 0.2 s.

**For the owner to decide.** Each looks deliberate, and none leads to opposite decisions.
1. **`--prefer-commit` can abort when both of the ticket's conditions are met.** This is the open
   question in NOTES.md. In `--prefer-commit yes,yes,yes 1,2:1 none 1,2:4 all:2 1,2/3`, every site
   backs site 1, "reporting no tentative state", and it proposes abort. That's the safe choice: site 3
   missed the request to vote, and aborts in that same round. But the reason printed is "a majority
   elected it, and reported no attempt", which doesn't say why the option didn't apply. Should it?
2. **`--prefer-commit` doesn't save a transaction if the coordinator stays up.** In
   `--prefer-commit yes,yes,yes all:1 1,2:1 all`, site 3 is down for one round, its yes is lost, and
   everyone is then back. The coordinator times out and aborts, so no stand-in is elected. If the
   coordinator is the one that's down (`all:1 2,3:1 all`), all three commit. The ticket's rule is
   followed, but this is also "a short outage during the voting". Should the option cover it?
3. **A message can be sent during a partition and arrive after it.** In
   `yes,yes,yes all:3 none 1/2/3:1 all:2`, each site calls the roll while it's alone, and is answered in
   the next phase. Likewise `none:0` restarts every site, but loses no messages. That's rule 8 in
   NOTES.md, though someone who uses a short phase to drop a message may not expect it.
