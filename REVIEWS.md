# Reviews

## 2027-01-08, of 62c62ab

I found one bug, and it's a small one.

### Bug: a tie in the usual rounding doesn't always go to the action that's listed first

    tmp/main solve duels/backyard.duel -o tmp/t
    tmp/main show tmp/t --round 13 --me 1,2,2 --rival 1,3,1

- **The right answer** for me is throw 86/256, lob 53/256, duck 117/256. In exact fractions, the only
  perfect mix is 1/3, 5/24 and 11/24, which is 85⅓, 53⅓ and 117⅓ in 256ths. All three lose a third,
  and NOTES.md says "Of two that lost the same, the one that's listed first is served first."
- **The program** gives throw 85/256, lob 53/256, duck 118/256.

That's only a 256th, but with `--least` it can decide whether an action is played at all. After
`--least 86`, that mix should be throw 108/256, duck 148/256, and the program gives duck 256/256.

It happens in at least 40 positions of the backyard duel's last five rounds, and in 99 of 12,637
generated duels. The reported gains are still right for the mixes that are stored.

For whoever fixes it: the build from before `--least` makes the same table, and rules 15 and 18 say
that its tables stay the same, byte for byte. So those rules and this sentence of NOTES.md can't all
hold. The ticket asks for the tie rule only when the remaining weights grow, and there it holds.

### For the owner to decide

README.md and NOTES.md name both of these gaps.

- **Is it acceptable that a file is lost if it gets the table's name at the last moment?** I wrote a
  text file at the `-o` path just as a 300 MB table was being synced. In three tries of three, it
  was replaced, and the exit code was 0. The gap was under 0.1 seconds, and a slower disk would
  widen it. A file that came while the table was being written was kept.
- **What should happen when all of a mix's weights are under N?** With `--least 100`, the backyard
  duel's `--round 13 --me 1,1,1 --rival 1,2,1` goes from 96, 96 and 64 to always throwing. That duel
  has no such mix up to N = 77, and has 1,403 at 100 and 11,125 at 128. The choice matters little
  there: at N = 75 the gain from the start is already 1.000000, so a perfect opponent always wins.

### What else I tried, with nothing wrong

- Those 12,637 small duels, with up to 8 actions, with and without fighters, and each with and
  without `--least`, against my own solver in exact fractions. I checked every stored mix and its
  trimming, the actions' counts, the useless actions, both gains and the lead.
- The three sample duels against the build from before `--least`. Without the option, and with
  `--least 1`, the tables and reports are the same, byte for byte, and take about as long.
- Bad and odd values of `--least`. If it's given twice, only the last is checked and used.
- Duels of up to 65,535 rounds whose lead has a known formula, 9,918 generated duels of up to 300
  rounds for panics and slowness, and slow/largest.sh, whose solves took at most 17 s and 2,900 MB.
- Whether losses under a millionth add up, which NOTES.md names as a gap. In about 7,000 duels of
  2,000 rounds, dropping a useless action never moved the printed lead by more than 0.000001.
- Links, a hard link, a folder and devices after `-o`. Descriptions with a byte-order mark, with
  CR LF and from a pipe. A table that's cut short, piped in, or replaced during `play`. Ctrl-C and
  `kill -9` during a save.
- 200 duels in `play` against a trimmed table, as each fighter and with mistyped lines, checking
  every seal.
