# Reviews

## 2027-01-08, of 62c62ab

I found one bug, and it's a small one.

### Bug: a tie in the usual rounding doesn't always go to the action that's listed first

    tmp/main solve duels/backyard.duel -o tmp/t
    tmp/main show tmp/t --round 13 --me 1,2,2 --rival 1,3,1

- **The right answer** for me is throw 86/256, lob 53/256, duck 117/256. In exact fractions, the only
  perfect mix is 1/3, 5/24 and 11/24, which is 85⅓, 53⅓ and 117⅓ in 256ths. All three lose a third,
  and NOTES.md says "Of two that lost the same, the one that's listed first is served first."
- **The program** gives throw 85/256, lob 53/256, duck 118/256.

That's only a 256th, but with `--least` it can decide whether an action is played at all. After
`--least 86`, that mix should be throw 108/256, duck 148/256, and the program gives duck 256/256.

It happens in at least 40 positions of the backyard duel's last five rounds, and in 99 of 12,637
generated duels. The reported gains are still right for the mixes that are stored.

For whoever fixes it: the build from before `--least` makes the same table, and rules 15 and 18 say
that its tables stay the same, byte for byte. So those rules and this sentence of NOTES.md can't all
hold. The ticket asks for the tie rule only when the remaining weights grow, and there it holds.

### For the owner to decide

README.md and NOTES.md name both of these gaps.

- **Is it acceptable that a file is lost if it gets the table's name at the last moment?** I wrote a
  text file at the `-o` path just as a 300 MB table was being synced. In three tries of three, it
  was replaced, and the exit code was 0. The gap was under 0.1 seconds, and a slower disk would
  widen it. A file that came while the table was being written was kept.
- **What should happen when all of a mix's weights are under N?** With `--least 100`, the backyard
  duel's `--round 13 --me 1,1,1 --rival 1,2,1` goes from 96, 96 and 64 to always throwing. That duel
  has no such mix up to N = 77, and has 1,403 at 100 and 11,125 at 128. The choice matters little
  there: at N = 75 the gain from the start is already 1.000000, so a perfect opponent always wins.

### What else I tried, with nothing wrong

- Those 12,637 small duels, with up to 8 actions, with and without fighters, and each with and
  without `--least`, against my own solver in exact fractions. I checked every stored mix and its
  trimming, the actions' counts, the useless actions, both gains and the lead.
- The three sample duels against the build from before `--least`. Without the option, and with
  `--least 1`, the tables and reports are the same, byte for byte, and take about as long.
- Bad and odd values of `--least`. If it's given twice, only the last is checked and used.
- Duels of up to 65,535 rounds whose lead has a known formula, 9,918 generated duels of up to 300
  rounds for panics and slowness, and slow/largest.sh, whose solves took at most 17 s and 2,900 MB.
- Whether losses under a millionth add up, which NOTES.md names as a gap. In about 7,000 duels of
  2,000 rounds, dropping a useless action never moved the printed lead by more than 0.000001.
- Links, a hard link, a folder and devices after `-o`. Descriptions with a byte-order mark, with
  CR LF and from a pipe. A table that's cut short, piped in, or replaced during `play`. Ctrl-C and
  `kill -9` during a save.
- 200 duels in `play` against a trimmed table, as each fighter and with mistyped lines, checking
  every seal.

## 2027-01-08, of 18422aa

This review of the same code looked where the one above didn't. I found one bug, which is about
speed, and no wrong answer.

### Bug: a few duels take minutes to solve, where others of their size take seconds

    python3 - > tmp/slow.duel <<'END'
    print("rounds 1000\nwarmth 32\nstamina 14\nsnowballs 0")
    hits = "10223300 31011031 32110310 01130030 22003000 30022031 20003031 90100013"
    for name, row in zip("abcdefgh", hits.split()):
        print("action", name)
        if name == "g": print("costs 1 stamina")
        for target, damage in zip("abcdefgh", row): print("hits", target, "for", damage)
    END
    time tmp/main solve tmp/slow.duel -o /dev/null

- **The right time** is about 30 seconds at most, which README.md gives for the largest duels on
  four cores. This one has 230 million positions. If f hits c for 3, and not 0, it takes 12 seconds.
- **The program** took 159 seconds on four cores, and printed nothing in that time. With
  `rounds 100`, the two duels take 14 seconds and 1 second.

It's rare, and I had to search for a duel this slow. But milder cases come up by chance. Of 55,752
random duels in which every action is free, 7 were at least about four times as slow as usual. One
of those took 83 seconds, once I had padded it to 250 million positions with unused stamina. I
checked the answers of six slow duels, and they were right.

### For the owner to decide

- **Should a path that can't be written be refused before the solving?** If `-o` names a folder, or
  a file in a folder that doesn't exist, `solve` does all the work first. It then exits with 2, and
  gives no table and no report. That wasted 14 seconds on a duel of 250 million positions.

### Two oddities that I don't count as bugs

- `solve -o t` deletes a file that has the name of its own half-written one, here
  `.t.af63e94c860202a3.saving~`, even if it isn't a table. That's against the letter of rule 10, but
  nobody would choose such a name. A link with that name is left alone.
- If the only useless action is named `none`, the report says `Useless actions: none`. Only the line
  after it shows that there is one.

### What else I tried, with nothing wrong

- Whether small errors add up in long duels. I compared 2,514 duels of up to 10,000 rounds with my
  own solver in 113-bit floats, and 152 of 65,535 rounds whose lead is slow to settle. The lead and
  both gains were right to the last printed digit, and so were the useless actions and the count of
  positions that can come up. In their last six rounds, I also checked which action is picked where
  neither player needs to mix.
- The limits in lopsided shapes: 4,096 levels of only warmth, stamina or snowballs, and a fighter
  with one combination against one with 4,096, for 30,517 rounds. They took at most 23 s and
  2,250 MB.
- Swapped fighters and identical ones, in 400 duels of 300 rounds, some with `--least 16`. The three
  sample duels on one to four cores, which give the same tables and reports.
- Six solves saving under one name at once, 100 times. A hang-up during a save, with and without
  `nohup`. A limit on the file's size, and a full or closed standard output. After `-o`: /dev/stdout,
  a name of 255 bytes, one that isn't UTF-8, and roundabout paths to a file that isn't a table.
- 6,000 scrambled descriptions and 3,000 forged tables with good checksums, for panics. Actions that
  are named like keywords, such as `for` and `hits`. Extreme and malformed positions in `show`.
- `play` in a terminal, with capitals, stray bytes and Ctrl-D in the middle of a line. In 12,800
  openings of the backyard duel, the computer threw 7,058 times, ducked 147 and packed 5,595, which
  fits its mix.
