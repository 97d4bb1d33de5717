# Notes

## Open questions about the spec
- Does rule 19 have to hold where a mix turns on less than about a millionth of a win, as it can in
  a long duel? The solver's values are good to a billionth, so there its chances can be off by more
  than the margin, and a tie can be missed. For now the rule goes by the chances that it found.
  Ruling this out would take exact fractions, which are far too slow for a large duel.

## Rules that must always hold
1. Each stored mix adds up to exactly 256.
2. No mix gives anything to an action that its player lacks or can't afford, and nobody plays one.
3. The computer has made its choice before it reads mine, and it plays the choice that it made.
4. Every position has a number of its own, and no number is left unused.
5. A perfect opponent can gain what the report says from the rounding, and no more. That goes by the
   stored mixes, so it includes what `--least` gives away.
6. An action is called useless just when I could do as well without it.
7. A damaged table is refused, and a failed save never spoils the table that I had.
8. The seal holds the action that's played, and I can't work out which it is before I move.
9. The computer draws from the mix for its own side of the position.
10. `solve` never destroys what's in a file that isn't a table, unless that file has the hidden name
    of a half-written table, or gets the table's name during the last sync and rename.
11. If I drop any one useless action that the report doesn't tell me to keep, the duel still has a
    free action.
12. With two fighters, each rule above holds for each side. Dropping an action that's useless to a
    fighter means making that fighter lack it, since the other may still need it.
13. Listing the fighters in the other order never changes who's ahead, or by how much.
14. Two identical fighters are even.
15. A duel without fighters has the answers and the table that it had before there were fighters,
    as fast and in as little memory, and its old tables still open. Rule 19 outranks this, and of
    several equally perfect mixes, any may be stored.
16. With `--least N`, no stored weight is above 0 and under N, in any position of either side, and
    no action gets a weight where it has none without the option.
17. `--least` never changes who's ahead, by how much, or which actions are useless.
18. Without `--least`, or with `--least 1`, every table and report is what it was before there was
    such an option, byte for byte, and as fast. That has the same two exceptions as rule 15.
19. Of two actions that lose the same in the rounding, the one that's listed first is served first,
    for either fighter, with or without `--least`. Losses that differ by over a millionth of a 256th
    never count as the same.
20. Before it's rounded, each mix is within a billionth of the best for its matrix.

## Other rules
- Without fighters, both players have the same actions and the same start. Nothing in a duel is left
  to chance.
- A win counts the same however wide or early it is.
- Where no mixing is needed and several actions are equally safe, the table picks the one that does
  best on average against the opponent's legal actions, and after that the one that's listed first.
- An action counts as useless if doing without it for one round never costs more than a millionth of
  a win. Smaller losses aren't added up over the rounds.
- Each action is judged alone, so two that can stand in for each other are both called useless.
- If exactly one action costs nothing and it's useless, the report names it as useless, and then
  says to keep it. A cost of 0 is no cost.
- A position can come up if any legal play leads to it, however foolish. The table holds the others
  too.
- An action is legal even if its gain would be lost.
- A description is in UTF-8, comments included. An action's name has only a to z, _ and -, and a
  number is at most 65,535. Indenting means nothing, and a setting, a cost, a gain or a hit that's
  given twice is a mistake.
- A lone fighter, a third one, or one that's left without a required setting is a mistake at its
  `fighter` line. A fighter may have an action's name.
- The shared settings needn't agree with each other, so long as each fighter's own do.
- A fighter with over 4,096 combinations is named in the refusal.
- A fighter's mixes and its part of the report are the same whichever is listed first. Two identical
  fighters each get those of the same duel without fighters.
- The whole name of an action that I lack is refused, even if it also begins one that I have.
- `solve` replaces an ordinary file, or one that a link leads to, only if it's empty or begins with
  the eight bytes that begin every table. Any other, or one that can't be read, is left as it was,
  and the exit code is 2.
- That refusal comes before the solving, and after any mistake in the description. Naming the
  description as its own table is a bad command line, with a message of its own.
- Any path where a save can't begin, as for want of permission, is refused at that point too. A
  folder gets "it's a folder" however it's written. Too little room on the disk only shows after the
  solving.
- A file that gets the table's name while `solve` is at work is refused in the same way, once the
  new table has been written. One that comes in the last step, as that table is synced and renamed,
  isn't noticed.
- Ctrl-C during a save removes the half-written file. After `kill -9` or a crash it stays, hidden,
  until the next save under that name.
- A move that's mistyped or can't be afforded is asked for again, under the same seal. If the input
  ends, the duel is left unfinished, and the exit code is 0.
