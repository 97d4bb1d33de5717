# Notes

## Rules that must always hold
With two fighters, each of these holds for both of them.

1. Every position has a number of its own, and no number is left unused.
2. Each stored mix adds up to exactly 256. It gives nothing to an action that its player lacks or
   can't afford, and nobody plays such an action.
3. Before it's rounded, each mix is within a billionth of the best for its matrix.
4. Of two actions that lose the same in the rounding, the one that's listed first is served first,
   with or without `--least`. Losses that differ by over a millionth of a 256th never count as the
   same. The losses go by the chances that the solver found.
5. With `--least N`, no stored weight is above 0 and under N, and no action gets a weight where it
   has none without the option. It never changes who's ahead, by how much, or which actions are
   useless.
6. A perfect opponent can gain what the report says from the stored mixes, and no more.
7. An action is called useless just when I could do as well without it. If I drop any one that the
   report doesn't tell me to keep, I still have a free action. To drop an action for one of two
   fighters is to make that fighter lack it.
8. Listing the fighters in the other order changes neither who's ahead and by how much, nor a
   fighter's mixes and its part of the report. Two identical fighters are even, and each gets the
   mixes and the report of the same duel without fighters.
9. The computer draws from the mix for its own side of the position before it reads my move, and
   plays what it drew. The seal holds that action, and I can't work out which it is before I move.
10. A table that an earlier version wrote still opens, and a damaged table is refused.
11. A failed save never spoils the table that I had. `solve` never destroys what's in a file that
    isn't a table, unless that file has the hidden name of a half-written table, or gets the table's
    name during the last sync and rename.

## Other rules
Descriptions:
- A description is in UTF-8, comments included. A name has only a to z, _ and -, and a number is at
  most 65,535. Indenting means nothing, and a setting, a cost, a gain or a hit that's given twice is
  a mistake.
- A lone fighter, a third one, or one that's left without a required setting is a mistake at its
  `fighter` line. A fighter with too many combinations is named in the refusal.
- A fighter may have an action's name.
- The shared settings needn't agree with each other, so long as each fighter's own do.

The duel:
- Without fighters, both players have the same actions and the same start. Nothing in a duel is left
  to chance.
- An action is legal even if its gain would be lost. A cost of 0 is no cost.
- A win counts the same however wide or early it is.

The table and the report:
- Where no mixing is needed and several actions are equally safe, the table picks the one that does
  best on average against the opponent's legal actions, and after that the one that's listed first.
  Of several other mixes that are equally perfect, any may be stored.
- A position can come up if any legal play leads to it, however foolish. The table holds the others
  too.
- An action counts as useless if doing without it for one round never costs more than a millionth of
  a win. Smaller losses aren't added up over the rounds.
- Each action is judged alone, so two that can stand in for each other are both called useless.

Saving:
- A link after `-o` is judged by the file that it leads to. A file that can't be read isn't
  replaced.
- Naming the description as its own table is a bad command line, with a message of its own.
- Any other refusal of the path comes after any mistake in the description. A folder gets "it's a
  folder" however it's written. Too little room on the disk only shows after the solving.
- Ctrl-C during a save removes the half-written file. After `kill -9` or a crash it stays, hidden,
  until the next save under that name.

Playing:
- A move that's mistyped or can't be afforded is asked for again, under the same seal. So is the
  whole name of an action that I lack, even if it also begins one that I have.
- If the input ends, the duel is left unfinished, and the exit code is 0.
