# Notes

## Open questions about the spec
- **What may a designer describe?** The spec names ducking, packing, throwing and stamina, and no
  format. Here a text file sets the limits, and lists actions by what they cost, gain and hit for.
  Both players have the same actions and the same start, and nothing is left to chance.
- **When is an action useless?** Here it's when a perfect player never needs it: in no position that
  a duel can reach would they do worse without it. The table may still pick it where it's as good as
  the best. Each action is judged alone, so two that can stand in for each other are both named.
- **What does "commits" promise?** Here the computer draws its action, and prints a hash that seals
  it, before it reads anything. So the player needn't take its word.
- **Should the only free action be called useless?** Here it is, if nobody needs it. But a duel has to
  have a free action, so the report's advice to drop it leads to a refusal. The report could leave
  it out, or say that it has to stay.
- **May `solve` replace a file that isn't a table?** Here `-o` replaces any file but the description
  being solved, even another description. It could refuse whatever isn't a table.
- **Is there a largest input?** Here a description, a table and a typed line are each read whole, so
  a huge or endless file that's named by mistake can use up the memory. Refusing it early would take
  a limit on a description's size.

## Rules that must always hold
1. Each stored mix adds up to exactly 256.
2. No mix gives anything to an action that its player can't afford.
3. The computer has made its choice before it reads mine, and it plays the choice that it made.
4. Every position has a number of its own, and no number is left unused.
5. A perfect opponent can gain what the report says from the rounding, and no more.
6. An action is called useless just when I could do as well without it.
7. A damaged table is refused, and a failed save never spoils the table that I had.
8. The seal holds the action that's played, and I can't work out which it is before I move.
9. The computer draws from the mix for its own side of the position.

## Other rules
- A win counts the same however wide or early it is.
- Where no mixing is needed and several actions are equally safe, the table picks the one that does
  best on average against the opponent's legal actions, and after that the one that's listed first.
- Rounding takes each chance down to a 256th, and gives what's left to those that lost the most.
- An action counts as useless if doing without it for one round never costs more than a millionth of
  a win. Smaller losses aren't added up over the rounds.
- A position can come up if any legal play leads to it, however foolish. The table holds the others
  too.
- An action is legal even if its gain would be lost.
- A description is in UTF-8, comments included. An action's name has only a to z, _ and -, and a
  number is at most 65,535. Indenting means nothing, and a setting, a cost, a gain or a hit that's
  given twice is a mistake.
- `solve` replaces an existing table. Naming its own description as the table is a bad command line.
- Ctrl-C during a save removes the half-written file. After `kill -9` or a crash it stays, hidden,
  until the next save under that name.
- A move that's mistyped or can't be afforded is asked for again, under the same seal. If the input
  ends, the duel is left unfinished, and the exit code is 0.
