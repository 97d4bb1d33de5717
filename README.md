# duel

Solves a snowball duel in which both players choose at once. It works out how often to pick each
action in every position, packs those mixes into a table, tells the designer which actions are
useless and which of two fighters is ahead, and plays against you.

    stet build
    tmp/main solve duels/backyard.duel -o tmp/backyard.table
    tmp/main show tmp/backyard.table --round 7 --me 1,5,3 --rival 2,6,2
    tmp/main play tmp/backyard.table

`solve` replaces a file only if it's empty or begins as a table does, so a damaged table can be
solved over. A path that it can't save to, such as a folder or a file in a missing folder, is
refused before the solving. For the report alone, use `-o /dev/null`.

A table is first written under a hidden name in the same folder, such as
`.t.af63e94c860202a3.saving~` for `t`. That name belongs to `solve`, which may delete any file that
has it.

The exit code is 1 for a bad description, table, position or fighter's name, and 2 for a bad command
line or a file that can't be read, written or replaced.

A description has no limit on its size. Files are read whole, and so is a typed line, so a huge or
endless one that's named by mistake can use up the memory.

## Describing a duel

    rounds 10
    warmth 3               # what a player starts with, and loses when hit
    stamina 4              # what a player starts with, and the most they can have
    snowballs 2            # the most they can hold
    starting_snowballs 1   # 0 if it's left out

    action throw
      costs 1 snowball
      costs 1 stamina
      hits for 1           # whatever the other player does,
      hits duck for 0      # except this
    action duck
      costs 2 stamina
    action pack
      gains 1 snowball
      gains 1 stamina

In each round, both players pick an action that they can pay for, so one action has to be free. They
pay, keep as much of the gain as they can hold, and are hit, all at once. The duel ends when someone
has no warmth or the rounds run out. The warmer player wins, and equal warmth is a draw.

A duel can have 8 actions, 4,096 combinations of one player's warmth, stamina and snowballs, and 250
million positions. On four cores, the 16 million positions of duels/blizzard.duel take 1.3 seconds,
and the largest duels take about 30 seconds and 2.3 GB of memory, or 3 GB with two fighters.
Those that mix most of eight actions in nearly every position take up to twice as long. The worst
time measured is 56 seconds, for a duel that came from a search for slow ones.

## The report

    Solved 188,160 positions, and stored each mix in 4 bytes.
    Of those, 126,829 can come up in a duel, and the rest of this is about them.

    action  legal in  picked in
    throw     83,049     73,718
    lob       83,049     12,853
    duck     110,701     34,257
    pack     110,701     31,156
    rest     126,829     50,006

    Useless actions: none

    What a perfect opponent gains from the rounding, if a win is 1 and a loss is -1:
      0.007042 from the start
      0.008878 at most, from round 7, where
        the table's player has 1 warmth, 5 stamina, 3 snowballs
        the opponent has 2 warmth, 6 stamina, 2 snowballs

An action is *useless* if there's no position that can come up in which a perfect player would do
worse without it. The table may still pick it where it makes no difference. If it's the only action
that costs nothing, the report adds that you have to keep it. If the only useless action is named
`none`, it's put in quotes.

Each mix is rounded to 256ths. The *gain* is what that gives away, over the rest of the duel, to an
opponent who knows the table. So 0.007 is seven more wins than losses in a thousand duels.

The rounding takes each chance down to a 256th, and gives the spare ones to the actions that lost
the most. Of two that lost the same, the first listed is served first. The margin for "the same" is
a ten-millionth of a 256th. Several losses that are each that close to the next may all count as the
same, but never two that are a millionth apart. That goes by the chances that the solver found.
Where a mix turns on less than about a millionth of a win, those can be off by more than the margin,
and a tie can be missed.

## Leaving the tiny weights out

The backyard duel opens with throw 142/256, duck 3/256 and pack 111/256, and nobody can follow "duck
3 times in 256". With `--least N`, where N is a whole number from 1 to 128, every weight in the
table is either 0 or at least N.

    tmp/main solve duels/backyard.duel -o tmp/backyard.table --least 16

Each mix is rounded as usual. Then its weights under N are dropped, all at once, and the others grow
in proportion and are rounded again. So that opening becomes throw 144/256 and pack 112/256. If all
of a mix's weights are under N, which takes an N over 32, its heaviest action gets all 256. On a
tie, that's the one that's listed first.

This goes for every position, and for both fighters. The table keeps its size, and `show` and `play`
use its mixes with no option. `--least 1` changes nothing, and with a larger N the report's third
line gives it:

    The least weight allowed is 16/256.

Who's ahead and which actions are useless don't change, so an action may be needed and yet never be
picked. The "picked in" counts and the gains go by the stored mixes, so the gains show what the
simpler table costs. In the backyard duel, the gain from the start rises from 0.007 to 0.070 with
`--least 16`, and to 0.396 with `--least 32`.

## Playing

Type an action's name, or its first letters. Before it reads your move, the computer prints a seal,
and afterward it prints the text that was sealed: its action and 16 random bytes, in hex. Pipe that
text to `sha256sum`, with no newline, to see that it didn't peek.

## Two different fighters

To find out whether a giant is fair against an imp, name both. duels/giant.duel is the backyard duel
with these lines added:

    fighter giant
      warmth 6
      stamina 4
      lacks duck
    fighter imp

A description has two fighters or none. A fighter's lines run to the next `fighter` or `action`
line. They may set its `warmth`, `stamina`, `snowballs` and `starting_snowballs`, and it gets the
rest from the shared settings. `lacks` makes an action illegal for it. Each fighter needs a free
action, and may have 4,096 combinations. A position counts once from each fighter's side.

    tmp/main solve duels/giant.duel -o tmp/giant.table
    tmp/main show tmp/giant.table --as imp --round 3 --rival 5,2,1
    tmp/main play tmp/giant.table --as imp

`--as` says which fighter you are, and without it you're the first. The report begins:

    Solved 403,200 positions, and stored each mix in 4 bytes.
    Of those, 262,824 can come up in a duel, and the rest of this is about them.

    With perfect play, giant is ahead by 0.251861.

So in a hundred duels, the giant wins about 25 more than it loses. That's before any rounding. The
rest of the report comes once for each fighter, with that fighter as the table's player, and without
the actions that it lacks. Here lob is useless to the imp, since it only hits someone who ducks. The
giant still needs it, so to drop it, give the imp `lacks lob`.

## The table

It holds the description, a mix for each position, and a checksum. A mix takes one byte fewer than
there are actions, and at least two. src/mix_table.stet has the layout, src/numbering.stet the order
of the positions, and src/mix.stet the bytes of a mix.

## How it's checked

### Proved

These rules hold whenever the program gives an answer. That it finishes without crashing is only
tested, and so is reading the description and the command line.

The table:
- Every position has a number of its own, and no number is unused. The start has one, and so does
  each position that legal play leads to, until the duel is over.
- The solver stores a mix at every number. It adds up to exactly 256, and gives nothing to an action
  that the player lacks, or can't pay for, in the position with that number. That it's a *good* mix
  for that position is only tested.
- Rounding a mix to 256ths changes each action's chance by less than a 256th. An action gets a spare
  256th in place of an earlier one only if it lost more, by over the margin, and never in place of
  one that lost a millionth of a 256th more. Handing the rounding the chances that the solver found
  is only tested.
- With `--least N`, every weight that `solve` writes is 0 or at least N.
- The step that leaves tiny weights out adds no action to a mix, and drops just the weights under N.
  The others grow in proportion, to within a 256th, and none of them shrinks. If all are under N,
  the first of the heaviest gets all 256. That each stored mix is the usual one after this step is
  only tested.
- The mixes that `solve` writes are legal for the description that it writes with them, and both
  read back unchanged. Looking up any position then gives the mix at its number. That the
  description is the one you gave, and the bytes' trip to the disk and back, are only tested.
- A table in which any one byte has changed is refused, and so is one that was cut short.

Your other files:
- `solve` changes no file but by an all-or-nothing save. It looks at the path after `-o` before it
  solves, and again when the new table has been written, and goes on only if there's no ordinary
  file there, or one that's empty or begins as a table does. None of those is refused as not being
  a table. But a file that another program puts there after the second look, while the table is
  being synced and renamed, is replaced.
- The solving begins only after the check that the table can be saved has passed. That this check
  refuses the right paths, and leaves nothing behind, is only tested.

The report:
- Of the actions that were found useless, it picks one for you to keep just when that's the player's
  only free action. So dropping any one of the others leaves them a free action. Finding the useless
  actions is only tested, and so is printing the line with the right name, under the right fighter.

The rules:
- A round goes the same way whichever player sees it, and one wins what the other loses. The legal
  actions are just those that a player has and can pay for.
- The moves that the solver works out ahead are just the legal ones, and lead where the rules do.
  That the rules do what "Describing a duel" says is only tested, and so is the solver's use of the
  moves to fill its matrices.

Speed:
- A matrix is solved in whole numbers, which is slow, only after floating point has failed at it,
  first with 16 digits and then with 32. That this is rare is only tested: no generated matrix gets
  that far.

Playing:
- `--as` picks the fighter with just that name, or the first if it's left out, and any other name is
  refused. That `show` and `play` then put you on that side is only tested.
- The first round begins at the start, and each other one where the last ended.
- In each round, the computer draws its action and prints a seal before it reads anything, and then
  plays that action.
- It draws from the mix that's stored for its own side of the position. The draw is one roll of a
  256-sided die, on which each action has as many faces as its weight. It never draws an action that
  it lacks or can't pay for.
- The seal is the SHA-256 of that action's name and all of 16 newly drawn random bytes, and that's
  the text which is shown afterward. It's assumed that the system's random bytes can't be foreseen,
  and that SHA-256 is sound.
- Between the seal and your move, only the code that asks for your move prints, and it's given
  nothing but the rules and your own state.
- Your move is the one that your last line named, and you have it and can pay for it. You're asked
  again only after a line that named no move that you could make. Which action a line names is only
  tested.
- Unless the input ends first, the duel goes on until the rules say that it's over, and the screen
  then ends with their verdict. The verdict's wording is only tested.

### Checked at run time
- Each matrix's solution is within a billionth of the best for both players. If floating point
  doesn't manage that, the matrix is solved again in whole numbers.
- A table's checksum is checked when it's opened. It's a CRC-32, which random damage to many bytes
  passes about once in four billion times, and which doesn't stop a forger. So a mix is also refused
  if it gives anything to an action that its player can't afford.

### Only tested
- The stored mixes, the gains, the positions that can come up and the useless actions agree with a
  plain solver's, on generated duels with and without fighters. So does who's ahead, and by how
  much.
- Listing the fighters in the other order changes no mix and no figure, and two identical fighters
  are even. Both are compared exactly, on generated duels.
- Where only one mix is perfect, it's rounded just as it is in exact fractions, ties included, on
  tiny generated duels with and without fighters and `--least`.
- duels/backyard.duel has the table and the report that test/pinned.sh records, also with `--least 1`.
- Two duels that are hard for floating point take less than four times as long as an easy one.
- `--least` changes neither what the start is worth nor the useless actions, and the gains and the
  "picked in" counts are those of the stored mixes, on generated duels with and without fighters.
- The two gains and the weakest position, as the report prints them, are what that solver gets from
  the saved file, on generated duels and on duels/backyard.duel.
- Each round's screen in `play`, and the verdict, agree with a plain copy of the rules, on generated
  duels.
- Reading descriptions, the rest of the printed text, the exit codes, that a crash or a failing disk
  leaves the old table or the new one, and that Ctrl-C leaves no other file.
- That a refusal comes after any mistake in the description, and leaves no new file.
- slow/largest.sh solves the largest duels, and times the slowest. Run it by hand, with the built
  program in `PROGRAM`.
