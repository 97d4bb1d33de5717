# duel

`duel` is a command for someone who's designing a snowball duel in which both players choose at
once. In such a game, always making the same choice is a weakness, so a good player follows a *mix*,
which says how often to pick each action. You describe the duel, and the command works out the best
mix for every position and saves them all in a table. It tells you which actions are useless and
which of two fighters is ahead, and it can play against you.

## A first duel

This is the file duels/backyard.duel:

    # A short duel, for playing. Each attack has an answer, and each answer leaves an opening.
    rounds 15
    warmth 4
    stamina 6
    snowballs 3
    starting_snowballs 1

    action throw
      costs 1 snowball
      costs 1 stamina
      hits for 1
      hits duck for 0
      hits rest for 2

    action lob  # It drops on someone who's keeping low, and sails over anyone else.
      costs 1 snowball
      costs 1 stamina
      hits duck for 2

    action duck
      costs 1 stamina

    action pack
      costs 1 stamina
      gains 2 snowballs

    action rest
      gains 3 stamina

Build the program and solve that duel, from the top of this project:

    stet build
    tmp/main solve duels/backyard.duel -o tmp/backyard.table

That saves the table, and prints this report on the backyard duel:

    Solved 188,160 positions, and stored each mix in 4 bytes.
    Of those, 126,829 can come up in a duel, and the rest of this is about them.

    action  legal in  picked in
    throw     83,049     73,718
    lob       83,049     12,853
    duck     110,701     34,257
    pack     110,701     31,156
    rest     126,829     50,006

    Useless actions: none

    What a perfect opponent gains from the rounding, if a win is 1 and a loss is -1:
      0.007042 from the start
      0.008878 at most, from round 7, where
        the table's player has 1 warmth, 5 stamina, 3 snowballs
        the opponent has 2 warmth, 6 stamina, 2 snowballs

To see how to play the first round, ask the table:

    tmp/main show tmp/backyard.table

    Round 1 of 15
    Me, with 4 warmth, 6 stamina, 1 snowball: throw 142/256, duck 3/256, pack 111/256
    Rival, with 4 warmth, 6 stamina, 1 snowball: throw 142/256, duck 3/256, pack 111/256

You can also ask about any other position, by giving its round and each player's warmth, stamina and
snowballs. Or you can play against the table:

    tmp/main show tmp/backyard.table --round 7 --me 1,5,3 --rival 2,6,2
    tmp/main play tmp/backyard.table

## Describing a duel

A description has these settings:

- `rounds` is the most rounds that the duel can last.
- `warmth` is what a player starts with, and loses when they're hit.
- `stamina` is what a player starts with, and the most that they can have.
- `snowballs` is the most that they can hold.
- `starting_snowballs` is how many they start with, which is 0 if it's left out.

Each `action` line is followed by what that action `costs` and `gains`, in stamina or snowballs, and
by the warmth that it takes. `hits for 1` takes 1 whatever the other player does, and a line such as
`hits duck for 0` makes an exception. A `#` begins a comment.

In each round, both players pick an action that they can pay for, so one action has to be free. They
pay, keep as much of the gain as they can hold, and are hit, all at once. The duel ends when someone
has no warmth or the rounds run out. The warmer player wins, and equal warmth is a draw.

## Reading the report

For each action, the report counts the positions in which it's legal, and those whose mix ever
picks it.

An action is *useless* if there's no position that can come up in which a perfect player would do
worse without it. The table may still pick it where it makes no difference. If it's the only action
that costs nothing, the report adds that you have to keep it. If the only useless action is named
`none`, it's put in quotes.

Each mix is rounded to 256ths. The *gain* is what that gives away, over the rest of the duel, to an
opponent who knows the table. So 0.007 is seven more wins than losses in a thousand duels.

The rounding takes each chance down to a 256th, and gives the spare ones to the actions that lost
the most. Of two that lost the same, the first listed is served first. The margin for "the same" is
a ten-millionth of a 256th. Several losses that are each that close to the next may all count as the
same, but never two that are a millionth apart. That goes by the chances that the solver found.
Where a mix turns on less than about a millionth of a win, those can be off by more than the margin,
and a tie can be missed.

## Leaving the tiny weights out

The backyard duel opens with throw 142/256, duck 3/256 and pack 111/256, and nobody can follow "duck
3 times in 256". With `--least N`, where N is a whole number from 1 to 128, every weight in the
table is either 0 or at least N.

    tmp/main solve duels/backyard.duel -o tmp/backyard.table --least 16

Each mix is rounded as usual. Then its weights under N are dropped, all at once, and the others grow
in proportion and are rounded again. So that opening becomes throw 144/256 and pack 112/256. If all
of a mix's weights are under N, which takes an N over 32, its heaviest action gets all 256. On a
tie, that's the one that's listed first.

This goes for every position, and for both fighters. The table keeps its size, and `show` and `play`
use its mixes with no option. `--least 1` changes nothing, and with a larger N the report's third
line gives it:

    The least weight allowed is 16/256.

Who's ahead and which actions are useless don't change, so an action may be needed and yet never be
picked. The "picked in" counts and the gains go by the stored mixes, so the gains show what the
simpler table costs. In the backyard duel, the gain from the start rises from 0.007 to 0.070 with
`--least 16`, and to 0.396 with `--least 32`.

## Playing

Type an action's name, or its first letters. Before it reads your move, the computer prints a seal,
and afterward it prints the text that was sealed: its action and 16 random bytes, in hex. Pipe that
text to `sha256sum`, with no newline, to see that it didn't peek.

## Two different fighters

To find out whether a giant is fair against an imp, name both. duels/giant.duel is the backyard duel
with these lines added:

    fighter giant
      warmth 6
      stamina 4
      lacks duck
    fighter imp

A description has two fighters or none. A fighter's lines run to the next `fighter` or `action`
line. They may set its `warmth`, `stamina`, `snowballs` and `starting_snowballs`, and it gets the
rest from the shared settings. `lacks` makes an action illegal for it. Each fighter needs a free
action.

    tmp/main solve duels/giant.duel -o tmp/giant.table
    tmp/main show tmp/giant.table --as imp --round 3 --rival 5,2,1
    tmp/main play tmp/giant.table --as imp

`--as` says which fighter you are, and without it you're the first. The report on this duel begins:

    Solved 403,200 positions, and stored each mix in 4 bytes.
    Of those, 262,824 can come up in a duel, and the rest of this is about them.

    With perfect play, giant is ahead by 0.251861.

So in a hundred duels, the giant wins about 25 more than it loses. That's before any rounding. The
rest of the report comes once for each fighter, with that fighter as the table's player, and without
the actions that it lacks. Here lob is useless to the imp, since it only hits someone who ducks. The
giant still needs it, so to drop it, give the imp `lacks lob`.

## Files and exit codes

A table holds the description, a mix for each position, and a checksum. A mix takes one byte fewer
than there are actions, and at least two.

`solve` replaces a file only if it's empty or begins as a table does, so a damaged table can be
solved over. A path that it can't save to, such as a folder or a file in a missing folder, is
refused before the solving. For the report alone, use `-o /dev/null`.

A table is first written under a hidden name in the same folder, such as
`.t.af63e94c860202a3.saving~` for `t`. That name belongs to `solve`, which may delete any file that
has it.

The exit code is 1 for a bad description, table, position or fighter's name, and 2 for a bad command
line or a file that can't be read, written or replaced.

## Limits

A *combination* is one player's warmth, stamina and snowballs. A duel can have 8 actions, 4,096
combinations, and 250 million positions. With two fighters, each may have 4,096 combinations, and a
position counts once from each fighter's side.

On four cores, the 16 million positions of duels/blizzard.duel take 1.3 seconds, and the largest
duels take about 30 seconds and 2.3 GB of memory, or 3 GB with two fighters. Those that mix most of
eight actions in nearly every position take up to twice as long. The slowest duels that a search
found take about a minute: their worst time was 56 seconds in one measurement, and 66 in another.

A description has no limit on its size. Files are read whole, and so is a typed line, so a huge or
endless one that's named by mistake can use up the memory.

## What's proved, and what's only tested

`stet prove` checks the proofs, and `stet test --scripts` runs the tests.

### Proved

These rules hold for every input, whenever the program gives an answer.

The table:
- Every position has a number of its own, and no number is unused. The start has one, and so does
  each position that legal play leads to, until the duel is over.
- The solver stores a mix at every number. It adds up to exactly 256, and gives nothing to an action
  that the player lacks, or can't pay for, in the position with that number.
- The step that rounds a mix to 256ths changes each chance that it's given by less than a 256th. An
  action gets a spare 256th in place of an earlier one only if it lost more, by over the margin, and
  never in place of one that lost a millionth of a 256th more.
- With `--least N`, every weight that `solve` writes is 0 or at least N.
- The step that leaves tiny weights out adds no action to a mix, and drops just the weights under N.
  The others grow in proportion, to within a 256th, and none of them shrinks. If all are under N,
  the first of the heaviest gets all 256.
- The mixes that `solve` writes are legal for the description that it writes with them, and the
  bytes that it writes read back as the same mixes and description. Looking up any position then
  gives the mix at its number.
- A table in which any one byte has changed is refused, and so is one that was cut short.

Your other files:
- `solve` changes no file but by an all-or-nothing save. It looks at the path after `-o` before it
  solves, and again when the new table has been written, and goes on only if there's no ordinary
  file there, or one that's empty or begins as a table does. None of those is refused as not being
  a table. But a file that another program puts there after the second look, while the table is
  being synced and renamed, is replaced.
- The solving begins only after the check that the table can be saved has passed.

The report:
- Of the actions that were found useless, it picks one for you to keep just when that's the player's
  only free action. So dropping any one of the others leaves them a free action.

The rules:
- A round goes the same way whichever player sees it, and one wins what the other loses. The legal
  actions are just those that a player has and can pay for.
- The moves that the solver works out ahead are just the legal ones, and lead where the program's
  rules do.

Speed:
- A position's *matrix* says what each pair of actions is worth. It's solved in whole numbers, which
  is slow, only after floating point has failed at it, first with 16 digits and then with 32.

Playing:
- The lookup for `--as` gives the fighter with just that name, or the first if it's left out, and
  refuses any other name.
- The first round begins at the start, and each other one where the last ended.
- In each round, the computer draws its action and prints a seal before it reads anything, and then
  plays that action.
- It draws from the mix that's stored for its own side of the position. The draw is one roll of a
  256-sided die, on which each action has as many faces as its weight. It never draws an action that
  it lacks or can't pay for.
- The seal is the SHA-256 of that action's name and all of 16 newly drawn random bytes, and that's
  the text which is shown afterward. It's assumed that the system's random bytes can't be foreseen,
  and that SHA-256 is sound.
- Between the seal and your move, only the code that asks for your move prints, and it's given
  nothing but the rules and your own state.
- Your move is the one that your last line was read as, and you have it and can pay for it. You're
  asked again only after a line that wasn't read as a move that you could make.
- Unless the input ends first, the duel goes on until the rules say that it's over, and the screen
  then ends with their verdict.

### Checked at run time
- Each matrix's solution is within a billionth of the best for both players. If floating point
  doesn't manage that, the matrix is solved again in whole numbers.
- A table's checksum is checked when it's opened. It's a CRC-32, which random damage to many bytes
  passes about once in four billion times, and which doesn't stop a forger. So a mix is also refused
  if it gives anything to an action that its player can't afford.

### Only tested

Nothing else is proved. In particular, it's only tested that the program finishes without crashing,
and that a stored mix is a *good* one.

Solving:
- The stored mixes, the gains, the positions that can come up and the useless actions agree with a
  plain solver's, on generated duels with and without fighters. So does who's ahead, and by how
  much. This is what checks that the rules do what "Describing a duel" says, and that the solver
  fills its matrices from the right moves.
- The rounding is handed the chances that the solver found. Where only one mix is perfect, it's
  rounded just as it is in exact fractions, ties included, on tiny generated duels with and without
  fighters and `--least`.
- With `--least`, each stored mix is the usual one with its tiny weights left out. The option
  changes neither what the start is worth nor the useless actions, and the gains and the "picked in"
  counts are those of the stored mixes, on generated duels with and without fighters.
- Listing the fighters in the other order changes no mix and no figure, and two identical fighters
  are even. Both are compared exactly, on generated duels.

The report:
- The two gains and the weakest position, as the report prints them, are what the plain solver gets
  from the saved file, on generated duels and on duels/backyard.duel.
- The line about an action to keep has the right name, and comes under the right fighter.
- duels/backyard.duel has the table and the report that test/pinned.sh records, also with
  `--least 1`.

Files:
- The description in the table is the one that you gave, and the bytes survive their trip to the
  disk and back.
- The check that a table can be saved refuses the right paths. A refusal comes after any mistake in
  the description, and leaves no new file.
- A crash or a failing disk leaves the old table or the new one, and Ctrl-C leaves no other file.

Input and output:
- Descriptions and the command line are read as this page says, and a typed line is read as the
  action that it names.
- `show` and `play` make you the fighter that `--as` picks.
- Each round's screen in `play`, and the wording of the verdict, agree with a plain copy of the
  rules, on generated duels.
- The rest of the printed text and the exit codes are tested on examples.

Speed:
- Whole numbers are rarely needed: no generated matrix gets that far.
- Two duels that are hard for floating point take less than four times as long as an easy one.
- slow/largest.sh solves the largest duels, and times the slowest. Run it by hand, with the built
  program in `PROGRAM`.

## Where things are in src/

- main.stet is the command line. It hands over to solver.stet, saving.stet, report.stet and
  play.stet.
- description.stet reads a description, and duel.stet has the rules.
- solver.stet works back from the last round, and division.stet divides each round among the
  threads. payoffs.stet fills a position's matrix, and minimax.stet solves it.
- mix_table.stet has the layout of a table, numbering.stet the order of the positions, and mix.stet
  the bytes of a mix.
