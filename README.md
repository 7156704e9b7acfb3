# Six Went Into the Booth

A photo booth puzzle. Six cousins sit two abreast and three deep. Before each of four flashes you
may swap two neighbours, side by side or one behind the other.

- Anyone behind a taller cousin when the flash goes is a hole from the next picture on.
- Holes hide nobody. A hole comes back when a flash catches a face through it, which takes a
  shorter cousin behind it.
- You win with every face somewhere on the strip, and six solid children at the end.

From shortest to tallest, the cousins are Ada, Bo, Cleo, Dev, Edie and Fitz.

## Playing
Build it with `stet build -o tmp/booth`.

    tmp/booth deal 1                  # who sits where. There are 67 deals, easiest first
    tmp/booth play 1 dev-fitz         # the strip so far, in strip.svg
    tmp/booth play 1 dev-fitz cleo-fitz bo-cleo ada-cleo -o won.svg
    tmp/booth play 1 d-f stay stay stay -o - > lost.svg
    tmp/booth solve 1                 # every way to win
    tmp/booth check                   # the solver confirms all the deals

A swap is two names or initials, or `stay`. `play` also tells the story on standard error. It exits
with 0 whether you win or lose, with 2 for a mistake in the command, and with 3 if it can't write.

On the strip, a hole is dark with a white edge. It's dashed if it's behind somebody taller, and lit
gold when a face is caught through it. Under each picture are the seats, with the front row at the
bottom and holes in brackets. The line-up at the foot shows how the six came out.

## What's proved
The rules library (src/rules.stet and src/strip.stet), for every seating and every plan:
- The swaps on offer are exactly the pairs of neighbours. One moves nobody else, and no cousin ever
  has two seats.
- A flash sees exactly the solid cousins with no taller solid cousin in front, and makes holes of
  the other solid ones. A hole comes back exactly when a shorter cousin behind it is seen.
- A plan is played in order, with one swap and then one flash for each picture.
- A cousin ends as a hole, or as one who came back, exactly when some flash didn't see them.
- A strip is won exactly when it has four pictures, each cousin was seen in one, and none is a hole.

The solver and the driver:
- The solver lists exactly the plans that win, once each.
- It calls a seating fair exactly when it can be won and every win hides somebody on the way. Its
  other two verdicts are exact too. `check` passes exactly when all 67 deals are fair.
- The driver's game is the one that the solver gets for the same swaps. It takes your swaps exactly
  when each is `stay` or names two cousins who are neighbours by then, and it's those two who move.

The proofs are about calls that return, and don't rule out a panic. They don't cover which command is
run, which seating a deal's number stands for, or which cousin a name stands for, and they stop
before anything is worded or drawn. All of that is only tested. That a game has at most four swaps,
and that a deal's number is from 1 to 67, is checked at run time.

## What's only tested
- **The deals.** That all 67 are in fact fair: the solver tries every game of each. They're also
  compared with a copy of the list, so that each keeps its number.
- **The rules again.** Every game from all 720 seatings is compared with a separate model, and so is
  what `solve` prints for each deal.
- **The words.** The story, the seats and captions under each picture, and the mother's note are
  compared with the model, in one game for each of the 1,083 ways that a game can stand. So are the
  line-up's faces and smiles. Nothing checks that a letter's strokes look like that letter.
- **The layers.** The outlines nest, the order of the layers agrees with the rules in every possible
  lane, and the frames and lanes are in their places.
- **The pixels.** test/pixels.py has Chromium draw five games of each deal. Each seen face is whole
  and in its lane, and nobody unseen changes a pixel. Each hole has its cousin's outline, and is
  dark, dashed or lit as it should be. Only those who came back have a different mouth. For every
  fifth deal it draws the whole page too: nothing covers a frame, every letter shows, and the line-up
  matches its names. Without Chromium this is skipped, and then nothing checks that a hole or a
  letter can be seen.
- **The command line,** including reading names and saving the strip.
