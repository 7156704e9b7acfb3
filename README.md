# Six Went Into the Booth

A photo booth puzzle. Six cousins sit two abreast and three deep. Before each of four flashes you
may swap two neighbours, side by side or one behind the other.

- Anyone behind a taller cousin when the flash goes is a hole from the next picture on.
- Holes hide nobody. A hole comes back when a flash catches a face through it, which takes a
  shorter cousin behind it.
- You win with every face somewhere on the strip, and six solid children at the end.

From shortest to tallest, the cousins are Ada, Bo, Cleo, Dev, Edie and Fitz.

## Playing
Build it with `stet build -o tmp/booth`.

    tmp/booth deal 1                  # who sits where. There are 67 deals, easiest first
    tmp/booth play 1 dev-fitz         # the strip so far, in strip.svg
    tmp/booth play 1 dev-fitz cleo-fitz bo-cleo ada-cleo -o won.svg
    tmp/booth play 1 d-f stay stay stay -o - > lost.svg
    tmp/booth solve 1                 # every way to win
    tmp/booth check                   # the solver confirms all the deals

A swap is two names or initials, or `stay`. `play` also tells the story on standard error. It exits
with 0 whether you win or lose, with 2 for a mistake in the command, and with 3 if it can't write.

On the strip, a hole is dark with a white edge. It's dashed if it's behind somebody taller, and lit
gold when a face is caught through it. Under each picture are the seats, with the front row at the
bottom and holes in brackets. The line-up at the foot shows how the six came out.

## What's proved
For the rules library (src/rules.stet and src/strip.stet), which the driver and the solver share:
- The swaps on offer are exactly the pairs of neighbours. One moves nobody else, and no cousin ever
  has two seats.
- A flash sees exactly the solid cousins with no taller solid cousin in front, and makes holes of
  the other solid ones. A hole comes back exactly when a shorter cousin behind it is seen.
- A strip is won exactly when it has four pictures, each cousin was seen in one, and none is a hole.

And the solver lists exactly the plans that win when they're played.

## What's only tested
- Every deal can be won, and only by losing somebody. The solver tries every game of all 67.
- Playing a plan in order, and telling who was lost: every game from all 720 seatings is compared
  with a separate model.
- The picture agrees with the rules. The outlines are checked to nest, and the order of the layers
  is checked for every possible lane. test/pixels.py has Chromium draw four games of each deal, and
  checks that each seen face is whole and that nobody unseen changes a pixel.
- The changed smiles, the captions, the mother's note and the command line.
