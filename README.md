# Six Went Into the Booth

A photo booth puzzle. Six cousins sit two abreast and three deep. Before each of four flashes you
may swap two neighbours, side by side or one behind the other.

- Anyone behind a taller cousin when the flash goes is a hole from the next picture on.
- Holes hide nobody. A hole comes back when a flash catches a face through it, which takes a
  shorter cousin behind it.
- You win with every face somewhere on the strip, and six solid children at the end.

From shortest to tallest, the cousins are Ada, Bo, Cleo, Dev, Edie and Fitz.

## Playing
Build it with `stet build -o tmp/booth`.

    tmp/booth deal 1                  # who sits where. There are 67 deals, easiest first
    tmp/booth play 1 dev-fitz         # the strip so far, in strip.svg
    tmp/booth play 1 dev-fitz cleo-fitz bo-cleo ada-cleo -o won.svg
    tmp/booth play 1 d-f stay stay stay -o - > lost.svg
    tmp/booth play 1 d-f c-f b-c a-c --birthday edie -o card.svg
    tmp/booth hint 1 dev-fitz         # whether you can still win, or where it went wrong
    tmp/booth hint 1 --nudge          # and one cousin to move. --tell gives the whole move
    tmp/booth solve 1                 # every way to win
    tmp/booth check                   # the solver confirms all the deals

A swap is two names or initials, or `stay`. `play` also tells the story on standard error. It exits
with 0 whether you win or lose, with 2 for a mistake in the command, and with 3 if it can't write.

Without `-o`, `play` exits with 3 and changes nothing if strip.svg is a symbolic link, wherever it
leads. A link that you name is followed, even with `-o strip.svg`. A plain `play` does write to a
strip.svg that's a named pipe or a device, and that leaves one gap: if another program swaps in a
link for it just as `play` opens it, the link is followed.

On the strip, a hole is dark with a white edge. It's dashed if it's behind somebody taller, and lit
gold when a face is caught through it. Under each picture are the seats, with the front row at the
bottom and holes in brackets. The line-up at the foot shows how the six came out. An
unfinished page has a key there instead, and doesn't say whether you can still win.

## Birthdays
`play --birthday NAME` makes the strip a birthday card. It takes a name or an initial, in any case.
The story starts with a line like "Happy birthday, Edie.", which is pencilled at the top of the page
too. That cousin wears a party hat in every picture that sees them, and in the line-up unless they
came out as a hole. If the hat would cover the face of somebody behind, it's tipped to one side. The
game is the same as on any other day.

## Printing
To print a card, or any other page, open the SVG in Chromium and print it. Choose A4 or Letter, upright
or landscape, and leave the other settings alone. The whole page comes out on one sheet, as large as
the margins allow, so landscape gives the larger card. That was tried in Chromium 156, by printing to
PDF, and in no other viewer.

## Hints
A move is good if the game can still be won after it, and a game went wrong at its first move that
wasn't. `hint` counts the good moves, but suggests none unless you ask.

    $ tmp/booth hint 1 dev-fitz ada-dev stay --tell
    It went wrong at flash 2 (ada-dev). Nothing could save Ada or Cleo.
    Go back to: play 1 dev-fitz
    Good moves at flash 2: 1 of 8.
    Try cleo-fitz.

A cousin is saved by ending solid, with their face on the strip. A lost game explains itself: its
story ends with that first line, and the mother puts a cross under the picture and names it in her
note.

## What's proved
The rules library (src/rules.stet and src/strip.stet), for every seating and every plan:
- The swaps on offer are exactly the pairs of neighbours. One moves nobody else, and no cousin ever
  has two seats.
- A flash sees exactly the solid cousins with no taller solid cousin in front, and makes holes of
  the other solid ones. A hole comes back exactly when a shorter cousin behind it is seen.
- A plan is played in order, with one swap and then one flash for each picture.
- A cousin ends as a hole, or as one who came back, exactly when some flash didn't see them.
- A strip is won exactly when it has four pictures, each cousin was seen in one, and none is a hole.

The solver, and reading your swaps:
- The solver lists exactly the plans that win, once each.
- It tells correctly whether a seating can't be won, can be won with nobody hidden, or is fair: it
  can be won, but only by hiding somebody. `check` passes exactly when all 67 deals are fair.
- `play` and `hint` take your swaps exactly when each is `stay` or names two cousins who are
  neighbours by then, and it's those two who move. The same swaps give the solver the same game.

The hints (src/hints.stet), for any seating that can be won:
- A flash is blamed exactly when the game can no longer be won, and it's the first after which it
  couldn't. So a lost game always has one to blame, and a won game never does.
- A cousin is listed as beyond saving exactly when no way of playing on from that flash saves them.
- Going back keeps every move before the blamed flash, and no others.
- The moves that are counted are exactly the good ones, once each.
- The best move is the good one that leaves the most winning plans. That it's good is proved.
  Counting the plans that each move leaves, and breaking a tie, are only tested.
- From any game, going back and making the best move wins within four hints.
- `hint` uses no file.

The hat in the four pictures (src/hat.stet):
- The birthday cousin is given the hat exactly when they're seen. Nobody else is, and no hole is.
- It's tipped exactly when, upright, it would reach the face of a taller cousin who is seen behind
  them. That a tipped hat clears that face is only tested, and so is the hat in the line-up.

The proofs stop before anything is worded or drawn. So it's only tested that the story, the printed
hint and the page show what the proved code decided. The same goes for which command is run, which
seating a deal's number stands for, and which cousin a name stands for. The proofs don't rule out a
crash. That a game has at most four swaps, and that a deal's number is from 1 to 67, is checked at
run time.

## What's only tested
- **The deals.** That all 67 are in fact fair: the solver tries every game of each. They're also
  compared with a copy of the list, so that each keeps its number.
- **The rules again.** Every game from all 720 seatings is compared with a separate model, and so is
  what `solve` prints for each deal.
- **The words.** The story, the seats and captions under each picture, and the mother's note are
  compared with the model, in one game for each of the 1,083 ways that a game can stand. So are the
  line-up's faces and smiles. That's also what shows that an unfinished game spoils nothing, and has
  the key. Every note fits in five lines. Nothing checks that a letter's strokes look like that
  letter.
- **The hints as printed.** Each is compared with the model, plain and with either option, for every
  game of every deal that can be won, and every first mistake. Random games check that later moves
  change nothing. For every first mistake of three deals, the cross, the note and the story blame
  the model's flash, and the page has no cross until the game is over. No deal has `stay` as a good
  move, which `--nudge` relies on.
- **The layers.** The outlines nest, the order of the layers agrees with the rules in every possible
  lane, and the frames and lanes are in their places.
- **The birthday.** The greeting is the only change to the story and to the words on the page. In
  every possible lane and in the line-up, the hat is the only change to the drawing, and it's on the
  right cousin. Its shape keeps off every face and the outline of every hole. Chromium draws two
  birthdays of each deal, and checks that the hat shows, on the hair and about as tall as a face.
- **The pixels.** test/pixels.py has Chromium draw five games of each deal. Each seen face is whole
  and in its lane, and nobody unseen changes a pixel. Each hole has its cousin's outline, and is
  dark, dashed or lit as it should be. Only those who came back have a different mouth. For every
  fifth deal it draws the whole page too: nothing covers a frame, every letter shows, the line-up
  matches its names, the note is on its card, and the cross is on the border under the right picture.
  Without Chromium this is skipped, and then nothing checks that a hole, a letter or the cross can be
  seen.
- **Printing.** test/print.py has Chromium print won, lost and unfinished pages, with and without a
  birthday, on A4 and Letter both ways up. Each is uncut on one sheet, in proportion, and reaches the
  margins. One sheet of each page is compared with the screen, which would show a lost hat or cross,
  but maybe not one lost letter. Without Chromium this is skipped.
- **The command line,** including reading names and saving the strip. On a simulated disk with random
  files, folders and links, a plain `play` changes strip.svg itself or nothing. Nor does it follow a
  link that's made while it saves an ordinary file. test/links.sh tries real links.
