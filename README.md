# Six Went Into the Booth

This program is a small puzzle that you play on the command line. Six cousins squeeze into a photo
booth, and anyone who is hidden from the camera becomes a cousin-shaped hole. You choose who swaps
seats, and it draws the strip of photos as an SVG that you can keep, print or give as a birthday card.

## The rules
The cousins sit two abreast and three deep. From shortest to tallest, they are Ada, Bo, Cleo, Dev,
Edie and Fitz.

- Before each of four flashes you may swap two neighbours, side by side or one behind the other.
- Anyone behind a taller cousin when the flash goes is a hole from the next picture on.
- Holes hide nobody. A hole comes back when a flash catches a face through it, which takes a
  shorter cousin behind it.
- You win with every face somewhere on the strip, and six solid children at the end.

## Playing a game
Build the program with `stet build -o tmp/booth`. Then choose one of the 67 deals, which are numbered
from the easiest, and see who sits where.

    $ tmp/booth deal 1
    Deal 1, with heights from 1 (shortest) to 6:
      back    5 Edie    3 Cleo
      middle  6 Fitz    4 Dev
      front   1 Ada     2 Bo
                camera

Give `play` the deal and your first swap. A swap is two names or initials, as in `dev-fitz` or `d-f`,
or `stay` to move nobody. It tells you what happened, and puts the holes in brackets.

    $ tmp/booth play 1 dev-fitz
    Flash 1: Dev and Fitz swap. Seen: Ada, Dev, Edie, Bo and Fitz. Cleo is hidden.
      back    5 Edie    3 (Cleo)
      middle  4 Dev     6 Fitz
      front   1 Ada     2 Bo
    3 flashes to go. Cleo is a hole. No picture of Cleo.

If you're stuck, ask for a hint.

    $ tmp/booth hint 1 dev-fitz --tell
    You can still win.
    Good moves at flash 2: 1 of 8.
    Try cleo-fitz.

The program remembers nothing between runs, so give it all your swaps each time.

    $ tmp/booth play 1 dev-fitz cleo-fitz bo-cleo ada-cleo
    Flash 1: Dev and Fitz swap. Seen: Ada, Dev, Edie, Bo and Fitz. Cleo is hidden.
    Flash 2: Cleo and Fitz swap. Seen: Ada, Dev, Edie, Bo and Fitz.
    Flash 3: Bo and Cleo swap. Seen: Ada, Dev, Edie, Bo and Fitz. Cleo comes back.
    Flash 4: Ada and Cleo swap. Seen: Cleo, Dev, Edie, Ada, Bo and Fitz.
      back    5 Edie    6 Fitz
      middle  4 Dev     2 Bo
      front   3 Cleo    1 Ada
    Six went in and six came out. You win.

Your strip is now in strip.svg, so open that in a browser. A hole is dark with a white edge. It's
dashed if it's behind somebody taller, and lit gold when a face is caught through it. Under each
picture are the seats, with the front row at the bottom. The line-up at the foot shows how the six
came out. With fewer than four swaps the game is unfinished, so its page has blank frames, and a key
in place of the line-up.

## Hints and solutions
A move is good if the game can still be won after it, and a game went wrong at its first move that
wasn't. `hint` says whether you can still win, and counts the good moves. It suggests none unless you
add `--nudge`, which names one cousin to move, or `--tell`, which gives the whole move.

If you can't win, `hint` says where the game went wrong, whom nothing could save, and what to go back
to. A cousin is saved by ending solid, with their face on the strip. A lost game explains itself: its
story ends with where it went wrong, and the mother puts a cross under that picture and names it in
her note.

`solve 1` lists every way to win deal 1. `check` confirms that every deal is fair, which means that it
can be won, but only by losing somebody for a while.

## Saving
`play` writes the page to strip.svg, and tells the story on standard error. Add `-o FILE` to write
another file, or `-o -` for standard output. It exits with 0 whether you win or lose, with 2 for a
mistake in the command, and with 3 if it can't write.

Without `-o`, `play` exits with 3 and changes nothing if strip.svg is a symbolic link, wherever it
leads. A link that you name is followed, even with `-o strip.svg`. A plain `play` does write to a
strip.svg that's a named pipe or a device, and that leaves one gap: if another program swaps in a
link for it just as `play` opens it, the link is followed.

## Birthdays
Add `--birthday NAME` to `play` to make the strip a birthday card. It takes a name or an initial, in
any case. The story starts with a line like "Happy birthday, Edie.", which is pencilled at the top of
the page too. That cousin wears a party hat in every picture that sees them, and in the line-up unless
they came out as a hole. If the hat would cover the face of somebody behind, it's tipped to one side.
The game is the same as on any other day.

## Printing
To print a card, or any other page, open the SVG in Chromium and print it. Choose A4 or Letter, upright
or landscape, and leave the other settings alone. The whole page comes out on one sheet, as large as
the margins allow, so landscape gives the larger card. That was tried in Chromium 156, by printing to
PDF, and in no other viewer.

## What's proved
`stet prove --thorough` proves these for every seating and every way to play it.

- Swaps, flashes and wins follow the rules above, and no cousin ever has two seats. A cousin ends as
  a hole, or as one who came back, exactly when some flash didn't see them.
- Your swaps are taken exactly when each is `stay` or names two cousins who are neighbours by then,
  and it's those two who move. The same swaps give the solver the same game.
- The solver lists exactly the plans that win, once each, and `check` passes exactly when all 67
  deals are fair.
- If the seating can be won, the hints find exactly where a game went wrong, what to go back to, whom
  nothing could save and which moves are good. Following them wins within four hints, and `hint` uses
  no file. The best move is the good one that leaves the most winning plans. That it's good is proved,
  but counting those plans and breaking a tie are only tested.
- In the four pictures, only the birthday cousin has the hat, and exactly when they're seen. It's
  tipped exactly when it would otherwise reach a face that's seen behind them. That a tipped hat
  clears that face is only tested, and so is the hat in the line-up.

The proofs don't rule out a crash. That a game has at most four swaps, and that a deal's number is
from 1 to 67, is checked at run time.

## What's only tested
The proofs stop before anything is worded, drawn or saved. `stet test --thorough --scripts` tests the
rest.

- Tests show that the 67 deals are in fact fair, that each keeps its number, and that none has `stay`
  as a good move, which `--nudge` relies on.
- The story, the printed hints and the page are compared with a separate model of the rules, which
  also shows that an unfinished game spoils nothing. Stories and pages get one game for each of the
  1,083 ways that a game can stand. Hints get every good move and first mistake, but only random
  moves after a mistake. The cross gets every first mistake of three deals.
- The layers of paper and the hat are checked in every possible lane. Chromium draws five games and
  two birthdays of each deal, and the whole page for every fifth deal. Without Chromium this is
  skipped, and then nothing checks that a hole, a letter or the cross can be seen. Nothing ever checks
  that a letter's strokes look like that letter.
- Chromium prints each kind of page on A4 and Letter, both ways up. One sheet of each page is compared
  with the screen, which would show a lost hat or cross, but maybe not one lost letter. Without
  Chromium this is skipped too.
- Which command is run, which cousin a name stands for and which file is written are tested on a
  simulated machine. That includes a link that's made while `play` saves an ordinary file. A script
  tries real links and a named pipe, but nothing tries a device.
