# Reviews

## 2027-01-06, after the birthday hat (6382419)
**No bug found.**

### What I tried
- **The game.** I wrote a separate model of the rules, and compared the built program with it:
  `solve` for all 67 deals, and `hint --tell` and `play` for 10,287 games. Those were every game that
  can still be won, every first mistake, and 100 random games of each deal. Each was played with and
  without a birthday, which changed only the greeting and the hats.
- **The pictures.** I ran the checks in test/pixels.js on 445 games that between them have all 656
  lanes that a deal can reach, with the hat on each cousin who is seen in each. I also looked at five
  pages: a win, an unfinished game with a tipped hat, and three losses, two of them with five holes.
- **No birthday.** 335 pages and stories match the program from before the hat, byte for byte.
- **The command line.** Deals out of range, five swaps, broken swaps, and names that are empty,
  accented, not UTF-8 or hold control characters. `--birthday` twice, with no name, and on the other
  commands. Neither a refused name nor a refused swap changed the output file.
- **Saving.** Links (dangling and looped too), a named pipe, a folder, odd file names, full and closed
  outputs, and 40 plays to one file at once, which left a whole SVG. A write that was cut short exited
  with 3 and kept the old file.

### For the owner to decide
- **`play` can overwrite a file that you never named.** If strip.svg is a link to a file in another
  folder, a plain `play 1` replaces that file and exits with 0, with no warning. NOTES.md says so, so
  it isn't a bug, but the old contents are lost. Should a link be refused unless `-o` names it?

## 2027-01-06, a second look at the same program (b24a63e)
**No bug found.** I looked where the review above didn't.

### What I tried
- **The whole page.** Chromium measured the writing on 1,453 birthday pages, which between them have
  every caption and every ending that a deal can reach. None of it leaves the page, runs under the
  next picture, leaves the note's card, or touches the strip or other writing. In the 840 lost games,
  the hint, the story, the cross and the note blame the same flash.
- **By eye.** One lane for each of the 47 reachable orders of heights and holes, beside what the rules
  say of it. Four pages, shrunk to 60% or less. All 54 letters, digits and marks that those 1,453
  pages and the deal numbers use, since README.md says that nothing checks their shapes.
- **The command line.** About 65 more spellings, such as joined values, options among the swaps, an
  option where a value belongs, `--`, `010` and `+1`, and a pasted dash or carriage return. Each was
  read as meant, or refused with 2 or 3 and no file.
- **Saving.** The shell redirecting to the file that's being saved, appending through /dev/stdout and
  /dev/stderr, a slow non-blocking pipe, a hard link, a deleted working folder and a 255-letter name.
  Each of 900 plays that were sent a signal at a random moment left the old file or the whole new one.
- **Not tried:** any viewer but Chromium, as there was no other to hand.

### For the owner to decide
- **A card printed from the browser loses its fourth picture.** Make one with
  `play 1 d-f c-f b-c a-c --birthday edie -o card.svg`, open it in Chromium, and print it to PDF on
  upright A4. The right 28% is cut off, with no second sheet: the fourth picture and the deal's number
  are gone, and the greeting reads "Happy birthday, E". Upright Letter loses 26%. In landscape, both
  keep all four pictures. The SVG itself is whole and nothing promises printing, so it isn't a bug,
  but a birthday card is likely to be printed. Should the page shrink to fit the paper, or README.md
  say to print in landscape?
