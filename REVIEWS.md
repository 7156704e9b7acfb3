# Reviews

## 2027-01-06, after the birthday hat (6382419)
**No bug found.**

### What I tried
- **The game.** I wrote a separate model of the rules, and compared the built program with it:
  `solve` for all 67 deals, and `hint --tell` and `play` for 10,287 games. Those were every game that
  can still be won, every first mistake, and 100 random games of each deal. Each was played with and
  without a birthday, which changed only the greeting and the hats.
- **The pictures.** I ran the checks in test/pixels.js on 445 games that between them have all 656
  lanes that a deal can reach, with the hat on each cousin who is seen in each. I also looked at five
  pages: a win, an unfinished game with a tipped hat, and three losses, two of them with five holes.
- **No birthday.** 335 pages and stories match the program from before the hat, byte for byte.
- **The command line.** Deals out of range, five swaps, broken swaps, and names that are empty,
  accented, not UTF-8 or hold control characters. `--birthday` twice, with no name, and on the other
  commands. Neither a refused name nor a refused swap changed the output file.
- **Saving.** Links (dangling and looped too), a named pipe, a folder, odd file names, full and closed
  outputs, and 40 plays to one file at once, which left a whole SVG. A write that was cut short exited
  with 3 and kept the old file.

### For the owner to decide
- **`play` can overwrite a file that you never named.** If strip.svg is a link to a file in another
  folder, a plain `play 1` replaces that file and exits with 0, with no warning. NOTES.md says so, so
  it isn't a bug, but the old contents are lost. Should a link be refused unless `-o` names it?
