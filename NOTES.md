# Notes

## What must always hold
1. A cousin is hidden exactly when a taller, solid cousin is in front of them, and is then a hole
   from the next picture on. A hole hides nobody.
2. A hole comes back exactly when a flash catches someone else's face through it. Only a shorter
   cousin's face is caught, since a taller one looks over it, so Ada can never come back.
3. A turn swaps at most one pair of neighbours, and there are always the same six cousins.
4. I win exactly when, after four flashes, every face is on the strip and all six are solid.
5. Every deal can be won, and never without losing somebody for a while.
6. A picture shows the whole face of everyone who the rules say was seen, and nothing of any other.
7. Those who came back smile differently, and nobody else does.
8. From any game, if I keep doing what `hint --tell` says, going back where it says to, I win.
9. I'm told that I can still win exactly when I can. The flash that's blamed is the first after which
   I couldn't, and the hint, the story, the cross and the note all blame the same one.
10. I'm told that nothing could save a cousin exactly when no way of playing on from just after that
    flash leaves them solid, with their face on the strip. What I really played later doesn't count.
11. Nothing is spoiled unasked. A plain `hint` suggests no new move, and the story and page of an
    unfinished game never say whether it can be won. That page's key shows no face, and is the same
    for every game.
12. Only the birthday cousin ever wears a hat. They have it in every picture in which they're seen,
    and in the line-up if they came out solid. Not even its tip shows while they're hidden, and a
    hole has none and keeps its usual outline. When the cousin who is one size taller is seen behind
    them, the hat is tipped clear of that face, at its full size. It doesn't change the game: the
    story after its first line, the captions and the mother's note are the same as without it.
13. Unless I give `-o`, the only file that `play` replaces or adds is strip.svg itself, in the folder
    that I'm in. A link there is refused, with one line and no story, and one that appears while
    `play` is saving is refused or replaced. The one exception is a link that's swapped in for a
    named pipe or a device just as `play` opens it.
14. Whatever the page shows on screen is on the printed sheet too.

## Other rules
- A flash judges everyone at once, as they were when it went. A hole that comes back hides nobody
  and shows no face until the next flash.
- Coming back at the fourth flash counts. That cousin is a hole in the last picture and solid at the
  end, so their face has to be in an earlier one.
- A hole keeps its seat and its height, and can be swapped like anyone else.
- The 67 deals are the seatings that can be won, but only by losing somebody, less their mirror
  images. None of them ever has `stay` as a good move. A deal keeps its number, and "easiest" means
  that it has the most winning plans.
- `play` replaces its output file without asking, but leaves it alone if the command is refused.
- A wrong `--birthday` name is refused before a wrong swap, and any mistake in the command before a
  link at strip.svg.
- If `--birthday` or `-o` is given twice, only the last counts.
- `deal`, `hint`, `solve` and `check` exit with 101 if they can't print, as on a full disk.
- `hint` reads and refuses its deal and swaps as `play` does. It writes moves as `solve` does,
  however they were typed, and lists cousins shortest first.
- A tie for the best move goes to the first in alphabetical order. `--nudge` names that move's
  shorter cousin, and `--tell` wins if both are given. A won game gets neither.
- In the line-up, a solid cousin whose face isn't on the strip has their back turned.
- The mother's cross is on the white border, and clear of every picture. Her note always fits its
  card.
- On screen, the page is 1,500 by 1,020 in any window. On paper it's centred, and it leaves the
  choice of paper, direction and margins to whoever prints it.
