# Notes

## Open questions about the spec
Should a plain `play` also refuse a strip.svg that's a named pipe or a device? It writes to them, which
leaves one gap in rule 14: if another program swaps that pipe for a link just as `play` opens it, the
link is followed. Refusing them would close the gap.

## What must always hold
1. A cousin is hidden exactly when a taller, solid cousin is in front of them, and is then a hole
   from the next picture on. A hole hides nobody.
2. A hole comes back exactly when a flash catches someone else's face through it.
3. A turn swaps at most one pair of neighbours, and there are always the same six cousins.
4. I win exactly when, after four flashes, every face is on the strip and all six are solid.
5. Every deal can be won, and never without losing somebody for a while.
6. A picture shows the whole face of everyone who the rules say was seen, and nothing of any other.
7. Those who came back smile differently, and nobody else does.
8. From any game, if I keep doing what `hint --tell` says, going back where it says to, I win.
9. I'm told that I can still win exactly when I can. The flash that's blamed is the first after which
   I couldn't, and the hint, the story, the cross and the note all blame the same one.
10. I'm told that nothing could save a cousin exactly when no way of playing on from just after that
    flash leaves them solid, with their face on the strip. What I really played later doesn't count.
11. Nothing is spoiled unasked. A plain `hint` suggests no new move, and the story and page of an
    unfinished game never say whether it can be won.
12. Only the birthday cousin ever wears a hat. They have it in every picture in which they're seen,
    and in the line-up if they came out solid. A hole has none, and keeps its usual outline.
13. A hat doesn't change the game. After its first line, the story is the same as without it, and so
    are the captions and the mother's note.
14. Unless I give `-o`, the only file that `play` replaces or adds is strip.svg itself, in the folder
    that I'm in.
15. Whatever the page shows on screen is on the printed sheet too.

## Other rules
- Only a shorter cousin's face is caught through a hole. A taller one looks over it, so Ada can
  never come back.
- Coming back at the fourth flash counts. That cousin is a hole in the last picture and solid at the
  end, so their face has to be in an earlier one.
- The 67 deals are the seatings that can be won, but only by losing somebody, less their mirror
  images. None of them ever has `stay` as a good move.
- A flash judges everyone at once, as they were when it went. A hole that comes back hides nobody
  and shows no face until the next flash.
- A hole keeps its seat and its height, and can be swapped like anyone else.
- Fewer than four swaps is an unfinished game with blank frames, and not a game that stays put.
- `play` replaces its output file without asking, but leaves it alone if a swap is refused.
- A wrong deal, name or swap is refused before a link at strip.svg is. Refusing the link prints one
  line, and no story.
- If strip.svg is an ordinary file or is missing, a link that appears there while `play` is saving is
  refused or replaced, and isn't followed.
- `deal`, `hint`, `solve` and `check` exit with 101 if they can't print, as on a full disk.
- In the line-up, a solid cousin whose face isn't on the strip has their back turned.
- A deal keeps its number. "Easiest" means that it has the most winning plans.
- `hint` reads and refuses its deal and swaps as `play` does, and writes no file. It writes moves as
  `solve` does, however they were typed, and lists cousins shortest first.
- The best move leaves the most winning plans, and ties go to the first in alphabetical order.
  `--nudge` names its shorter cousin, and `--tell` wins if both are given. A won game gets neither.
- The mother's cross is on the white border under the picture that's blamed, and clear of every
  picture. Her note always fits its card.
- On screen, the page is 1,500 by 1,020 in any window. On paper it's centred, and it leaves the
  choice of paper, direction and margins to whoever prints it.
- The key on an unfinished page shows no face, and is the same for every game.
- An upright hat would cover the face of the cousin who is one size taller, which rule 6 forbids. So
  when that cousin is seen behind the wearer, the hat is tipped to one side, at its full size.
- No hat shows for a birthday cousin who is hidden, not even its tip.
- `--birthday` reads its name as a swap does. If the name and a swap are both wrong, it's the name
  that's refused. If it's given twice, only the last counts, as with `-o`.
