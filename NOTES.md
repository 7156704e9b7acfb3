# Notes

## Open questions about the spec
- **When is a face caught "through" a hole?** Here, only when it is inside the outline: its owner is
  behind the hole, in the same lane, and shorter. A taller cousin looks over the hole, which doesn't
  count, since the picture has to agree with the rules. So the shortest cousin can never come back.
  If a taller face counted too, all 67 deals would still be fair, but far easier: they'd have 5,219
  winning plans between them, where now they have 217.
- **What is a deal?** Not every seating can be one, as some need no loss and many can't be won. The
  deals are all the seatings that can be won, but only by losing somebody, less their mirror images.
  Of the 720 seatings, 134 are like that, 108 need no loss and 478 can't be won.
- **Does coming back at the fourth flash count?** Here it does. That cousin is a hole in the last
  picture and solid at the end, so their face has to be in an earlier one. No win of any deal depends
  on the answer, which only changes how some lost games end.

## What must always hold
1. A cousin is hidden exactly when a taller, solid cousin is in front of them, and is then a hole
   from the next picture on. A hole hides nobody.
2. A hole comes back exactly when a flash catches someone else's face through it.
3. A turn swaps at most one pair of neighbours, and there are always the same six cousins.
4. I win exactly when, after four flashes, every face is on the strip and all six are solid.
5. Every deal can be won, and never without losing somebody for a while.
6. A picture shows the whole face of everyone who the rules say was seen, and nothing of any other.
7. Those who came back smile differently, and nobody else does.

## Other rules
- A flash judges everyone at once, as they were when it went. A hole that comes back hides nobody
  and shows no face until the next flash.
- A hole keeps its seat and its height, and can be swapped like anyone else.
- Fewer than four swaps is an unfinished game with blank frames, and not a game that stays put.
- `play` replaces its output file without asking, but leaves it alone if a swap is refused. If
  that file is a link, even the default strip.svg, it replaces the file that the link points to.
- `deal`, `solve` and `check` exit with 101 if they can't print, as on a full disk.
- In the line-up, a solid cousin whose face isn't on the strip has their back turned.
- A deal keeps its number. "Easiest" means that it has the most winning plans.
