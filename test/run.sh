#!/bin/sh
# Plays every deal through the built program, $PROGRAM. It runs in an empty folder.
set -e

"$PROGRAM" check | grep -q '^All 67 deals can be won'

for deal in $(seq 1 67); do
  "$PROGRAM" solve "$deal" > solutions
  test -s solutions
  while read -r swaps; do
    "$PROGRAM" play "$deal" $swaps 2> story
    grep -q 'hidden\.' story
    grep -q 'You win\.$' story
    grep -q 'changed-smile' strip.svg
  done < solutions

  "$PROGRAM" play "$deal" stay stay stay stay -o "lost-$deal.svg" 2> story
  grep -q '^You lose\.' story
  grep -q 'class="note"' "lost-$deal.svg"

  # From that lost game, doing what the hints say wins.
  game="$deal stay stay stay stay"
  for flash in 1 2 3 4; do
    "$PROGRAM" hint $game --tell > hint
    back=$(sed -n 's/^Go back to: play //p' hint)
    game="${back:-$game} $(sed -n 's/^Try \(.*\)\.$/\1/p' hint)"
  done
  grep -qx "${game#* }" solutions
done

# Every strip is well-formed XML.
python3 -c 'import sys, xml.dom.minidom as dom; [dom.parse(name) for name in sys.argv[1:]]' ./*.svg
