#!/bin/sh
# Plays every deal through the built program, $PROGRAM. It runs in an empty folder.
set -e

"$PROGRAM" check | grep -q '^All 67 deals can be won'

for deal in $(seq 1 67); do
  "$PROGRAM" solve "$deal" > solutions
  test -s solutions
  while read -r swaps; do
    "$PROGRAM" play "$deal" $swaps 2> story
    grep -q 'hidden\.' story
    grep -q 'You win\.$' story
    grep -q 'changed-smile' strip.svg
  done < solutions

  "$PROGRAM" play "$deal" stay stay stay stay -o "lost-$deal.svg" 2> story
  grep -q '^You lose\.' story
  grep -q 'class="note"' "lost-$deal.svg"
done

# Every strip is well-formed XML.
python3 -c 'import sys, xml.dom.minidom as dom; [dom.parse(name) for name in sys.argv[1:]]' ./*.svg
