#!/bin/sh
# Has the built program, $PROGRAM, save among real links. It runs in an empty folder.
set -e

mkdir papers mine
echo 'my essay' > papers/essay.txt
"$PROGRAM" play 1 -o - > page 2> story
cd mine

# A link is refused, and nothing changes.
for target in ../papers/essay.txt ../papers/new.txt /dev/stdout /dev/null; do
  ln -s "$target" strip.svg
  status=0
  "$PROGRAM" play 1 > ../printed 2> ../said || status=$?
  echo "a link to $target: exit status $status"
  test "$(cat ../papers/essay.txt)" = 'my essay'
  test "$(ls -A ../papers)" = essay.txt
  test "$(ls -A)" = strip.svg
  test "$(readlink strip.svg)" = "$target"
  test "$status" = 3
  test ! -s ../printed
  test "$(cat ../said)" = 'booth: strip.svg is a link, so use -o to name the file to write'
  rm strip.svg
done

# An ordinary strip.svg is replaced, even in a folder that was reached through a link. If it's a
# hard link, its other name keeps what it had.
ln ../papers/essay.txt strip.svg
ln -s mine ../shortcut
(cd ../shortcut && "$PROGRAM" play 1 2> ../said)
cmp strip.svg ../page
test "$(cat ../papers/essay.txt)" = 'my essay'
rm strip.svg

# A named pipe isn't a link, so the page goes down it.
mkfifo strip.svg
timeout 60 cat strip.svg > ../piped &
timeout 60 "$PROGRAM" play 1 2> ../said
wait
cmp ../piped ../page
rm strip.svg

# -o names the file, so its link is followed.
ln -s ../papers/essay.txt strip.svg
"$PROGRAM" play 1 -o strip.svg 2> ../said
test -L strip.svg
cmp ../papers/essay.txt ../page
