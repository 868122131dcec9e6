#!/bin/sh
# Runs the built program, $PROGRAM, with --deliver on a real disk, beside real readers and writers.
set -eu
sample=$(dirname "$0")/samples/small.png

picture() {
  cat "$sample"
  echo "$1"
}

deliver() { "$PROGRAM" in tidy --once --settle 10ms --deliver out 2> warnings; }

# Names needn't be UTF-8, and a file is no kind of link. A pipe that's in the way isn't opened.
mkdir in out
mkfifo out/glacier.png
odd=$(printf 'caf\351')
for video in volcano glacier "$odd"; do picture "$video" > "in/$video.png"; done
deliver
grep -q "out/glacier.png is in the way" warnings
cmp "in/$odd.png" "out/$odd.png"
[ "$(stat -c '%F %h' out/volcano.png)" = "$(stat -c '%F 1' in/volcano.png)" ]
rm "in/$odd.png" out/glacier.png
deliver
[ ! -s warnings ]
[ ! -e "out/$odd.png" ]

# Files that the creator has open are neither replaced nor removed, so what's written later stays.
exec 3>> out/volcano.png 4>> out/glacier.png
picture two > in/volcano.png
rm in/glacier.png
deliver 3>&- 4>&-
echo edited >&4
exec 3>&- 4>&-
picture volcano | cmp - out/volcano.png
deliver
picture two | cmp - out/volcano.png
grep -aq edited out/glacier.png

# A reader finds a whole picture at every moment while the watcher replaces it.
timeout 120 "$PROGRAM" in tidy --settle 10ms --deliver out &
watcher=$!
trap 'kill "$watcher"; wait "$watcher" || true' EXIT
earlier=two
for label in three four five; do
  picture "$label" > in/volcano.png
  while cat out/volcano.png > seen; ! cmp -s seen in/volcano.png; do
    picture "$earlier" | cmp - seen
    kill -0 "$watcher"
  done
  earlier=$label
done
