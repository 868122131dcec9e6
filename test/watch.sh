#!/bin/sh
# Runs the built watcher, $PROGRAM, beside real writers, and kills it.
set -eu
sample=$(dirname "$0")/samples/small.png
current=tidy/volcano/CURRENT.png

picture() {
  cat "$sample"
  echo "$1"
}

shows() { picture "$1" | cmp -s - "$current"; }

soon_shows() {
  for _ in $(seq 200); do
    if shows "$1"; then return; fi
    sleep 0.1
  done
  echo "the current link never showed $1"
  exit 1
}

still_shows() {
  sleep 1
  shows "$1" || { echo "the current link no longer shows $1"; exit 1; }
}

start() {
  timeout 120 "$PROGRAM" in tidy --settle 100ms &
  watcher=$!
}

stop() {
  kill "$watcher"
  wait "$watcher" || true
}

mkdir in
picture one > in/volcano-final.png
start
trap stop EXIT
soon_shows one

# The picture is whole, but its writer still has it open.
exec 3> in/volcano-final2.png
picture two >&3
still_shows one
exec 3>&-
soon_shows two

# An exporter dies halfway through overwriting the current file.
head -c 80 "$sample" > in/volcano-final2.png
still_shows two
picture three > in/.temporary
mv in/.temporary in/volcano-final2.png
soon_shows three

mv tidy/volcano/revisions/main\ 1* tidy/volcano/pinned/
soon_shows one
stop
picture four > in/volcano-final.png
start
still_shows one
rm tidy/volcano/pinned/*
soon_shows four
rm in/volcano-final.png
soon_shows three
