#!/bin/sh
# Runs the built program, $PROGRAM, on a real disk, for the file times that a fake one doesn't have.
set -eu
sample=$(realpath "$(dirname "$0")/samples/small.png")

export_picture() {
  { cat "$sample"; echo "$1"; } > "$1"
  sleep 0.05
}

expect_current() {
  "$PROGRAM" in tidy --once --settle 10ms
  cmp tidy/untitled/CURRENT.png "$1"
}

mkdir in
export_picture backup.png
export_picture in/final.png
export_picture in/final-blue-copy.png
export_picture in/final2.png

# Before the program has seen the files, only their birth times can show up a touch.
if [ "$(stat -c %W in/final.png)" != 0 ]; then touch in/final.png; fi
cp in/final.png in/final3.png
expect_current in/final2.png
cmp tidy/untitled/blue.png in/final-blue-copy.png

touch -d '+10 years' in/final.png
cp -p backup.png in/final4.png
expect_current in/final2.png

echo more >> in/final.png
expect_current in/final.png
rm in/final.png
expect_current in/final2.png

# Names needn't be UTF-8, and the tidy folder works wherever it's moved.
odd=$(printf 'caf\351')
export_picture "in/$odd final.png"
expect_current in/final2.png
expect_current in/final2.png
mv tidy shared
cmp "shared/$odd/CURRENT.png" "in/$odd final.png"

# On ext4 a new file gets a deleted one's inode number, and it's still dated by its birth.
mkdir -p reused/in
cd reused
export_picture in/final.png
export_picture in/final2.png
expect_current in/final2.png
rm in/final.png
export_picture in/final3.png
export_picture in/final4.png
if [ "$(stat -c %W in/final3.png)" != 0 ]; then touch in/final3.png; fi
expect_current in/final4.png

# An export over an old file is the newest, even if it's renamed before its writer has closed it.
exec 3> in/final2.png
{ cat "$sample"; echo again; } >&3
mv in/final2.png in/final5.png
expect_current in/final4.png
exec 3>&-
expect_current in/final5.png

# A deletion falls back at once, even if a file that's being written gets the inode number.
rm in/final5.png
if [ "$(stat -c %W in/final4.png)" != 0 ]; then exec 3> in/final6.png; fi
expect_current in/final4.png
exec 3>&-

# A copy stays old while its original is still open, and afterwards.
exec 3> in/final7.png
{ cat "$sample"; echo open; } >&3
expect_current in/final4.png
export_picture in/final8.png
expect_current in/final8.png
cp in/final7.png "in/final7 copy.png"
expect_current in/final8.png
exec 3>&-
expect_current in/final8.png
