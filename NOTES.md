# Notes
"I" is the artist. A look is one pass over the folders: a run with `--once` makes one, and the watcher
makes one after each change.

## Rules that must always hold
1. A link never shows me a half-written picture.
2. What I pinned stays the choice, and its picture is kept, until I release it, even if the records
   are lost.
3. Copying or touching an old export never makes it the newest revision, even while that export can't
   be taken yet.
4. If I delete the current file, its link falls back to the newest one that's left.
5. Each video has one current link, and each of its alternatives has one link.
6. My pins and corrections are remembered, even after a crash or a power cut.
7. My own files are never changed or removed.
8. Only a move of mine makes a pin. The program's own changes to CURRENT never do, even when it's
   killed halfway.
9. After a run with `--deliver` and no warning, each video's delivered file is the picture that its
   CURRENT shows, and no outdated file of the program's is left.
10. The creator never sees half a picture, or finds a video's file gone while it's being replaced, even
    if the program is killed.
11. A file in the delivery folder that the program didn't deliver, or that someone has changed, is never
    overwritten or removed.
12. After a run with `--keep N`, no alternative has more than N links in revisions/.
13. Trimming never changes or removes an export.
14. A picture that I export again under the right name, deleting the wrong one, ends up in the known
    video where a rename would have put it.
15. Older records still open, with my pins and corrections, and a new way of reading names moves no
    picture that's on record.

## Other rules
These add to SPEC.md and README.md, whose known bugs are exceptions to them.

### Which files count
- Hidden files, symbolic links and files without a picture's extension aren't exports. TIFF, AVIF and
  HEIC files are left out with a warning, since they aren't checked for completeness.
- A file that's overwritten with half a picture stands for its last whole one until it's deleted, or
  `--keep` gives up that one's copy. It does that even if it's the last copy, so pin it to keep it.

### Which picture is newest
- A revision that's restored, or exported again byte for byte, keeps its old rank, so pin it to go back
  to it.
- A file is dated by its birth until the program has seen it. It's dated by its last touch on a disk with
  no birth times, if it can't be opened, or if it's a known file that's overwritten and then touched
  before the program has taken it. Each of these can make an older picture the newest.
- A picture that was never in the exports folder counts as new when it's copied in, unless the copy
  keeps its date. So does the copy of one whose original went before the program took either.
- An export that's still open counts once its whole picture is new in a closed file too.
- While the clock is set back to before the latest revision, new pictures rank as they arrive.

### Titles, numbers and dates in names
- Once "volcano" is known, "volcano face" is its alternative, and "volcano part 2" another video.
  "final-navy" is a new video, since navy isn't a listed word.
- A last number of one digit marks a revision. One of two to four digits, as in "iphone 15", is part of
  the title unless the title is known without it. Before a word such as "final", any number but a date
  is part of the title.
- A date marks a revision at the end of a name or before a word such as "final", unless it follows a
  word such as "vlog". So "rocky 2 20270107 final" is a revision of rocky-2, and "vlog 2027-01-07 final"
  is its own video. Before "final", it has to be in the calendar, and not mix its separators.
- A name that I give to a video's folder is known in any case or spacing. If no export uses it, it's
  free again once the folder has another.

### Renamed and copied exports
- A rename is only noticed if the file still holds the same picture, and it counts as a copy while
  another file holds that picture under a name that fits its place. A file that's renamed while it's open
  or unreadable keeps its link until it can be read. On a disk with no birth times, a deletion may be
  mistaken for that while a new export is open.
- A rename to an unknown title keeps the corrections that were made under the old one, and moving the
  picture's link into a new folder takes the new title back. An untitled file starts a video instead. A
  rename to another alternative's name moves the picture there.
- While its original is there, a copy only moves an untitled picture, into a known video. Once the
  original has gone, copies only move it to another video, and not within its own. If they name several
  alternatives there, the first by name decides.
- A new picture that's found in several files with the same date is placed by the one that got it
  first. If that one was overwritten, copied and then renamed between two looks, the copy places it.

### Corrections
- If I've moved a revision's link, later exports over its file follow it. No copy moves those pictures,
  and nor does renaming that file while it holds one.
- If moving an alternative's link leaves a picture with only other videos' names, those names don't
  take it back, even if it's copied or restored under them.
- A video that loses its last picture to a correction hands over all its names. They still place new
  exports, but no longer move a renamed one out of another video.
- Moves between two looks are judged by where the links end up. So a link that's moved over another
  and then on again merges nothing, and a video's folder counts as renamed if it has no links left
  and one from its revisions/ is in a new video's revisions/.

### Pins
- Of several links that arrive in pinned/ at once, the last by name wins.
- A pin stays with its video when the picture is given to another, and moving the pinned video's
  folder or current link doesn't take the picture back. Deleting a video's folder keeps its pin.
- A link that's copied over CURRENT, or renamed to CURRENT with no picture's extension, pins nothing.
- What CURRENT "already shows" is what it showed at the last look. After a look that was cut short,
  that's both the picture before it and the one that it was to get, until the next look. Until then, a
  link that it had removed or not yet made can also be taken for one that went over CURRENT, so a copy
  there, or a move of a picture that was just changing videos, can pin.

### The tidy folder
- A link's extension follows its picture's format, so CURRENT.png can become CURRENT.jpg.
- A link that's copied anywhere but into pinned/, or moved where it means nothing, is removed.
- A file of mine that's where a link should go is left alone, with a warning. So is a folder that can't
  be read, or another tidy folder. If the program's own links are in such a folder, no link is changed
  until that's mended.
- A file that's saved over a link just as the link is changed is moved aside and put back. If the
  program is killed in between, the next run names it "recovered 1".
- In .realfinal/copies, only files that are named like the program's copies or its unfinished saves
  are removed. An edit that's forced into a read-only copy goes when that copy does.

### Trimming
- A pinned picture that's older than the N newest has no link in revisions/.
- A trimmed revision is also copied again after a correction that needs it, or when a link to it that
  was put aside is moved into pinned/.
- If no export can give that picture back, it keeps its number. An export that can't be read is tried
  at each look (exit code 0).

### Deliveries
- A delivered file that a run has found edited is no longer the program's, even if the edit is undone,
  until it has the right bytes for its name. It only gets a warning while that name is needed.
- A delivered file that can't be read, or that's open for writing when it has to change, counts as in
  the way (exit code 0), and is still the program's afterwards.
- A file that can't be delivered doesn't hold up the others (exit code 1). That includes a name that
  the disk refuses, and a linked picture whose copy in the tidy folder is gone or was edited.
- An old delivered name waits, with a warning, until its successor can be delivered. So volcano.png
  stays while someone's file is in the way of volcano.jpg.
- A picture is delivered even if something of mine is in the way of its link.
- The delivery folder itself may be a link. An empty folder in it stays, unless it held a delivered file.

### Lost records
- Missing records only get a warning if the tidy folder has any of the program's links or copies. A pin
  with no link in pinned/ at that time, as in a video's folder that was just deleted, goes with them.
- If pinned/ then has several links, one that CURRENT doesn't show counts as the newer pin. That can
  bring the old pin back, if the last run was killed just as it replaced that one.
- A restored pin's picture that no readable export holds joins the pin's video, as the alternative
  that its link names. It ranks as the oldest if it's found among the exports later.
- While the records are missing, an unreadable folder that could be a video's or its pinned/ is a
  disk failure, and no link is changed. lost+found is never taken for one.

### Older records
- A dated title that's on record, or such a name in a subfolder, keeps its later exports. With another
  date, or with no word such as "final" after the date, they go to the undated title.
- A name that older records have as an alternative of "the" keeps its later exports only if I gave it
  to another video, or renamed that folder. Otherwise they start their own video.
- A picture that I exported again under the right name, before the program acted on that, stays until
  I move its link.

### Stopping and trying again
- A damaged state file, or a watched folder that's moved or removed, stops the program (exit code 1).
  After other disk failures the watcher tries again. It also looks every 30 seconds unprompted, and
  may only then notice that a folder has gone.
- Only one run can use a tidy folder at a time.
