# Notes

## Open questions
- **Should a picture move if it was exported again under the right name before this version?** Older
  records can't tell that from a revision that I placed by hand and whose own export has gone. So today
  it stays, even if it's exported under that name once more, until I move its link.

## Rules that must always hold
1. A link never shows me a half-written picture.
2. What I pinned stays the choice, and its picture is kept, until I release it, even if the records
   are lost.
3. Copying or touching an old export never makes it the newest revision, even while that export can't
   be taken yet.
4. If I delete the current file, its link falls back to the newest one that's left.
5. Each video has one current link, and each of its alternatives has one link.
6. My pins and corrections are remembered, even after a crash or a power cut.
7. My own files are never changed or removed.
8. Only a move of mine makes a pin. The program's own changes to CURRENT never do, even when it's
   killed halfway.
9. After a run with `--deliver` and no warning, each video's delivered file is the picture that its
   CURRENT shows, and no outdated file of the program's is left.
10. The creator never sees half a picture, or finds a video's file gone while it's being replaced, even
    if the program is killed.
11. A file in the delivery folder that the program didn't deliver, or that someone has changed, is never
    overwritten or removed.
12. After a run with `--keep N`, no alternative has more than N links in revisions/.
13. Trimming never changes or removes an export.
14. A picture that I export again under the right name, deleting the wrong one, ends up in the known
    video where a rename would have put it.
15. Older records still open, with my pins and corrections, and a new way of reading names moves no
    picture that's on record.

## Other rules
README.md's known bugs are exceptions to these.
- While nothing is pinned, the newest export in any of a video's alternatives is current.
- A pin outlives its file's deletion or overwriting, so links lead to copies and not to the exports.
- A file that changed before the program first saw it counts as touched, so it's dated by its birth.
  On a disk with no birth times, it counts as overwritten. So does a known file that's overwritten and
  then touched before the program has taken it, which is dated by the touch. All three can make an
  older picture the newest.
- A rename to an unknown title teaches the video another name, unless the file was untitled. Moving
  its link into a new folder takes that back.
- "final-navy" is a new video, since navy isn't a listed word.
- A BMP or a WebP that ends in zeros is refused even if it's finished. README.md gives the limit, which
  also refuses a lossy WebP with a plain background at 5K or more.
- Formats with no checksum are taken. So if an exporter dies after reserving a file's room, a JPEG
  with a gap in the middle gets a link, and so does a BMP or a WebP that lacks under a kilobyte.
- A disk that can't swap two names, such as NFS, is used. README.md says what can be lost there.
- A revision survives while any file holds it. One that's restored, or exported again byte for byte,
  keeps its old rank, so pin it to go back to it.
- A picture that was never in the exports folder counts as new when it's copied in, unless the copy
  keeps its date. So does the copy of one whose original went before the program took either, or is in
  a folder that can't be read.
- An export that's still open counts once its whole picture is new in a closed file too.
- A new picture waits, with a warning, if it has the size of an older export that couldn't be read yet,
  and another picture is dated between the two. A file that can't be opened is dated by its last touch.
- A new picture that's found in several files with the same date is placed by the one that got it
  first. If that one was overwritten, copied and then renamed between two looks, the copy places it.
- While the clock is set back to before the latest revision, new pictures rank as they arrive.
- A file that's overwritten with half a picture stands for its last whole one until it's deleted, or
  `--keep` gives up that one's copy. It does that even if it's the last copy, so pin it to keep it.
- A link's extension follows its picture's format, so CURRENT.png can become CURRENT.jpg.
- Once "volcano" is known, "volcano face" is its alternative, and "volcano part 2" another video.
- A last number of one digit, or a last date, marks a revision. One of two to four digits, as in
  "iphone 15", is part of the title unless the title is known without it. After an episode's number, or
  as a file's whole name in a subfolder, neither marks a revision (bugs 3 and 12).
- A number between a title and a word such as "final" is part of the title, unless it's a date that the
  calendar has and that would mark a revision at the end. So "rocky 2 20270107 final" is a revision of
  rocky-2, and "vlog 2027-01-07 final" is its own video.
- Such a date is written 20270107, 2027-01-07, 2027_01_07 or 2027.01.07, and not with a mix of those.
- A dated title that's on record, or such a name in a subfolder, keeps its later exports. With another
  date, or with no word such as "final" after the date, they go to the undated title.
- A name that older records have as an alternative of "the" keeps its later exports only if I gave it
  to another video, or renamed that folder. Otherwise they start their own video.
- A rename to a known video's or another alternative's name moves the picture there. It doesn't move
  one whose revision's link was moved by hand, while its own export holds it. A new name that I gave to
  main doesn't count as an alternative's (bug 11).
- While its original is there, a copy only moves an untitled picture, into a known video. No copy moves
  one whose revision's link was moved by hand, or a later export over that revision's file.
- A picture that's exported again only moves to another video, and not within its own. If its exports
  name several alternatives there, the first by name decides.
- If moving an alternative's link leaves a picture with only other videos' names, those names don't
  take it back, even if it's copied or restored under them.
- A name that I give to a video's folder is a known title, in any case or spacing, unless it already
  leads to another video. If no export uses it, it's free again once the folder has another.
- A rename that only changes the title keeps the corrections that were made under the old one, but
  may split the video (bugs 2 and 10).
- A rename is only noticed if the file still holds the same picture. It counts as a copy while
  another file holds that picture under a name that fits its place, unless that's a hard link (bug 4).
- A file that's renamed while it's open or unreadable keeps its link until it can be read. On a disk
  with no birth times, a deletion may be mistaken for that while a new export is open.
- Later exports over a file follow its revision's link, if that was moved by hand. A video that loses
  its last picture to a correction hands over all its names, which still place new exports, but no
  longer move a renamed one out of another video.
- A pin stays with its video when the picture is given to another, and moving the pinned video's
  folder or current link doesn't take the picture back.
- Hidden files, symbolic links and files without a picture's extension aren't exports. TIFF, AVIF and
  HEIC files are left out with a warning, since they aren't checked for completeness.
- A new pin replaces the old one. Of several links that arrive in pinned/ at once, the last by name wins.
- A link that's copied over CURRENT, or renamed to CURRENT with no picture's extension, pins nothing.
- What CURRENT "already shows" is what it showed at the last look. After a refresh that was cut short,
  that's both the picture before it and the one that it was to get, until the next refresh. Until
  then, a link that it had removed or not yet made can also be taken for one that went over CURRENT, so
  a copy there, or a move of a picture that was just changing videos, can pin.
- Moves between two looks are judged by where the links end up. So a link that's moved over another
  and then on again merges nothing, and a video's folder counts as renamed if it has no links left
  and one from its revisions/ is in a new video's revisions/.
- Deleted links and video folders are made again, and deleting a video's folder keeps its pin.
- A link that's copied anywhere but into pinned/, or moved where it means nothing, is removed.
- A file of the artist's that's where a link should go is left alone, with a warning.
- So is a folder that can't be read, or another tidy folder. If the program's own links are in it, no
  link is changed until that's mended.
- A file that's saved over a link just as the link is changed is moved aside and put back. If the
  program is killed in between, the next run names it "recovered 1".
- In .realfinal/copies, only files that are named like the program's copies or its unfinished saves
  are removed. An edit that's forced into a read-only copy goes when that copy does.
- No two of the exports, tidy and delivery folders may be the same, or one inside the other (exit code
  2). Only one run can use a tidy folder at a time.
- Missing records get a warning if the tidy folder has any of the program's links or copies. A pin
  with no link in pinned/ at that time, as in a video's folder that was just deleted, goes with them.
- If pinned/ then has several links, one that CURRENT doesn't show counts as the newer pin. That can
  bring the old pin back, if the last run was killed just as it replaced that one.
- A restored pin's picture that no readable export holds joins the pin's video, as the alternative
  that its link names. It ranks as the oldest if it's found among the exports later.
- While the records are missing, an unreadable folder that could be a video's or its pinned/ is a
  disk failure, and no link is changed. lost+found is never taken for one.
- A damaged state file, or a watched folder that's moved or removed, stops the program (exit code 1).
  After other disk failures the watcher tries again. It also looks every 30 seconds unprompted, and
  may only then notice that a folder has gone.
- A delivered file that a run has found edited is no longer the program's, even if the edit is undone,
  until it has the right bytes for its name. It only gets a warning while that name is needed.
- A delivered file that can't be read, or that's open for writing when it has to change, counts as in
  the way (exit code 0), and is still the program's afterwards.
- A file that can't be delivered doesn't hold up the others (exit code 1). That includes a name that
  the disk refuses, and a linked picture whose copy in the tidy folder is gone or was edited.
- A picture is delivered even if something of the artist's is in the way of its link.
- The delivery folder itself may be a link. An empty folder in it stays, unless it held a delivered file.
- An old delivered name waits, with a warning, until its successor can be delivered. So volcano.png
  stays while someone's file is in the way of volcano.jpg.
- With `--keep`, a pinned picture that's older than the N newest has its copy and its link in pinned/,
  but none in revisions/.
- A trimmed revision is copied from its export again in the look that needs it, as after a deletion or
  a correction, or when a link to it that was put aside is moved into pinned/.
- If no export can give that picture back, it keeps its number but gets no link, and the next newest
  takes its place. An export that can't be read gets a warning, and is tried at each look (exit code 0).
