# Reviews

## 2027-01-08, of 0daaa07
I tried the built program on ext4, with `--once` and while watching:
- 400 random histories of exports, copies, hard links, renames, deletions and moved links, each with
  and without `--keep`. They agreed on links, copies, deliveries and output, except in one (bug 4).
- 300 kills at random moments, an export that's held open, each sample picture cut at each byte,
  damaged and lost records, deleted copies, and two runs at once.
- Odd, long and non-UTF-8 names, linked and nested folders, a delivery copied into the exports, the
  edges of N, 9,000 exports, and moving 2,000 links at once.

I didn't try power cuts, a full disk, NFS, a disk that ignores case or has no birth times, another
user's files, or setting the clock back.

### Bugs, worst first
Each starts with empty folders, and a letter stands for a whole PNG. There's a run with
`--once --deliver out` after each sentence of the input. Every run exited with 0 and gave no warning.

**1. A video that was renamed by its folder loses its exports to another video.**
- Input: Export A as volcano-v1.png, B as glacier-v1.png and C as glacier-v2.png. Rename the tidy
  folder's volcano to etna. Rename the export glacier-v2.png to etna-v2.png. Export D as etna-v3.png.
- Right: etna shows D and glacier shows B, as they do if A was etna-v1.png all along. NOTES.md says "A
  rename to a known video's or another alternative's name moves the picture there."
- Seen: C and D are in glacier. It prints "glacier: etna-v3.png", out/glacier.png is D, and
  out/etna.png is still A.

**2. Renaming a subfolder of the exports splits its video, if a file there has the old title.**
- Input: Export A as volcano/volcano-final.png. Rename that subfolder to lava. Export B as
  lava/lava-final2.png.
- Right: one video, which shows B, as it does if A was volcano/final.png. README.md says "A file that's
  renamed to a new title stays in its family, and later exports with that title join it."
- Seen: B starts a second video, lava. volcano's CURRENT and out/volcano.png stay on A.
- The rename alone can split revisions too. With A as volcano/final.png and B as
  volcano/volcano-final2.png, it turns "main 2" into an alternative named volcano. main.png goes back
  to A, which is delivered again as out/compare/volcano/main.png.

**3. A dated export of a numbered episode starts a new video.**
- Input: Export A as "episode 5 final.png". Export B as "episode 5 2027-01-07.png".
- Right: episode-5 shows B. NOTES.md says "A last number of one digit, or a last date, marks a
  revision." Its exception is "vlog 2027-01-07", where only the date tells the videos apart.
- Seen: a second video, episode-5-2027-01-07, and out/episode-5.png stays on A. "episode 5 20270108
  final.png" and "episode 5 2.png" each start one too, and so does ep12_2.png after ep12.png.

**4. Deleting a hard link moves its picture to another video.**
- Input: Export G as glacier-v1.png and A as volcano-v1.png. With `ln`, give volcano-v1.png the names
  glacier-v2.png and upload.png too, as a tool that merges duplicates would. Delete upload.png.
- Right: nothing changes, as with `cp`. No file was renamed, and NOTES.md says that even a rename
  "counts as a copy while another file holds that picture under a name that fits its place".
- Seen: volcano's links and out/volcano.png are removed, though volcano-v1.png is still there. It
  prints "glacier: volcano-v1.png", and out/glacier.png is A.

**5. A title that spells another video's title and alternative is taken for that alternative.**
- Input: Export A as bear-d.png. Export B as beard/final.png, or as beard-final.png.
- Right: two videos, bear with A and beard with B. README.md says "A subfolder names the video, or else
  the start of the file's name does."
- Seen: there's no beard. B is "d 2" of bear, and replaces A in CURRENT and out/bear.png.

**6. Renaming a subfolder while `--keep` copies from it takes minutes.**
- Input: Put 9,000 tiny PNGs in done/, as "ep N v1.png" to "ep N v3.png" for 3,000 videos, and during
  the first run, with just `--once --keep 1`, rename done to old as soon as ten copies are made.
- Right: a few seconds. That run takes 1.5 s when nothing is renamed.
- Seen: 116 s. A run without `--keep` that brings the other 6,000 back takes 244 s with such a rename,
  and 3.4 s without.

### For the owner to decide
I saw each of these. They follow a written rule or limit, or could fairly be wanted, but can hurt.
- **Should a rename join a video that was exported since the last look?** With volcano-v1.png and
  volcano-v2.png known and the watcher off, export glacier-final.png, and rename volcano-v2.png to
  glacier-v1.png. "glacier" becomes a name of volcano, so glacier's picture is delivered as volcano.png.
  With a run between the two steps, there are two videos.
- **Should a name that several videos pass through stay with the first?** Rename volcano.png to
  upload.png and back, rename glacier.png to upload.png, and export over that. The new picture is
  delivered as volcano.png, and glacier goes. Likewise, once the folder untitled is renamed to volcano,
  the next Untitled-1.png is volcano's CURRENT, even after it's renamed to glacier.png.
- **Should "final" end a title even in a subfolder's name?** "The Final Boss" and "The Final Countdown"
  are one video, named "the". Also merged are "world cup final 2022" and "world cup final 2026", and
  the files "c++ tutorial final.png" and "c# tutorial final.png".
- **Should a folder that's renamed to Etna get Etna-v2.png?** Today that starts a second video, etna.
- **Should a link whose copy is gone get a warning?** Pin a picture, export over it, and delete
  .realfinal/copies. CURRENT leads nowhere, and the run prints "(pinned)" with no warning. CURRENT is
  dead too if its export was half overwritten, though an older one is whole.
- **Should a damaged copy be made again?** If one is cut short by force, CURRENT shows half a picture,
  even after its whole export is touched. Only a delivery that needs the copy warns.
- **Should a picture that's copied into pinned/ pin, or warn?** A plain `cp main.png pinned/` makes an
  ordinary file. It looks like a pin, but CURRENT moves on to the next export without a word.
- **Should `--keep` be able to leave a video with nothing?** With `--keep 1`, overwrite v1 with half a
  picture, export v2 and delete it. The links and the delivered file go, and that run prints nothing.
  This is the open question in NOTES.md. They also go, with a warning, while v1 only can't be read.
- **Should losing the records turn CURRENT back?** Export final and final2, run, overwrite final, and
  run. Deleting state.json then delivers final2 again, and `--keep 1` drops the newer picture's link.
  The warning only speaks of pins and corrections.
- **Is a touch allowed to win in this one case?** With v1 known, overwrite it, export v2 and touch v1,
  all between two looks. v1 is current, as NOTES.md says, though SPEC.md says that a touch never wins.
- **Should a copied tidy folder warn of what the original delivered?** Rename volcano to etna in the
  copy and deliver, and the old volcano.png stays beside etna.png.

These limits are as the owner has already accepted them: an overwrite before the first look counts as a
touch, a JPEG with a gap or a BMP that lacks 1,023 bytes is linked, a BMP with a black top edge is
refused, and either of two tidy folders can remove a file that both delivered.

## 2027-01-08, a second review, of 7c437da
The code is as it was above, so I looked elsewhere. These held up:
- About 1,500 runs with a full disk or a read error, at each call in turn, while a pin, a release, a
  renamed folder and new exports were waiting. Then 116 kills and errors with no way to swap two names,
  as on NFS. The next run always ended as an undisturbed one did. strace made those faults, and hid the
  birth times in one short history, so none of this was on such a disk.
- 600 random histories with links and folders moved to odd names, several at a time. No link was dead,
  no revision or untouched pin was lost, deliveries matched CURRENT, and a second run changed nothing.
- The watcher with lost events, folders that come and go, 300 nested ones, pipes, and 400 exports in a
  row. File dates from 1601 to beyond 9999, odd paths in the receipts, and 3,000 revisions of one video.
  A 1 GB PNG works too, though it takes 3 GB of memory.

I also tried about 50 sets of everyday names, and corrections followed by renames, which is where most
of the bugs are. I didn't try power cuts, a disk that ignores case, another user's files, or setting the
clock back.

### Bugs, worst first
The numbers go on from the first review's, and the inputs are run in the same way. Every run exited
with 0, and only bug 9 gave a warning.

**7. Numbered videos become one if the word before the number is one such as "update" or "a".**
- Input: Export A as "dev update 12 final.png". Export B as "dev update 13 final.png".
- Right: two videos, as with "dev diary 12" and "dev diary 13". NOTES.md says "A number before a word
  such as "final" is part of the title".
- Seen: one video, dev, with B as "main 2". A is no longer delivered, and `--keep 1` drops its link.
  The subfolders "galaxy a54" and "galaxy a55" are merged too, and so are "symphony no 5 final.png" and
  "symphony no 9 final.png".
- A correction doesn't last. After B's revision link is moved to a new folder, dev-update-13, the export
  "dev update 13 final2.png" replaces A as out/dev.png, and out/dev-update-13.png stays on B.

**8. Exports in subfolders that are named by a number leave their videos, and merge with each other.**
- Input: Export A as 101/final.png and B as 102/final.png. Export C as 101/face.png. Export D as
  102/face.png.
- Right: the videos 101 and 102, which the first run made, each gain the alternative face, as they do
  in folders named "ep 101" and "ep 102". README.md says "A subfolder names the video".
- Seen: a third video, face, in which D is a revision of C. out/101.png and out/102.png stay on A and B,
  and C is no longer delivered.

**9. Copying an old export makes it the newest, if its exporter still has it open.**
- Input: Write all of A to volcano-v1.png, and keep that open for writing. Export B as volcano-v2.png.
  With `cp`, copy volcano-v1.png to "volcano-v1 copy.png". Close volcano-v1.png.
- Right: CURRENT shows B, as it does if the file was closed at once. SPEC.md says "Copying or touching
  an old export never makes it the newest revision." The exceptions in NOTES.md are for an original that
  was never there, or that has gone.
- Seen: CURRENT and out/volcano.png go back to A, which is "main 2". They stay there after the close,
  and after the copy is deleted. The watcher goes back to A too. The only warning is that volcano-v1.png
  "is still open for writing".

**10. After a revision's link is moved, renaming its export splits the video.**
- Input: Export A as volcano-v1.png and B as oops.png. Move the link in oops/revisions/ to
  volcano/revisions/. Rename oops.png to lava.png. Export C as lava-v2.png.
- Right: volcano shows C, as it does if the correction was to move oops/main.png over volcano/main.png.
  README.md says "A file that's renamed to a new title stays in its family, and later exports with that
  title join it."
- Seen: it prints "volcano: lava.png" and "lava: lava-v2.png", and out/volcano.png stays on B.

**11. Once main is renamed, exports with its new name don't join it.**
- Input: Export A as volcano-v1.png. Rename the link main.png to red.png. Export B as volcano-red-v2.png.
- Right: one alternative, red, which shows B, as it does if the renamed link was blue.png.
- Seen: B starts the alternative red-red. red.png stays on A, which is delivered again as
  out/compare/volcano/red.png. Renaming one of red's own exports to volcano-red.png also moves it to
  red-red.

**12. In a video's subfolder, a file that's named by just a date is an alternative.**
- Input: Export A as volcano/final.png. Export B as volcano/2027-01-07.png. Export C as
  volcano/2027-01-08.png.
- Right: three revisions of main, as with "volcano 2027-01-07.png" and "final 2027-01-08.png" there.
  NOTES.md says "A last number of one digit, or a last date, marks a revision."
- Seen: three alternatives. CURRENT is right, but the outdated A and B are delivered in
  out/compare/volcano/, and `--keep 1` trims nothing. volcano/1.png and volcano/2.png are alternatives too.

### For the owner to decide
I saw each of these. They follow a written rule or limit, or could fairly be wanted, but can hurt.
- **Should exporting again under the right name mend a wrong one?** Export volcano's picture as
  glacier-v2.png by mistake, delete it, and export the same bytes as volcano-v2.png. It prints "glacier:
  volcano-v2.png", and volcano's picture is delivered as glacier.png.
- **Should a new picture that's moved in be able to rank as old?** Export to the desktop, and copy that
  in as volcano-v1.png. Export over the desktop's file, and move it in as volcano-v2.png. It's dated by
  the file's birth, so CURRENT stays on v1, with no warning.
- **Should a pin follow its exports out of untitled?** Pin final.png over final2.png, and move both into
  the subfolder volcano. The pin stays behind as untitled.png, and volcano.png is final2.
- **Should an episode's number count after "thumbnail", or in a show's subfolder?** "podcast thumbnail
  ep 12.png" and "podcast thumbnail ep 13.png" are alternatives of one video, and so are "ep 12
  final.png" and "ep 13 final.png" in podcast/. "thumbnail 100 days.png" and "thumbnail 200 days.png" are
  revisions of days. Everything in "youtube thumbnails/" is the video youtube.
- **Should more of what other programs add to a name be ignored?** "volcano (1) final.png",
  volcano@4x.png and "volcano 1440p.png" each start a video, though "volcano (1).png", volcano@2x.png and
  "volcano 1080p.png" join volcano. Dated folders, such as volcano/2027-01-07/, each start one too.
- **Should a renamed video keep its old name once another has it?** Rename the folder ep-2 to ep-3, and
  after a run, ep-1 to ep-2. The next ep2-v2.png is delivered as ep-3.png.
- **Should renaming a subfolder lose a picture whose export is half overwritten?** Its copy stands in
  until then, and is the last one. After the rename its links go, and CURRENT goes back a revision.
- **Should one export that there's no room to copy hold up every video?** The run names the copy and not
  the export, and exits with 1. Another video's deleted picture stays current and delivered. I tried this
  with a limit on the size of a file.
- **Should a link of your own in pinned/ pin, or warn?** After `ln -s ../main.png pinned/`, CURRENT moves
  on without a word. In the other direction, a backup of a pinned video's folder, made beside it with
  `cp -a`, becomes a second video and is delivered.
- **Should .jfif, .jxl and .heif files get a warning, as .heic does?** They're left out without one.
