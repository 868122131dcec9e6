# Reviews

## 2027-01-08, of 0daaa07
I tried the built program on ext4, with `--once` and while watching:
- 400 random histories of exports, copies, hard links, renames, deletions and moved links, each with
  and without `--keep`. They agreed on links, copies, deliveries and output, except in one (bug 4).
- 300 kills at random moments, an export that's held open, each sample picture cut at each byte,
  damaged and lost records, deleted copies, and two runs at once.
- Odd, long and non-UTF-8 names, linked and nested folders, a delivery copied into the exports, the
  edges of N, 9,000 exports, and moving 2,000 links at once.

I didn't try power cuts, a full disk, NFS, a disk that ignores case or has no birth times, another
user's files, or setting the clock back.

### Bugs, worst first
Each starts with empty folders, and a letter stands for a whole PNG. There's a run with
`--once --deliver out` after each sentence of the input. Every run exited with 0 and gave no warning.

**1. A video that was renamed by its folder loses its exports to another video.**
- Input: Export A as volcano-v1.png, B as glacier-v1.png and C as glacier-v2.png. Rename the tidy
  folder's volcano to etna. Rename the export glacier-v2.png to etna-v2.png. Export D as etna-v3.png.
- Right: etna shows D and glacier shows B, as they do if A was etna-v1.png all along. NOTES.md says "A
  rename to a known video's or another alternative's name moves the picture there."
- Seen: C and D are in glacier. It prints "glacier: etna-v3.png", out/glacier.png is D, and
  out/etna.png is still A.

**2. Renaming a subfolder of the exports splits its video, if a file there has the old title.**
- Input: Export A as volcano/volcano-final.png. Rename that subfolder to lava. Export B as
  lava/lava-final2.png.
- Right: one video, which shows B, as it does if A was volcano/final.png. README.md says "A file that's
  renamed to a new title stays in its family, and later exports with that title join it."
- Seen: B starts a second video, lava. volcano's CURRENT and out/volcano.png stay on A.
- The rename alone can split revisions too. With A as volcano/final.png and B as
  volcano/volcano-final2.png, it turns "main 2" into an alternative named volcano. main.png goes back
  to A, which is delivered again as out/compare/volcano/main.png.

**3. A dated export of a numbered episode starts a new video.**
- Input: Export A as "episode 5 final.png". Export B as "episode 5 2027-01-07.png".
- Right: episode-5 shows B. NOTES.md says "A last number of one digit, or a last date, marks a
  revision." Its exception is "vlog 2027-01-07", where only the date tells the videos apart.
- Seen: a second video, episode-5-2027-01-07, and out/episode-5.png stays on A. "episode 5 20270108
  final.png" and "episode 5 2.png" each start one too, and so does ep12_2.png after ep12.png.

**4. Deleting a hard link moves its picture to another video.**
- Input: Export G as glacier-v1.png and A as volcano-v1.png. With `ln`, give volcano-v1.png the names
  glacier-v2.png and upload.png too, as a tool that merges duplicates would. Delete upload.png.
- Right: nothing changes, as with `cp`. No file was renamed, and NOTES.md says that even a rename
  "counts as a copy while another file holds that picture under a name that fits its place".
- Seen: volcano's links and out/volcano.png are removed, though volcano-v1.png is still there. It
  prints "glacier: volcano-v1.png", and out/glacier.png is A.

**5. A title that spells another video's title and alternative is taken for that alternative.**
- Input: Export A as bear-d.png. Export B as beard/final.png, or as beard-final.png.
- Right: two videos, bear with A and beard with B. README.md says "A subfolder names the video, or else
  the start of the file's name does."
- Seen: there's no beard. B is "d 2" of bear, and replaces A in CURRENT and out/bear.png.

**6. Renaming a subfolder while `--keep` copies from it takes minutes.**
- Input: Put 9,000 tiny PNGs in done/, as "ep N v1.png" to "ep N v3.png" for 3,000 videos, and during
  the first run, with just `--once --keep 1`, rename done to old as soon as ten copies are made.
- Right: a few seconds. That run takes 1.5 s when nothing is renamed.
- Seen: 116 s. A run without `--keep` that brings the other 6,000 back takes 244 s with such a rename,
  and 3.4 s without.

### For the owner to decide
I saw each of these. They follow a written rule or limit, or could fairly be wanted, but can hurt.
- **Should a rename join a video that was exported since the last look?** With volcano-v1.png and
  volcano-v2.png known and the watcher off, export glacier-final.png, and rename volcano-v2.png to
  glacier-v1.png. "glacier" becomes a name of volcano, so glacier's picture is delivered as volcano.png.
  With a run between the two steps, there are two videos.
- **Should a name that several videos pass through stay with the first?** Rename volcano.png to
  upload.png and back, rename glacier.png to upload.png, and export over that. The new picture is
  delivered as volcano.png, and glacier goes. Likewise, once the folder untitled is renamed to volcano,
  the next Untitled-1.png is volcano's CURRENT, even after it's renamed to glacier.png.
- **Should "final" end a title even in a subfolder's name?** "The Final Boss" and "The Final Countdown"
  are one video, named "the". Also merged are "world cup final 2022" and "world cup final 2026", and
  the files "c++ tutorial final.png" and "c# tutorial final.png".
- **Should a folder that's renamed to Etna get Etna-v2.png?** Today that starts a second video, etna.
- **Should a link whose copy is gone get a warning?** Pin a picture, export over it, and delete
  .realfinal/copies. CURRENT leads nowhere, and the run prints "(pinned)" with no warning. CURRENT is
  dead too if its export was half overwritten, though an older one is whole.
- **Should a damaged copy be made again?** If one is cut short by force, CURRENT shows half a picture,
  even after its whole export is touched. Only a delivery that needs the copy warns.
- **Should a picture that's copied into pinned/ pin, or warn?** A plain `cp main.png pinned/` makes an
  ordinary file. It looks like a pin, but CURRENT moves on to the next export without a word.
- **Should `--keep` be able to leave a video with nothing?** With `--keep 1`, overwrite v1 with half a
  picture, export v2 and delete it. The links and the delivered file go, and that run prints nothing.
  This is the open question in NOTES.md. They also go, with a warning, while v1 only can't be read.
- **Should losing the records turn CURRENT back?** Export final and final2, run, overwrite final, and
  run. Deleting state.json then delivers final2 again, and `--keep 1` drops the newer picture's link.
  The warning only speaks of pins and corrections.
- **Is a touch allowed to win in this one case?** With v1 known, overwrite it, export v2 and touch v1,
  all between two looks. v1 is current, as NOTES.md says, though SPEC.md says that a touch never wins.
- **Should a copied tidy folder warn of what the original delivered?** Rename volcano to etna in the
  copy and deliver, and the old volcano.png stays beside etna.png.

These limits are as the owner has already accepted them: an overwrite before the first look counts as a
touch, a JPEG with a gap or a BMP that lacks 1,023 bytes is linked, a BMP with a black top edge is
refused, and either of two tidy folders can remove a file that both delivered.
