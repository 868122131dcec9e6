# Notes

## Open questions
- **Which alternative is a video's current choice while nothing is pinned?** The spec doesn't say.
  Today it's the newest export in any of the video's alternatives.
- **What if the pinned file is deleted or overwritten?** "A pinned choice stays" and "deleting falls
  back" disagree. Today the pin wins, so links lead to read-only copies and not to the exports.

## Rules that must always hold
1. A link never shows me a half-written picture.
2. What I pinned stays the choice until I release it.
3. Copying or touching an old export never makes it the newest revision.
4. If I delete the current file, its link falls back to the newest one that's left.
5. Each video has one current link, and each of its alternatives has one link.
6. My pins and corrections are remembered, even after a crash or a power cut.
7. My own files are never changed or removed.
