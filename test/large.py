#!/usr/bin/env python3
# Runs the built program, $PROGRAM, on a few years of one artist's work. VIDEOS sets how many.
import os
import subprocess
import time
from pathlib import Path

videos = int(os.environ.get("VIDEOS", 200))
sample = (Path(__file__).parent / "samples/small.png").read_bytes()
names = ["final", "final-blue", "final-blue-copy", "final2", "REAL final3"]


def tidy_up(what, *options):
    start = time.monotonic()
    command = [os.environ["PROGRAM"], "in", "tidy", "--once", "--settle", "10ms", *options]
    lines = subprocess.run(command, check=True, capture_output=True).stdout.splitlines()
    assert len(lines) == videos
    print(f"{what}: {time.monotonic() - start:.2f} s")


def expect(link, name):
    for video in range(videos):
        shown = Path(f"tidy/ep-{video}/{link}.png").read_bytes()
        assert shown == sample + f"{video} {name}".encode(), (video, link)


def deliver(files_each):
    tidy_up("  then delivered", "--deliver", "out")
    assert len(list(Path("out").rglob("*.png"))) == files_each * videos
    for video in range(videos):
        current = Path(f"tidy/ep-{video}/CURRENT.png").read_bytes()
        assert Path(f"out/ep-{video}.png").read_bytes() == current, video


os.mkdir("in")
for name in names:
    time.sleep(0.05)
    for video in range(videos):
        Path(f"in/ep{video} {name}.png").write_bytes(sample + f"{video} {name}".encode())

tidy_up("first run")
expect("CURRENT", "REAL final3")
expect("blue", "final-blue-copy")
deliver(3)
tidy_up("nothing new")
deliver(3)

for video in range(videos):
    os.rename(f"tidy/ep-{video}/blue.png", f"tidy/ep-{video}/pinned/blue.png")
    os.remove(f"in/ep{video} REAL final3.png")
tidy_up("every video pinned")
expect("CURRENT", "final-blue-copy")
deliver(1)

for video in range(videos):
    os.remove(f"tidy/ep-{video}/pinned/blue.png")
tidy_up("every pin released")
expect("CURRENT", "final2")
deliver(3)

for video in range(videos):
    os.rename(f"tidy/ep-{video}/blue.png", f"tidy/ep-{video}/CURRENT.png")
    os.remove(f"in/ep{video} final-blue-copy.png")
tidy_up("every CURRENT replaced")
expect("pinned/blue", "final-blue-copy")

os.remove("tidy/.realfinal/state.json")
tidy_up("records lost")
expect("CURRENT", "final-blue-copy")
expect("blue", "final-blue")
deliver(1)

for what, options, count in [
    ("trimmed", ["--keep", "1"], 2),
    ("nothing new", ["--keep", "1"], 2),
    ("brought back", [], 3),
]:
    tidy_up(what, *options)
    assert len(list(Path("tidy").glob("*/revisions/*"))) == count * videos
    assert len(os.listdir("tidy/.realfinal/copies")) == (count + 1) * videos  # with the pin
    expect("CURRENT", "final-blue-copy")
