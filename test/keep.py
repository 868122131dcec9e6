#!/usr/bin/env python3
# Runs the built program, $PROGRAM, with --keep on a real disk, and asks Linux which files it opens.
import ctypes
import os
import re
import subprocess
import time
from pathlib import Path

IN_OPEN, IN_MOVED_TO, IN_CREATE = 0x20, 0x80, 0x100
libc = ctypes.CDLL(None)
sample = (Path(__file__).parent / "samples/small.png").read_bytes()
copies = Path("tidy/.realfinal/copies")


def export(number):
    Path(f"in/volcano-v{number}.png").write_bytes(sample + bytes([number]))
    time.sleep(0.02)


def copied():
    return sorted(path.read_bytes()[-1] for path in copies.iterdir())


def watch(folder, event):
    events = libc.inotify_init1(os.O_NONBLOCK)
    assert libc.inotify_add_watch(events, os.fsencode(folder), event) >= 0
    return os.fdopen(events, "rb", buffering=0)


# Returns the numbers of the exports that a run opens. It may only make the copies that it keeps.
def read_by_run(*options):
    with watch("in", IN_OPEN) as reads, watch(copies, IN_OPEN | IN_CREATE | IN_MOVED_TO) as writes:
        command = [os.environ["PROGRAM"], "in", "tidy", "--once", "--settle", "10ms", *options]
        subprocess.run(command, check=True)
        opened = re.findall(rb"volcano-v(\d+)", reads.read(1 << 20))
        made = re.findall(rb"\0([0-9a-f]{64}\.png)\0", writes.read(1 << 20))
    assert all((copies / name.decode()).exists() for name in made)
    return sorted({int(number) for number in opened})


os.mkdir("in")
os.makedirs(copies)
for number in range(1, 31):
    export(number)
assert read_by_run("--keep", "2") == list(range(1, 31)) and copied() == [29, 30]
assert read_by_run("--keep", "2") == []
os.utime("in/volcano-v1.png")
assert read_by_run("--keep", "2") == [1] and copied() == [29, 30]

os.remove("in/volcano-v30.png")
assert read_by_run("--keep", "2") == [28] and copied() == [28, 29]

# An export that no longer gives its picture isn't tried again until it changes.
Path("in/volcano-v27.png").write_bytes(sample[:80])
assert read_by_run("--keep", "3") == [26, 27] and copied() == [26, 28, 29]
assert read_by_run("--keep", "3") == []
export(27)
assert read_by_run("--keep", "3") == [27] and copied() == [27, 28, 29]

assert read_by_run() == list(range(1, 27)) and copied() == list(range(1, 30))
assert read_by_run("--keep", "1") == [] and copied() == [29]
