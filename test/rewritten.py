#!/usr/bin/env python3
"""Rewrites an export in place while the built program is reading it."""
import ctypes
import os
import pathlib
import select
import subprocess

IN_ACCESS = 1


def both_ends(gateway, circuit):
    return f"SDH,{gateway},{circuit},1,1-1-1\nSONET,{gateway},{circuit},1,1,1\n"


# Circuits a and b share a slot in both versions. The start of one and the end of the other hide it.
others = "".join(both_ends(f"GW{n}", "other") for n in range(100_000))
first = both_ends("GW", "a") + others + both_ends("GW", "b")
second = both_ends("GW", "b") + others + both_ends("GW", "a")

export = pathlib.Path("exports/all.csv")
export.parent.mkdir()
export.write_text(first)
os.utime(export, (0, 0))

libc = ctypes.CDLL(None)
reads = libc.inotify_init()
assert libc.inotify_add_watch(reads, bytes(export), IN_ACCESS) >= 0

command = [os.environ["PROGRAM"], "exports"]
with subprocess.Popen(command, stdout=subprocess.PIPE, stderr=subprocess.PIPE, text=True) as run:
    assert select.select([reads], [], [], 60)[0], "the export was never read"
    with export.open("r+") as file:
        file.write(second)
    out, err = run.communicate(timeout=120)

# On a busy machine the program may have read it all before the rewrite began.
if out:
    assert "Slots named by more than one circuit: 1\n" in out, "the shared slot was missed"
    assert (run.returncode, err) == (1, "")
else:
    assert (run.returncode, err) == (2, "slotmap: exports: all.csv: Changed while it was read\n"), err
