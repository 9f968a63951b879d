#!/usr/bin/env python3
"""Rewrites an export in place while the built program is reading it."""
import ctypes
import os
import select

from harness import run, write_folder
from sheet_model import both_ends

IN_ACCESS = 1

# Circuits a and b share a slot in both versions. The start of one and the end of the other hide it.
a, b = both_ends("GW", "a", 0), both_ends("GW", "b", 0)
others = [line for n in range(100_000) for line in both_ends(f"GW{n}", "other", 0)]
first, second = b"\n".join(a + others + b), b"\n".join(b + others + a)

folder = write_folder("exports", {"all.csv": first})
export = folder / "all.csv"
os.utime(export, (0, 0))

libc = ctypes.CDLL(None)
reads = libc.inotify_init()
assert libc.inotify_add_watch(reads, bytes(export), IN_ACCESS) >= 0


def rewrite_during_read():
    assert select.select([reads], [], [], 60)[0], "the export was never read"
    with export.open("r+b") as file:
        file.write(second)


got = run(folder, meanwhile=rewrite_during_read)

# On a busy machine the program may have read it all before the rewrite began.
if got.out:
    assert "Slots named by more than one circuit: 1\n" in got.out, "the shared slot was missed"
    assert (got.code, got.err) == (1, "")
else:
    assert got == (2, "", "slotmap: exports: all.csv: Changed while it was read\n"), got
