#!/usr/bin/env python3
"""Checks that the built program reads the folder that it's given, whatever bytes are in its path."""
import random

from harness import run, write_folder
from sheet_model import both_ends


def run_on(name, circuit):
    write_folder(name, {"all.csv": b"\n".join(both_ends("GW", circuit, 0))})
    return run(name)  # The name goes as it is, since a Path would drop a last slash.


# Stet's text stands for a byte that isn't UTF-8 with one of U+10FE80 to U+10FEFF. So these are real
# characters in and around that range, and characters that are cut short.
CHARS = [char.encode() for char in "\u00fc\ufffd\U0010fe7f\U0010fe80\U0010fefc\U0010feff\U0010ff00"]
PIECES = CHARS + [char[:-1] for char in CHARS] + [b"a", b"/a", b"\x80", b"\xfc", b"\xff"]

rng = random.Random(0)
names = [bytes([byte]) for byte in range(1, 256) if byte not in b"\n"] + PIECES
names += [b"".join(rng.choices(PIECES, k=rng.randint(2, 6))) for _ in range(200)]

for n, name in enumerate(names):
    got = run_on(b"%d-%s" % (n, name), f"circuit {n}")
    assert (got.code, got.err) == (0, ""), f"{name}: {got.err}"
    assert f"  circuit {n}\n" in got.out, f"{name}: {got.out}"

# The sandbox doesn't grant a path that has a line feed in it.
got = run_on(b"a\nb", "a")
assert got == (2, "", "slotmap: a\\x0ab: Permission denied\n"), got
