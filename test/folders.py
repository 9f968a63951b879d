#!/usr/bin/env python3
"""Checks that the built program reads the folder that it's given, whatever bytes are in its path."""
import os
import random
import subprocess


def run_on(folder, circuit):
    os.makedirs(folder)
    with open(folder + b"/all.csv", "w") as export:
        export.write(f"SDH,GW,{circuit},1,1-1-1\nSONET,GW,{circuit},1,1,1\n")
    return subprocess.run([os.environ["PROGRAM"], folder], capture_output=True, timeout=60)


# Stet's text stands for a byte that isn't UTF-8 with one of U+10FE80 to U+10FEFF. So these are real
# characters in and around that range, and characters that are cut short.
CHARS = [char.encode() for char in "\u00fc\ufffd\U0010fe7f\U0010fe80\U0010fefc\U0010feff\U0010ff00"]
PIECES = CHARS + [char[:-1] for char in CHARS] + [b"a", b"/a", b"\x80", b"\xfc", b"\xff"]

rng = random.Random(0)
names = [bytes([byte]) for byte in range(1, 256) if byte not in b"\n"] + PIECES
names += [b"".join(rng.choices(PIECES, k=rng.randint(2, 6))) for _ in range(200)]

for n, name in enumerate(names):
    run = run_on(b"%d-%s" % (n, name), f"circuit {n}")
    assert (run.returncode, run.stderr) == (0, b""), f"{name}: {run.stderr}"
    assert b"  circuit %d\n" % n in run.stdout, f"{name}: {run.stdout}"

# The sandbox doesn't grant a path that has a line feed in it.
run = run_on(b"a\nb", "a")
assert (run.returncode, run.stdout) == (2, b"")
assert run.stderr == b"slotmap: a\\x0ab: Permission denied\n", run.stderr
