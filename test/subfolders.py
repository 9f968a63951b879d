#!/usr/bin/env python3
"""Checks that each entry in the folder is read, hidden or named as skipped, whatever its name."""
import os
import random
import re
import shutil

from harness import run, write_folder
from sheet_model import both_ends

# These ask for a sheet, a plan, a plan with a refusal, and one that a bad order stops.
ORDERS = [None, "ORDER,new,GW,1,1", "ORDER,new,far,1,1", "x"]


def skipped_in(folder, stderr):
    """Returns the number that begins each name. There may be nothing else on standard error."""
    pattern = rf"slotmap: {folder}: (\d+)-.*: skipped, since subfolders aren't read"
    matches = [re.fullmatch(pattern, line) for line in stderr.splitlines()]
    assert all(match and match[0].isprintable() for match in matches), f"{folder}: {stderr}"
    return [int(match[1]) for match in matches]


# Each entry has a circuit of its own, in the file itself or somewhere below it, unless it's empty.
ENDINGS = ["east", "a.csv", "a b", ".", "\n", "\x1b[2J", "\u2028", "\u00fc", "\udcfc", "a" * 250]
for seed in range(60):
    rng = random.Random(seed)
    folder = write_folder(f"drawn{seed}", {"spare.csv": both_ends("GW", "SPARE", 0)[0]})
    visible, subfolders = [], []
    for n in sorted(rng.sample(range(10), rng.randrange(8))):
        dot = rng.choice(["", "", "."])
        entry = folder / f"{dot}{n}-{rng.choice(ENDINGS)}"
        export = entry / rng.choice(["", "", "a.csv", ".a.csv", "deep/a.csv"])
        export.parent.mkdir(parents=True, exist_ok=True)
        if export == entry or rng.random() < 0.8:
            export.write_bytes(b"\n".join(both_ends("GW", f"circuit {n}", n)))
        visible += [] if dot else [n]
        subfolders += [entry] if entry.is_dir() else []

    runs = [run(folder, orders) for orders in ORDERS]
    placed = [int(n) for n in re.findall(r"circuit (\d)\n", runs[0].out)]
    for got in runs[:-1]:
        assert skipped_in(folder, got.err) == [n for n in visible if n not in placed], got

    # Subfolders change nothing else, and aren't named if there's no sheet or plan.
    for subfolder in subfolders:
        shutil.rmtree(subfolder)
    for orders, got in zip(ORDERS, runs):
        assert run(folder, orders) == (got.code, got.out, got.err if got.code == 2 else ""), got

# None is left out, however many there are.
folder = write_folder("many", {"all.csv": b"\n".join(both_ends("GW", "a", 0))})
for n in range(10_000):
    (folder / f"{n:05}-").mkdir()
for orders in ORDERS[:-1]:
    got = run(folder, orders)
    assert skipped_in(folder, got.err) == list(range(10_000))

    # The output and the exit code are the same if standard error is full, or nobody is reading it.
    reader, writer = os.pipe()
    os.close(reader)
    with open("/dev/full", "w") as full, open(writer, "w") as closed:
        for stderr in full, closed:
            unheard = run(folder, orders, stderr)
            assert (unheard.code, unheard.out) == (got.code, got.out), unheard
