#!/usr/bin/env python3
"""Checks that each entry in the folder is read, hidden or named as skipped, whatever its name."""
import os
import pathlib
import random
import re
import shutil
import subprocess

from sheet_model import both_ends

# These are the options and input for a sheet, a plan, a refused order and a bad one.
COMMANDS = [([], b"")] + [
    (["--assign"], orders) for orders in [b"ORDER,new,GW,1,1", b"ORDER,new,far,1,1", b"x"]
]


def run(folder, options, orders, stderr=subprocess.PIPE):
    command = [os.environ["PROGRAM"], folder, *options]
    return subprocess.run(command, input=orders, stdout=subprocess.PIPE, stderr=stderr, timeout=60)


def skipped_in(folder, stderr):
    """Returns the number that begins each name. There may be nothing else on standard error."""
    pattern = rf"slotmap: {folder}: (\d+)-.*: skipped, since subfolders aren't read"
    matches = [re.fullmatch(pattern, line) for line in stderr.decode().splitlines()]
    assert all(match and match[0].isprintable() for match in matches), f"{folder}: {stderr}"
    return [int(match[1]) for match in matches]


# Each entry has a circuit of its own, in the file itself or somewhere below it, unless it's empty.
ENDINGS = ["east", "a.csv", "a b", ".", "\n", "\x1b[2J", "\u2028", "\u00fc", "\udcfc", "a" * 250]
for seed in range(60):
    rng = random.Random(seed)
    folder, visible, subfolders = pathlib.Path(f"drawn{seed}"), [], []
    folder.mkdir()
    (folder / "spare.csv").write_bytes(both_ends("GW", "SPARE", 0)[0])
    for n in sorted(rng.sample(range(10), rng.randrange(8))):
        dot = rng.choice(["", "", "."])
        entry = folder / f"{dot}{n}-{rng.choice(ENDINGS)}"
        export = entry / rng.choice(["", "", "a.csv", ".a.csv", "deep/a.csv"])
        export.parent.mkdir(parents=True, exist_ok=True)
        if export == entry or rng.random() < 0.8:
            export.write_bytes(b"\n".join(both_ends("GW", f"circuit {n}", n)))
        visible += [] if dot else [n]
        subfolders += [entry] if entry.is_dir() else []

    runs = [run(folder, *command) for command in COMMANDS]
    placed = [int(n) for n in re.findall(rb"circuit (\d)\n", runs[0].stdout)]
    for got in runs[:-1]:
        assert skipped_in(folder, got.stderr) == [n for n in visible if n not in placed], got

    # Subfolders change nothing else, and aren't named if there's no sheet or plan.
    for subfolder in subfolders:
        shutil.rmtree(subfolder)
    for command, got in zip(COMMANDS, runs):
        plain = run(folder, *command)
        assert (got.returncode, got.stdout) == (plain.returncode, plain.stdout), got
        assert plain.stderr == (got.stderr if got.returncode == 2 else b""), got

# None is left out, however many there are.
folder = pathlib.Path("many")
for n in range(10_000):
    (folder / f"{n:05}-").mkdir(parents=True)
(folder / "all.csv").write_bytes(b"\n".join(both_ends("GW", "a", 0)))
for command in COMMANDS[:-1]:
    got = run(folder, *command)
    assert skipped_in(folder, got.stderr) == list(range(10_000))

    # The output and the exit code are the same if standard error is full, or nobody is reading it.
    reader, writer = os.pipe()
    os.close(reader)
    with open("/dev/full", "w") as full, open(writer, "w") as closed:
        for stderr in full, closed:
            unheard = run(folder, *command, stderr)
            assert (unheard.returncode, unheard.stdout) == (got.returncode, got.stdout), unheard
