#!/usr/bin/env python3
"""Compares all that the built program prints with sheet_model.py, on folders of several exports."""
import itertools
import random

from harness import Run, assert_same, run, write_folder
from inputs import damage, scatter
from sheet_model import BAD_COMMENT, BYTE_ORDER_MARK, SLOTS, both_ends, first_bad_comment, lists_of


def check(title, exports):
    """Runs the program on these exports, and returns the number of entries in each list, if any."""
    got = run(write_folder(title, exports))
    if empty := [name for name, export in exports.items() if not export]:
        message = f"slotmap: {title}: {min(empty).decode()}: The file is empty\n"
        assert_same(title, got, Run(2, "", message))
        return None
    if bad := list(filter(None, (first_bad_comment(exports[name]) for name in sorted(exports)))):
        assert (got.code, got.out) == (2, ""), f"{title}: {got}"
        assert got.err.endswith(f":{bad[0]}: {BAD_COMMENT}\n"), f"{title}: {got}"
        return None

    lists = lists_of(exports)
    report = "\n".join(f"{name}: {len(each)}\n{''.join(each)}" for name, each in lists.items())
    counts = [len(entries) for entries in lists.values()]
    assert_same(title, got, Run(int(any(counts[1:])), report, ""))
    return counts


for seed in range(10):
    rng = random.Random(seed)
    lines = [
        damage(rng, line) if rng.random() < 0.3 else line
        for n in range(3000)
        for line in both_ends(f"GW{rng.randrange(2)}", f"circuit {n}", rng.randrange(len(SLOTS)))
    ]
    assert all(check(f"damaged{seed}", scatter(rng, lines))), "the damage should reach every list"

# There are few names and slots, so records repeat, circuits cross gateways and slots are shared.
GATEWAYS = ["GW", "gw", "GW 2", "~GW"]
CIRCUITS = ["a", "A", "#9", '"10"', "\u00e9", "e\u0301"]
reached = set()
for seed in range(200):
    rng = random.Random(seed)
    lines = [b"", b"# A comment"]
    for _ in range(rng.randrange(16)):
        index = rng.choice([0, 1, 3, 62, 63, 189, len(SLOTS) - 1])
        pair = both_ends(rng.choice(GATEWAYS), rng.choice(CIRCUITS), index)
        lines += rng.choice([pair, pair, pair * 2, pair[:1], pair[1:]])
    _, disagreements, clashes, _ = check(f"crowded{seed}", scatter(rng, lines))
    reached.add((disagreements > 0, clashes > 0))
assert len(reached) == 4, "each list should be empty and not, with the other empty and not"

# Records with every kind of bad name, and others that are damaged, meet good ones in a few slots.
BAD_NAMES = ["", " ", "z\udcfcrich", "a\x1b", "a\0", "a\x7f", "\u202ea", "a,b"]
NOT_ASCII = ["GW\u00a0", "G\u200bW", "\ufeffGW", "\uff27W", "Z\u00fcrich", "Zu\u0308rich", "\u00a0"]
for seed in range(200):
    rng = random.Random(seed)
    lines = [b"# A comment"]
    for _ in range(rng.randrange(12)):
        gateway = rng.choice(rng.choice([GATEWAYS, ["GW"], ["GW"], BAD_NAMES, NOT_ASCII]))
        circuit = rng.choice(rng.choice([CIRCUITS, BAD_NAMES]))
        pair = both_ends(gateway, circuit, rng.choice([0, 62, len(SLOTS) - 1]))
        lines += rng.choice([pair, pair, pair[:1], pair[1:], [damage(rng, rng.choice(pair))]])
    check(f"misnamed{seed}", scatter(rng, lines))

# Spare records, some of them faulty, meet circuits and badly named records in a few slots.
LIKE_SPARE = ["SPARE", "SPARE", " SPARE\t", "Spare", "SPARE 1", "SPARE\0", "a", ""]
for seed in range(200):
    rng = random.Random(seed)
    lines = [b"# A comment"]
    for _ in range(rng.randrange(12)):
        gateway = rng.choice(["GW", "GW", "GW", "SPARE", rng.choice(BAD_NAMES + NOT_ASCII)])
        pair = both_ends(gateway, rng.choice(LIKE_SPARE), rng.choice([0, 62, len(SLOTS) - 1]))
        lines += rng.choice([pair, pair * 2, pair[:1], pair[1:], [damage(rng, rng.choice(pair))]])
    check(f"spare{seed}", scatter(rng, lines))

# Comments are damaged, and the first that's bad stops the run, whichever export it's in.
reached = set()
for seed in range(100):
    rng = random.Random(seed)
    lines = both_ends("GW", "a", 0) + [damage(rng, b"# A comment") for _ in range(3)]
    reached.add(check(f"comments{seed}", scatter(rng, lines)) is None)
assert reached == {True, False}

# A drop can fail after any byte of any export, or of several. Only one with no bytes stops the run.
NAMES = [b"a.csv", b"b.csv", b"c.csv"]
whole = BYTE_ORDER_MARK + b" \r\n# A\n" + b"\n".join(both_ends("GW", "a", 0))
for n, (name, size) in enumerate(itertools.product(NAMES, range(len(whole)))):
    check(f"cut{n}", dict.fromkeys(NAMES, whole) | {name: whole[:size]})

CONTENTS = [None, b"", b"\n", b"\0", whole]
for n, contents in enumerate(itertools.product(CONTENTS, repeat=len(NAMES))):
    if exports := {name: each for name, each in zip(NAMES, contents) if each is not None}:
        check(f"dropped{n}", exports)

every_slot = itertools.product(range(8), range(len(SLOTS)))
full = [line for n, index in every_slot for line in both_ends(f"GW{n}", f"circuit {index}", index)]
assert check("full", scatter(random.Random(0), full)) == [8 * 256 * 63, 0, 0, 0]

# Every slot of those gateways is marked spare, and every other one has a circuit too.
every_slot = itertools.product(range(8), range(len(SLOTS)))
spare = [line for n, index in every_slot for line in both_ends(f"GW{n}", "SPARE", index)]
half = full[0::4] + full[1::4]
assert check("marked", scatter(random.Random(0), spare + half)) == [4 * 256 * 63, 0, 0, 0]

# These would be slow if any step compared every pair.
one_slot = [line for n in range(100_000) for line in both_ends("GW", f"circuit {n}", 0)]
check("one_slot", {b"all.csv": b"\n".join(one_slot)})
check("unnamed", {b"all.csv": b"\n".join(both_ends("GW", "", 0) * 100_000 + one_slot[:2])})
check("one_circuit", {b"all.csv": b"\n".join(both_ends("GW", "a", 0) * 100_000)})
check("long_line", {b"all.csv": b"SDH,GW," + b"a" * 10_000_000 + b",1,1-1-1\n" + b"," * 10_000_000})
