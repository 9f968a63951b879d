#!/usr/bin/env python3
"""Compares the built program's plans with plan_model.py, and then adds each to its exports."""
import collections
import itertools
import random
import re

from harness import Run, assert_same, run, write_folder
from inputs import damage, joined, order, scatter
from plan_model import orders_in, plan_for
from sheet_model import SLOTS, both_ends

reached = collections.Counter()


def sheet_in(folder):
    """Returns the VC-4 and the row of each circuit at each gateway, and the lines of the lists."""
    sheet, _, lists = run(folder).out.partition("\nCircuits whose ends disagree")
    rows = {}
    for line in sheet.split("\n"):
        if heading := re.fullmatch(r"(.*): VC-4 (\d+) = STS-3c \d+ \(STS-1 \d+ to \d+\)", line):
            gateway, vc4 = heading[1], int(heading[2])
        elif re.match(r"  \d", line):
            rows[gateway, line[31:]] = vc4, line
    return rows, [line for line in lists.split("\n")[1:] if line]


def check_adding(folder, orders, plan):
    """Checks what must hold of any plan, by the program's own sheets and not by the model."""
    rows, listed = sheet_in(folder)
    (folder / "plan.csv").write_bytes(plan.encode())
    new_rows, new_listed = sheet_in(folder)
    assert rows.items() <= new_rows.items(), f"{folder}: a circuit was moved or taken off"
    assert not collections.Counter(new_listed) - collections.Counter(listed), f"{folder}: listed"

    filled = re.findall("^# (.*): filled$", plan, re.MULTILINE)
    wanted = {(at, circuit): vc4s for circuit in filled for at, vc4s in orders[circuit].items()}
    assert new_rows.keys() == rows.keys() | wanted.keys(), f"{folder}: the wrong circuits"
    assert all(first <= new_rows[key][0] <= last for key, (first, last) in wanted.items()), folder

    # The plan keeps its circuits in those slots by itself, once the other exports are gone.
    for export in folder.iterdir():
        if export.name != "plan.csv":
            export.unlink()
    own_rows, _ = sheet_in(folder)
    assert own_rows == {key: new_rows[key] for key in wanted}, f"{folder}: the plan lost a slot"


def check(title, exports, text, expected=None):
    folder = write_folder(title, exports)
    got, orders = run(folder, text), orders_in(text)
    if isinstance(orders, int):
        assert (got.code, got.out) == (2, ""), f"{title}: {got}"
        assert got.err.startswith(f"slotmap: line {orders} of "), f"{title}: {got}"
        reached["a bad line"] += 1
        return

    code, plan = expected or plan_for(exports, orders, reached)
    assert_same(title, got, Run(code, plan, ""))
    check_adding(folder, orders, got.out)


# Each gateway has a VC-4 that's nearly full, and records of every kind meet in the slots around it.
GATEWAYS = ["GW", "gw", "#GW 2"]
CIRCUITS = ["a", "A", "#9", '"10"', "\u00e9", "e\u0301", "\ufeffb", "b\u00a0", "c d", "ORDER"]
for seed in range(500):
    rng = random.Random(seed)
    vc4 = rng.choice([1, 2, 255])
    start, lines = 63 * (vc4 - 1), [b"# A comment"]
    for gateway in rng.sample(GATEWAYS, rng.choice([2, 3, 3])):
        for index in rng.sample(range(start, start + 63), rng.randint(58, 63)):
            lines += both_ends(gateway, f"old {index}", index)
    for _ in range(rng.randrange(16)):
        index = start + rng.choice([0, 62, 63, 64, 65, 66, 84, 125])
        pair = both_ends(rng.choice(GATEWAYS), rng.choice(CIRCUITS + [""]), index)
        lines += rng.choice([pair, pair * 2, pair[:1], pair[1:], [damage(rng, pair[0])]])

    ranges = [(vc4, vc4), (vc4, vc4), (vc4, vc4 + 1), (vc4 + 1, 256), (1, 256)]
    orders = []
    for circuit in rng.sample(CIRCUITS + [f"old {start}"], rng.randrange(12)):
        crossed = rng.sample(GATEWAYS, rng.randint(1, 3))
        orders.append(order(circuit, [(at, *rng.choice(ranges)) for at in crossed]))
    check(f"crowded{seed}", scatter(rng, lines), joined(rng, orders))

# Spare records meet the others in a few slots, and are often all that makes a gateway known.
for seed in range(200):
    rng = random.Random(seed)
    lines = [b"# A comment"]
    for _ in range(rng.randrange(10)):
        circuit = rng.choice(["SPARE", "SPARE", "SPARE", "Spare", "a", ""])
        pair = both_ends(rng.choice(GATEWAYS), circuit, rng.choice([0, 1, 2, 63]))
        lines += rng.choice([pair, pair * 2, pair[:1], pair[1:], [damage(rng, pair[0])]])

    orders = []
    for circuit in rng.sample(["Spare", "SPARE 1", "a", "b"], rng.randint(1, 4)):
        crossed = rng.sample(GATEWAYS, rng.randint(1, 2))
        orders.append(order(circuit, [(at, rng.choice([1, 1, 2]), 2) for at in crossed]))
    check(f"spare{seed}", scatter(rng, lines), joined(rng, orders))

# One line is damaged, perhaps several times, and its gateway's name is the start of another's.
NEIGHBORS = ["GW", "GW1", "gw"]
for seed in range(400):
    rng = random.Random(seed)
    line = rng.choice(both_ends(rng.choice(["GW", " GW1\t"]), rng.choice(["a", "", "SPARE"]), 0))
    for _ in range(rng.randint(1, 3)):
        line = damage(rng, line)
    lines = [line] + [record for at in NEIGHBORS for record in both_ends(at, "old", 1)]
    orders = [order(f"new at {at}", [(at, 1, 1)]) for at in NEIGHBORS]
    orders.append(order("old", [(at, 1, 1) for at in rng.sample(NEIGHBORS, 2)]))
    check(f"doubt{seed}", scatter(rng, lines), joined(rng, orders))

exports = {b"all.csv": b"\n".join(both_ends("GW1", "a", 1) + both_ends("GW2", "b", 0))}
for seed in range(600):
    rng = random.Random(seed)
    lines = [order(f"c{n}", [("GW1", 1, 256), ("GW2", 20, 25)][: n % 2 + 1]) for n in range(4)]
    lines.insert(rng.randrange(5), b"# A comment")
    for at in rng.sample(range(5), rng.choice([1, 1, 2])):
        lines[at] = damage(rng, lines[at])
    check(f"damaged{seed}", exports, joined(rng, lines))

assert len(reached) == 11, f"each refusal, each need of records and a bad line, but got {reached}"


def filled(circuit, places):
    records = (record for at, index in places for record in both_ends(at, circuit, index))
    return f"# {circuit}: filled\n" + "".join(record.decode() + "\n" for record in records)


# The model is too slow for the rest, so their plans are written out. These orders fill eight whole
# gateways, and then go on asking.
gateways, last = [f"GW{n}" for n in range(8)], len(SLOTS) - 1
exports = {b"all.csv": b"\n".join(line for at in gateways for line in both_ends(at, "old", last))}
asked = list(itertools.product(range(len(SLOTS) + 1000), gateways))
orders = b"\n".join(order(f"{at} {n}", [(at, 1, 256)]) for n, at in asked)
plan = "".join(
    filled(f"{at} {n}", [(at, n)]) if n < last else f"# {at} {n}: refused at {at}: no free slot\n"
    for n, at in asked
)
check("full", exports, orders, (1, plan + "# Rejected records: 0\n"))

# This would be slow if an order's gateways were compared in pairs.
gateways = [f"GW{n}" for n in range(50_000)]
exports = {b"all.csv": b"\n".join(both_ends(at, "old", 0)[0] for at in gateways)}
plan = filled("long", [(at, 1) for at in gateways]) + "# Rejected records: 0\n"
check("long", exports, order("long", [(at, 1, 256) for at in gateways]), (0, plan))
