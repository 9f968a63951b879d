#!/usr/bin/env python3
"""Compares the built program's plans with a plain model, and then adds each plan to its exports."""
import collections
import itertools
import os
import pathlib
import random
import re
import subprocess

from export_model import BYTE_ORDER_MARK, SLOTS, UNNAMED, UNSAFE
from export_model import both_ends, damage, is_bad_comment, read, scatter


def orders_in(text):
    """Returns each circuit's range at each of its gateways, or the number of the first bad line."""
    orders = {}
    for number, line in enumerate(text.removeprefix(BYTE_ORDER_MARK).splitlines(), 1):
        if is_bad_comment(line):
            return number
        line = re.sub("[ \t]*,[ \t]*", ",", line.decode(errors="surrogateescape")).strip(" \t")
        if line[:1] in ("", "#"):
            continue
        match = re.fullmatch(r"ORDER,([^,]+)((?:,[ -+\--~]+,[0-9]+,[0-9]+)+)", line)
        if not match or UNSAFE.search(line) or match[1] in orders or match[1] == "SPARE":
            return number
        threes = re.findall(",([^,]+),([0-9]+),([0-9]+)", match[2])
        ranges = {gateway: (int(first), int(last)) for gateway, first, last in threes}
        if len(ranges) < len(threes) or not all(1 <= a <= b <= 256 for a, b in ranges.values()):
            return number
        orders[match[1]] = ranges
    return orders


def slot_for(circuit, gateway, first, last, holders, spares, in_doubt, given):
    """Returns the slot's index and the circuit's records there, or the reason for a refusal."""
    here = [holder for holder in holders if holder.gateway == gateway]
    own = [holder for holder in here if holder.circuit == circuit]
    allowed = range(63 * (first - 1), 63 * last)
    if all(holder.circuit == UNNAMED for holder in here) and gateway not in spares:
        return "unknown gateway"
    if gateway in in_doubt:
        return "a rejected record may hold any slot"
    if not own:
        taken = {holder.index for holder in here} | given[gateway]
        return next(((index, []) for index in allowed if index not in taken), "no free slot")
    if len({end.index for end in own}) > 1:
        return "its ends are in different slots"
    if any(holder.index == own[0].index and holder not in own for holder in here):
        return "its slot is shared"
    if own[0].index not in allowed:
        return "its slot is outside those VC-4s"
    return own[0].index, own


reached = collections.Counter()


def plan_for(exports, orders):
    """Returns the exit code and the plan."""
    holders, spare_records, rejections, in_doubt = read(exports)
    spares = {record.gateway for record in spare_records}
    given, lines, code = collections.defaultdict(set), [], int(bool(rejections))
    for circuit, ranges in orders.items():
        slots = {
            at: slot_for(circuit, at, *ranges[at], holders, spares, in_doubt, given)
            for at in ranges
        }
        if refusals := [(at, slot) for at, slot in slots.items() if isinstance(slot, str)]:
            lines.append("# %s: refused at %s: %s" % (circuit, *refusals[0]))
            reached[refusals[0][1]] += 1
            code = 1
            continue
        lines.append(f"# {circuit}: filled")
        for gateway, (index, own) in slots.items():
            given[gateway].add(index)
            reached[frozenset(end.network for end in own)] += 1
            for network, record in zip(["SDH", "SONET"], both_ends(gateway, circuit, index)):
                lines += [f"# already in {end.source}" for end in own if end.network == network][:1]
                lines.append(record.decode())
    lines.append(f"# Rejected records: {len(rejections)}")
    lines += ["# " + rejection.split("\n")[1] for rejection in rejections]
    return code, "".join(line + "\n" for line in lines)


def run(folder, *options, orders=b""):
    command = [os.environ["PROGRAM"], folder, *options]
    return subprocess.run(command, input=orders, capture_output=True, timeout=120)


def sheet_in(folder):
    """Returns the VC-4 and the row of each circuit at each gateway, and the lines of the lists."""
    sheet, _, lists = run(folder).stdout.decode().partition("\nCircuits whose ends disagree")
    rows = {}
    for line in sheet.split("\n"):
        if heading := re.fullmatch(r"(.*): VC-4 (\d+) = STS-3c \d+ \(STS-1 \d+ to \d+\)", line):
            gateway, vc4 = heading[1], int(heading[2])
        elif re.match(r"  \d", line):
            rows[gateway, line[31:]] = vc4, line
    return rows, [line for line in lists.split("\n")[1:] if line]


def check_adding(folder, orders, plan):
    """Checks what must hold of any plan, by the program's own sheets and not by the model."""
    rows, listed = sheet_in(folder)
    (folder / "plan.csv").write_bytes(plan)
    new_rows, new_listed = sheet_in(folder)
    assert rows.items() <= new_rows.items(), f"{folder}: a circuit was moved or taken off"
    assert not collections.Counter(new_listed) - collections.Counter(listed), f"{folder}: listed"

    filled = re.findall("^# (.*): filled$", plan.decode(), re.MULTILINE)
    wanted = {(at, circuit): vc4s for circuit in filled for at, vc4s in orders[circuit].items()}
    assert new_rows.keys() == rows.keys() | wanted.keys(), f"{folder}: the wrong circuits"
    assert all(first <= new_rows[key][0] <= last for key, (first, last) in wanted.items()), folder

    # The plan keeps its circuits in those slots by itself, once the other exports are gone.
    for export in folder.iterdir():
        if export.name != "plan.csv":
            export.unlink()
    own_rows, _ = sheet_in(folder)
    assert own_rows == {key: new_rows[key] for key in wanted}, f"{folder}: the plan lost a slot"


def check(title, exports, text, expected=None):
    folder = pathlib.Path(title)
    folder.mkdir()
    for name, export in exports.items():
        (folder / os.fsdecode(name)).write_bytes(export)
    got, orders = run(folder, "--assign", orders=text), orders_in(text)
    if isinstance(orders, int):
        assert (got.returncode, got.stdout) == (2, b""), f"{title}: {got}"
        assert got.stderr.startswith(b"slotmap: line %d of " % orders), f"{title}: {got}"
        reached["a bad line"] += 1
        return

    code, plan = expected or plan_for(exports, orders)
    assert (got.returncode, got.stderr) == (code, b""), f"{title}: {got.returncode} {got.stderr}"
    pairs = itertools.zip_longest(got.stdout.decode().split("\n"), plan.split("\n"))
    for number, (line, wanted) in enumerate(pairs, 1):
        assert line == wanted, f"{title}: line {number} is {line!r:.200}, not {wanted!r:.200}"
    check_adding(folder, orders, got.stdout)


def order(circuit, ranges):
    return ("ORDER," + circuit + "".join(",%s,%d,%d" % three for three in ranges)).encode()


def joined(rng, lines):
    ended = b"".join(line + rng.choice([b"\n", b"\r\n", b"\r", b"\n\n"]) for line in lines)
    return rng.choice([b"", BYTE_ORDER_MARK]) + ended[: rng.choice([-1, None])]


# Each gateway has a VC-4 that's nearly full, and records of every kind meet in the slots around it.
GATEWAYS = ["GW", "gw", "#GW 2"]
CIRCUITS = ["a", "A", "#9", '"10"', "\u00e9", "e\u0301", "\ufeffb", "b\u00a0", "c d", "ORDER"]
for seed in range(500):
    rng = random.Random(seed)
    vc4 = rng.choice([1, 2, 255])
    start, lines = 63 * (vc4 - 1), [b"# A comment"]
    for gateway in rng.sample(GATEWAYS, rng.choice([2, 3, 3])):
        for index in rng.sample(range(start, start + 63), rng.randint(58, 63)):
            lines += both_ends(gateway, f"old {index}", index)
    for _ in range(rng.randrange(16)):
        index = start + rng.choice([0, 62, 63, 64, 65, 66, 84, 125])
        pair = both_ends(rng.choice(GATEWAYS), rng.choice(CIRCUITS + [""]), index)
        lines += rng.choice([pair, pair * 2, pair[:1], pair[1:], [damage(rng, pair[0])]])

    ranges = [(vc4, vc4), (vc4, vc4), (vc4, vc4 + 1), (vc4 + 1, 256), (1, 256)]
    orders = []
    for circuit in rng.sample(CIRCUITS + [f"old {start}"], rng.randrange(12)):
        crossed = rng.sample(GATEWAYS, rng.randint(1, 3))
        orders.append(order(circuit, [(at, *rng.choice(ranges)) for at in crossed]))
    check(f"crowded{seed}", scatter(rng, lines), joined(rng, orders))

# Spare records meet the others in a few slots, and are often all that makes a gateway known.
for seed in range(200):
    rng = random.Random(seed)
    lines = [b"# A comment"]
    for _ in range(rng.randrange(10)):
        circuit = rng.choice(["SPARE", "SPARE", "SPARE", "Spare", "a", ""])
        pair = both_ends(rng.choice(GATEWAYS), circuit, rng.choice([0, 1, 2, 63]))
        lines += rng.choice([pair, pair * 2, pair[:1], pair[1:], [damage(rng, pair[0])]])

    orders = []
    for circuit in rng.sample(["Spare", "SPARE 1", "a", "b"], rng.randint(1, 4)):
        crossed = rng.sample(GATEWAYS, rng.randint(1, 2))
        orders.append(order(circuit, [(at, rng.choice([1, 1, 2]), 2) for at in crossed]))
    check(f"spare{seed}", scatter(rng, lines), joined(rng, orders))

# One line is damaged, perhaps several times, and its gateway's name is the start of another's.
NEIGHBORS = ["GW", "GW1", "gw"]
for seed in range(400):
    rng = random.Random(seed)
    line = rng.choice(both_ends(rng.choice(["GW", " GW1\t"]), rng.choice(["a", "", "SPARE"]), 0))
    for _ in range(rng.randint(1, 3)):
        line = damage(rng, line)
    lines = [line] + [record for at in NEIGHBORS for record in both_ends(at, "old", 1)]
    orders = [order(f"new at {at}", [(at, 1, 1)]) for at in NEIGHBORS]
    orders.append(order("old", [(at, 1, 1) for at in rng.sample(NEIGHBORS, 2)]))
    check(f"doubt{seed}", scatter(rng, lines), joined(rng, orders))

exports = {b"all.csv": b"\n".join(both_ends("GW1", "a", 1) + both_ends("GW2", "b", 0))}
for seed in range(600):
    rng = random.Random(seed)
    lines = [order(f"c{n}", [("GW1", 1, 256), ("GW2", 20, 25)][: n % 2 + 1]) for n in range(4)]
    lines.insert(rng.randrange(5), b"# A comment")
    for at in rng.sample(range(5), rng.choice([1, 1, 2])):
        lines[at] = damage(rng, lines[at])
    check(f"damaged{seed}", exports, joined(rng, lines))

assert len(reached) == 11, f"each refusal, each need of records and a bad line, but got {reached}"


def filled(circuit, places):
    records = (record for at, index in places for record in both_ends(at, circuit, index))
    return f"# {circuit}: filled\n" + "".join(record.decode() + "\n" for record in records)


# The model is too slow for the rest, so their plans are written out. These orders fill eight whole
# gateways, and then go on asking.
gateways, last = [f"GW{n}" for n in range(8)], len(SLOTS) - 1
exports = {b"all.csv": b"\n".join(line for at in gateways for line in both_ends(at, "old", last))}
asked = list(itertools.product(range(len(SLOTS) + 1000), gateways))
orders = b"\n".join(order(f"{at} {n}", [(at, 1, 256)]) for n, at in asked)
plan = "".join(
    filled(f"{at} {n}", [(at, n)]) if n < last else f"# {at} {n}: refused at {at}: no free slot\n"
    for n, at in asked
)
check("full", exports, orders, (1, plan + "# Rejected records: 0\n"))

# This would be slow if an order's gateways were compared in pairs.
gateways = [f"GW{n}" for n in range(50_000)]
exports = {b"all.csv": b"\n".join(both_ends(at, "old", 0)[0] for at in gateways)}
plan = filled("long", [(at, 1) for at in gateways]) + "# Rejected records: 0\n"
check("long", exports, order("long", [(at, 1, 256) for at in gateways]), (0, plan))
