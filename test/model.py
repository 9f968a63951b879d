#!/usr/bin/env python3
"""Compares the built program with a plain model, on damaged exports and on full gateways.

The model shares nothing with the program. It pairs addresses with slots by counting them off in
order, and parses with regular expressions.
"""
import collections
import itertools
import os
import pathlib
import random
import re
import subprocess


def upto(highest):
    return range(1, highest + 1)


ADDRESSES = list(itertools.product(upto(256), upto(3), upto(7), upto(3)))
SLOTS = list(itertools.product(upto(768), upto(7), upto(3)))
INDEX = {
    b"SDH": {address: index for index, address in enumerate(ADDRESSES)},
    b"SONET": {slot: index for index, slot in enumerate(SLOTS)},
}
NAME = rb"([ -+\--~]+)"  # The damage below never makes a valid character outside ASCII.
RECORDS = [
    re.compile(rb"(SDH),%s,%s,(\d+),(\d+)[ \t]*-[ \t]*(\d+)[ \t]*-[ \t]*(\d+)" % (NAME, NAME)),
    re.compile(rb"(SONET),%s,%s,(\d+),(\d+),(\d+)" % (NAME, NAME)),
]


def parse(line):
    """Returns the network, gateway, circuit and slot's index, or None to reject the line."""
    tidy = b",".join(field.strip(b" \t") for field in line.split(b","))
    for pattern in RECORDS:
        if match := pattern.fullmatch(tidy):
            network, gateway, circuit, *numbers = match.groups()
            index = INDEX[network].get(tuple(map(int, numbers)))
            if index is not None:
                return network, gateway.decode(), circuit.decode(), index
    return None


def expected_of(export):
    """Returns the rows, the number of disagreements and of clashes, and the rejected lines."""
    ends, users, rejected = collections.defaultdict(set), collections.defaultdict(set), []
    for number, line in enumerate(export.splitlines(), 1):
        if line.strip(b" \t")[:1] in (b"", b"#"):
            continue
        if record := parse(line):
            network, gateway, circuit, index = record
            ends[gateway, circuit].add((network, index))
            users[gateway, index].add(circuit)
        else:
            rejected.append(number)

    rows, disagreements = [], 0
    for (gateway, circuit), own in ends.items():
        _, index = min(own)
        if own != {(b"SDH", index), (b"SONET", index)}:
            disagreements += 1
        elif users[gateway, index] == {circuit}:
            rows.append((gateway, *ADDRESSES[index], *SLOTS[index], circuit))
    return sorted(rows), disagreements, sum(len(names) > 1 for names in users.values()), rejected


def read_report(report):
    sheet, rest = report.split("\nCircuits whose ends disagree: ")
    rows = []
    for line in sheet.split("\n"):
        if heading := re.fullmatch(r"(.+): VC-4 (\d+) = STS-3c \2 \(.*\)", line):
            gateway, vc4 = heading[1], int(heading[2])
        elif row := re.fullmatch(r"  (\d)-(\d)-(\d) +(\d+) +(\d) +(\d)  (.+)", line):
            rows.append((gateway, vc4, *map(int, row.groups()[:6]), row[7]))
    clashes = re.search(r"^Slots named by more than one circuit: (\d+)$", rest, re.M)[1]
    rejected = [int(number) for number in re.findall(r"^all\.csv:(\d+): ", rest, re.M)]
    return rows, int(rest.split("\n", 1)[0]), int(clashes), rejected


def check(title, lines):
    export = b"\n".join(lines)
    folder = pathlib.Path(title)
    folder.mkdir()
    (folder / "all.csv").write_bytes(export)
    run = subprocess.run([os.environ["PROGRAM"], folder], capture_output=True, timeout=120)
    expected = expected_of(export)
    assert run.stderr == b"", f"{title}: {run.stderr}"
    assert run.returncode == int(any(expected[1:])), f"{title}: exit code {run.returncode}"
    assert read_report(run.stdout.decode()) == expected, f"{title}: the model disagrees"
    return expected


def both_ends(gateway, circuit, index):
    return [
        b"SDH,GW%d,circuit %d,%d,%d-%d-%d" % (gateway, circuit, *ADDRESSES[index]),
        b"SONET,GW%d,circuit %d,%d,%d,%d" % (gateway, circuit, *SLOTS[index]),
    ]


def damage(rng, line):
    at = rng.randrange(len(line) + 1)
    piece = rng.choice([b"", b",", b"-", b" ", b"\t", b"\r", b"#", b"\0", b"\xff", b"9" * 20])
    piece = rng.choice([piece, b"%d" % rng.randrange(10)])
    return line[:at] + piece + line[at + rng.choice([0, 1, 1, len(line)]):]


for seed in range(10):
    rng = random.Random(seed)
    lines = [
        damage(rng, line) if rng.random() < 0.3 else line
        for circuit in range(3000)
        for line in both_ends(rng.randrange(2), circuit, rng.randrange(len(SLOTS)))
    ]
    rng.shuffle(lines)
    assert all(check(f"damaged{seed}", lines)), "the damage should reach every list"

every_slot = itertools.product(range(8), range(len(SLOTS)))
full = [line for gateway, index in every_slot for line in both_ends(gateway, index, index)]
random.Random(0).shuffle(full)
assert len(check("full", full)[0]) == 8 * 256 * 63

# These would be slow if any step compared every pair.
check("one_slot", [line for circuit in range(100_000) for line in both_ends(0, circuit, 0)])
check("one_circuit", both_ends(0, 0, 0) * 100_000)
check("long_line", [b"SDH,GW," + b"a" * 10_000_000 + b",1,1-1-1", b"," * 10_000_000])
