#!/usr/bin/env python3
"""Tries every character, and bytes that aren't UTF-8, in the comments of exports and orders."""
import random
import shutil

from harness import run, write_folder
from sheet_model import BAD_COMMENT, BYTE_ORDER_MARK, first_bad_comment


def assign(export, orders, name=b"a.csv"):
    folder = write_folder("exports", {name: export})
    got = run(folder, orders)
    shutil.rmtree(folder)
    return got


RECORD, ORDER = b"SDH,GW,old,1,1-1-1", b"ORDER,new,GW,1,1"
FILLED = 0, "# new: filled\nSDH,GW,new,1,1-1-2\nSONET,GW,new,1,1,2\n# Rejected records: 0\n", ""


def check(comments):
    """Puts these lines before a record and then before an order. Returns whether one is bad."""
    got = assign(comments + b"\n" + RECORD, ORDER), assign(RECORD, comments + b"\n" + ORDER)
    if number := first_bad_comment(comments):
        places = f"exports: a.csv:{number}", f"line {number} of the orders"
        expected = tuple((2, "", f"slotmap: {place}: {BAD_COMMENT}\n") for place in places)
    else:
        expected = FILLED, FILLED
    assert got == expected, f"{comments!r:.200}: {got}"
    return number is not None


CHARS = [chr(code) for code in range(0x110000) if not 0xD800 <= code <= 0xDFFF]

# Whatever Python would take for the end of a line, what follows it is read, or else the run stops.
for end in (char.encode() for char in CHARS if char.splitlines() == [""]):
    exports_run = assign(b"SDH,GW,SPARE,1,1-1-1\n# Export" + end + RECORD + end, ORDER)
    orders_run = assign(RECORD, b"# Orders" + end + ORDER + end)
    for got in exports_run, orders_run:
        assert got == FILLED or got[:2] == (2, ""), f"{end} hid a line: {got}"

bad = [char for char in CHARS if first_bad_comment(f"#{char}".encode())]
assert len(bad) == 64, "the 65 control characters but tab, CR and LF, and the two separators"
for char in bad:
    assert check(f"#{char}".encode()) and check(f"# fine\n \t# a{char}b\n#{char}".encode())

allowed = sorted(set(CHARS) - {*bad, "\r", "\n"})
assert not check("\n".join(f"#{char}" for char in allowed).encode())
assert not check(b"\n".join(b"#%c" % byte for byte in range(0x80, 0x100)))

# Whole and broken characters meet, so a bad one can be cut short, or follow one that is.
PIECES = [b"\xc2", b"\xe2", b"\xe2\x80", b"\xf0\x9f", b"\xff", b"\x80", b"\x85", b"\xa0", b"\xa8"]
PIECES += [b"\xa9", b"\xaa", b"a", b"\t", b"\r#", b"\r\n #", b"\n\n#"]
rng, reached = random.Random(0), set()
for _ in range(300):
    start = rng.choice([b"#", BYTE_ORDER_MARK + b"#"])
    reached.add(check(start + b"".join(rng.choices(PIECES, k=rng.randint(1, 20)))))
assert reached == {True, False}

# A plan's comments have the exports' names in them, and it still has to be readable.
for char in set(bad) - {"\0"}:
    _, plan, _ = assign(b"x\nSDH,GW,new,1,1-1-2", ORDER, name=f"a{char}".encode())
    assert plan.count("a\ufffd:") == 2 and not first_bad_comment(plan.encode()), plan
