"""Draws exports and orders for the scripts to try."""
from sheet_model import BYTE_ORDER_MARK

# Their order by bytes isn't their order by letters or numbers, and some aren't safe to print.
FILES = [b"a.csv", b"B.csv", b"9", b"10", b"x\x1b\n.txt", b"z\xfcrich", "z\u00fcrich".encode()]


def scatter(rng, lines):
    """Deals the lines out among several exports, with every kind of line end. None is empty."""
    names = rng.sample(FILES, rng.randint(2, len(FILES)))
    parts = {name: [rng.choice([b"", BYTE_ORDER_MARK])] for name in names}
    for line in rng.sample(lines, len(lines)):
        parts[rng.choice(names)] += [line, rng.choice([b"\n", b"\r\n", b"\r"])]
    return {name: b"".join(each[: rng.choice([-1, None])]) or b"\n" for name, each in parts.items()}


PIECES = [b"", b",", b"-", b"+", b'"', b" ", b"\t", b"\r", b"#", b"\0", b"\xff", b"\xe2\x80"]
PIECES += [b"9" * 20, BYTE_ORDER_MARK, *(char.encode() for char in "\x7f\x9b\u00e9\u202e\u0663")]


def damage(rng, line):
    at = rng.randrange(len(line) + 1)
    piece = rng.choice([rng.choice(PIECES), b"%d" % rng.randrange(10)])
    return line[:at] + piece + line[at + rng.choice([0, 1, 1, len(line)]):]


def order(circuit, ranges):
    return ("ORDER," + circuit + "".join(",%s,%d,%d" % three for three in ranges)).encode()


def joined(rng, lines):
    """Joins the lines into one text, with every kind of line end."""
    ended = b"".join(line + rng.choice([b"\n", b"\r\n", b"\r", b"\n\n"]) for line in lines)
    return rng.choice([b"", BYTE_ORDER_MARK]) + ended[: rng.choice([-1, None])]
