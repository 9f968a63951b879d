"""A plain model of how exports become a sheet.

The model shares nothing with the program. It pairs addresses with slots by counting them off in
order, and parses with regular expressions.
"""
import collections
import itertools
import re
import unicodedata


def upto(highest):
    return range(1, highest + 1)


ADDRESSES = list(itertools.product(upto(256), upto(3), upto(7), upto(3)))
SLOTS = list(itertools.product(upto(768), upto(7), upto(3)))
BYTE_ORDER_MARK = b"\xef\xbb\xbf"

# Bytes that aren't UTF-8 are decoded as surrogates.
UNSAFE = re.compile(
    "[\0-\x1f\x7f-\x9f\u061c\u200e\u200f\u2028-\u202e\u2066-\u2069"
    "\udc80-\udcff\U0010fe80-\U0010feff]"
)

Network = collections.namedtuple("Network", "form pattern limits indexes")
NETWORKS = {
    "SDH": Network(
        "SDH,gateway,circuit,VC-4,K-L-M",
        re.compile(r"SDH,([^,]*),([^,]*),([^,]*),([^,-]*)-([^,-]*)-([^,-]*)"),
        [("the VC-4", 256), ("K", 3), ("L", 7), ("M", 3)],
        {address: index for index, address in enumerate(ADDRESSES)},
    ),
    "SONET": Network(
        "SONET,gateway,circuit,STS-1,VT group,VT2",
        re.compile(r"SONET,([^,]*),([^,]*),([^,]*),([^,]*),([^,]*)"),
        [("the STS-1", 768), ("the VT group", 7), ("the VT2", 3)],
        {slot: index for index, slot in enumerate(SLOTS)},
    ),
}

End = collections.namedtuple("End", "network gateway circuit index source")

# This stands where a circuit's name would. No circuit can be called that, since it has a comma.
UNNAMED = "(unnamed, rejected)"


class Rejected(Exception):
    def __init__(self, reason, holds=None):
        super().__init__(reason)
        self.holds = holds


def parse(line, source):
    tag, comma, rest = line.decode(errors="surrogateescape").partition(",")
    tag = tag.strip(" \t")
    if not (network := NETWORKS.get(tag)):
        raise Rejected("a record must begin with SDH or SONET")
    if not (match := network.pattern.fullmatch(tag + comma + rest)):
        raise Rejected(f"expected {network.form}")

    gateway, circuit, *fields = (field.strip(" \t") for field in match.groups())
    for field in fields:
        if not re.fullmatch("[0-9]+", field):
            raise Rejected(f"expected {network.form}")
        if int(field) >= 2**63:
            raise Rejected("a number is far too large")

    numbers = tuple(map(int, fields))
    for number, (label, highest) in zip(numbers, network.limits):
        if number not in upto(highest):
            raise Rejected(f"{label} must be from 1 to {highest}")

    end = End(tag, gateway, circuit, network.indexes[numbers], source)
    is_gateway = re.fullmatch("[ -~]+", gateway)
    if not gateway or not circuit or UNSAFE.search(gateway + circuit):
        holds = end._replace(circuit=UNNAMED) if is_gateway else None
        reason = "the gateway and the circuit must each have a name in printable UTF-8"
        raise Rejected(reason, holds)
    if not is_gateway:
        raise Rejected("a gateway's name must be in ASCII")
    return end


BAD_COMMENT = "a comment can't have U+2028, U+2029 or a control character other than a tab"


def is_bad_comment(line):
    if not line.lstrip(b" \t").startswith(b"#"):
        return False
    chars = set(line.decode(errors="replace")) - {"\t"}
    return any(unicodedata.category(char) in ("Cc", "Zl", "Zp") for char in chars)


def first_bad_comment(text):
    """Returns its line's number, if there is one."""
    lines = enumerate(text.removeprefix(BYTE_ORDER_MARK).splitlines(), 1)
    return next((number for number, line in lines if is_bad_comment(line)), None)


def read(exports):
    """Returns the records that hold a slot, the spare ones, the text of each rejection, and the
    gateways that are in doubt."""
    holders, spares, rejections, in_doubt = [], [], [], set()
    for name, export in sorted(exports.items()):
        file = UNSAFE.sub("\ufffd", name.decode(errors="surrogateescape"))
        for number, line in enumerate(export.removeprefix(BYTE_ORDER_MARK).splitlines(), 1):
            line = line.strip(b" \t")
            if line[:1] in (b"", b"#"):
                continue
            try:
                record = parse(line, f"{file}:{number}")
                (spares if record.circuit == "SPARE" else holders).append(record)
            except Rejected as reason:
                shown = UNSAFE.sub("\ufffd", line.decode(errors="replace"))
                rejections.append(f"\n{file}:{number}: {reason}\n  {shown}\n")
                if reason.holds:
                    holders.append(reason.holds)
                elif second := re.match(rb"[^,]*,([^,]*)", line):
                    in_doubt.add(second[1].strip(b" \t").decode(errors="surrogateescape"))
    return holders, spares, rejections, in_doubt


def sonet_words(index):
    return "STS-3c %d STS-1 %d VT group %d VT2 %d" % (index // 63 + 1, *SLOTS[index])


def end_words(end):
    sdh, sonet = "VC-4 %d TU-12 %d-%d-%d" % ADDRESSES[end.index], sonet_words(end.index)
    own, other = (sdh, sonet) if end.network == "SDH" else (sonet, sdh)
    return f"{end.network} has {own} = {other} ({end.source})"


def difference_of(ends):
    for network in NETWORKS:
        if all(end.network != network for end in ends):
            return f"it has no {network} end"
    return "its ends are in different slots" if len({end.index for end in ends}) > 1 else None


def lists_of(exports):
    """Returns each list's title, with the text of its entries."""
    holders, _, rejections, _ = read(exports)
    by_circuit, by_place = collections.defaultdict(list), collections.defaultdict(list)
    for holder in holders:
        by_place[holder.gateway, holder.index].append(holder)
        if holder.circuit != UNNAMED:
            by_circuit[holder.gateway, holder.circuit].append(holder)

    disagreements = []
    for (gateway, circuit), own in sorted(by_circuit.items()):
        if difference := difference_of(own):
            lines = "".join(f"  {end_words(end)}\n" for end in own)
            disagreements.append(f"\n{gateway}: {circuit}: {difference}\n{lines}")

    rows, clashes, headed = [], [], set()
    for (gateway, index), here in sorted(by_place.items()):
        circuit, *others = {end.circuit for end in here}
        if others:
            lines = "".join(f"  {end.circuit}: {end_words(end)}\n" for end in here)
            clashes.append(f"\n{gateway}: {sonet_words(index)}\n{lines}")
        elif circuit != UNNAMED and not difference_of(by_circuit[gateway, circuit]):
            vc4, *klm = ADDRESSES[index]
            row = "  %d-%d-%d%7d%10d%5d  %s\n" % (*klm, *SLOTS[index], circuit)
            if (gateway, vc4) not in headed:
                headed.add((gateway, vc4))
                span = f"STS-1 {SLOTS[63 * (vc4 - 1)][0]} to {SLOTS[63 * vc4 - 1][0]}"
                columns = "  K-L-M  STS-1  VT group  VT2  Circuit"
                row = f"\n{gateway}: VC-4 {vc4} = STS-3c {vc4} ({span})\n{columns}\n{row}"
            rows.append(row)

    return {
        "Cross-connects": rows,
        "Circuits whose ends disagree": disagreements,
        "Slots named by more than one circuit": clashes,
        "Rejected records": rejections,
    }


def both_ends(gateway, circuit, index):
    """Returns the SDH record and the SONET record that put the circuit in that slot."""
    names = f"{gateway},{circuit}".encode(errors="surrogateescape")
    return [
        b"SDH,%s,%d,%d-%d-%d" % (names, *ADDRESSES[index]),
        b"SONET,%s,%d,%d,%d" % (names, *SLOTS[index]),
    ]
