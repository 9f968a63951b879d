"""A plain model of how orders and exports become a plan. It shares nothing with the program."""
import collections
import re

from sheet_model import BYTE_ORDER_MARK, UNNAMED, UNSAFE, both_ends, is_bad_comment, read


def orders_in(text):
    """Returns each circuit's range at each of its gateways, or the number of the first bad line."""
    orders = {}
    for number, line in enumerate(text.removeprefix(BYTE_ORDER_MARK).splitlines(), 1):
        if is_bad_comment(line):
            return number
        line = re.sub("[ \t]*,[ \t]*", ",", line.decode(errors="surrogateescape")).strip(" \t")
        if line[:1] in ("", "#"):
            continue
        match = re.fullmatch(r"ORDER,([^,]+)((?:,[ -+\--~]+,[0-9]+,[0-9]+)+)", line)
        if not match or UNSAFE.search(line) or match[1] in orders or match[1] == "SPARE":
            return number
        threes = re.findall(",([^,]+),([0-9]+),([0-9]+)", match[2])
        ranges = {gateway: (int(first), int(last)) for gateway, first, last in threes}
        if len(ranges) < len(threes) or not all(1 <= a <= b <= 256 for a, b in ranges.values()):
            return number
        orders[match[1]] = ranges
    return orders


def slot_for(circuit, gateway, first, last, holders, spares, in_doubt, given):
    """Returns the slot's index and the circuit's records there, or the reason for a refusal."""
    here = [holder for holder in holders if holder.gateway == gateway]
    own = [holder for holder in here if holder.circuit == circuit]
    allowed = range(63 * (first - 1), 63 * last)
    if all(holder.circuit == UNNAMED for holder in here) and gateway not in spares:
        return "unknown gateway"
    if gateway in in_doubt:
        return "a rejected record may hold any slot"
    if not own:
        taken = {holder.index for holder in here} | given[gateway]
        return next(((index, []) for index in allowed if index not in taken), "no free slot")
    if len({end.index for end in own}) > 1:
        return "its ends are in different slots"
    if any(holder.index == own[0].index and holder not in own for holder in here):
        return "its slot is shared"
    if own[0].index not in allowed:
        return "its slot is outside those VC-4s"
    return own[0].index, own


def plan_for(exports, orders, reached):
    """Returns the exit code and the plan, and counts each kind of answer in `reached`."""
    holders, spare_records, rejections, in_doubt = read(exports)
    spares = {record.gateway for record in spare_records}
    given, lines, code = collections.defaultdict(set), [], int(bool(rejections))
    for circuit, ranges in orders.items():
        slots = {
            at: slot_for(circuit, at, *ranges[at], holders, spares, in_doubt, given)
            for at in ranges
        }
        if refusals := [(at, slot) for at, slot in slots.items() if isinstance(slot, str)]:
            lines.append("# %s: refused at %s: %s" % (circuit, *refusals[0]))
            reached[refusals[0][1]] += 1
            code = 1
            continue
        lines.append(f"# {circuit}: filled")
        for gateway, (index, own) in slots.items():
            given[gateway].add(index)
            reached[frozenset(end.network for end in own)] += 1
            for network, record in zip(["SDH", "SONET"], both_ends(gateway, circuit, index)):
                lines += [f"# already in {end.source}" for end in own if end.network == network][:1]
                lines.append(record.decode())
    lines.append(f"# Rejected records: {len(rejections)}")
    lines += ["# " + rejection.split("\n")[1] for rejection in rejections]
    return code, "".join(line + "\n" for line in lines)
