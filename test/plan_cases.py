#!/usr/bin/env python3
"""Checks the plan that the built program prints for each of the owner's cases, and a few more.

sheet_cases.py says why they're written out.
"""
import itertools

from harness import check_case


def check(name, sdh, sonet, orders, code, out="", err=""):
    """Most cases have one export from each network."""
    check_case(name, {"sdh.csv": sdh, "sonet.csv": sonet}, code, out, err, orders)


# A new circuit gets the first free slot, and orders are written as exports are.
sdh = """\
SDH,NYC-1,A,1,1-1-1
SDH,NYC-1,B,1,1-1-3
SDH,NYC-1,Half,9,1-1-1
"""
sonet = """\
SONET,NYC-1,A,1,1,1
SONET,NYC-1,B,1,1,3
"""
orders = (
    "\ufeff# this week\r\n"
    "ORDER,New 2,NYC-1,1,4\r\n"
    "\r\n"
    " ORDER , #Zürich 1 ,\tNYC-1 , 001 , 1\r\n"
    "ORDER,Last,NYC-1,256,256"
)
check("new", sdh, sonet, orders, 0, """\
# New 2: filled
SDH,NYC-1,New 2,1,1-1-2
SONET,NYC-1,New 2,1,1,2
# #Zürich 1: filled
SDH,NYC-1,#Zürich 1,1,1-2-1
SONET,NYC-1,#Zürich 1,1,2,1
# Last: filled
SDH,NYC-1,Last,256,1-1-1
SONET,NYC-1,Last,766,1,1
# Rejected records: 0
""")

# A gap on the sheet isn't free if any record holds it.
sdh = """\
SDH,NYC-1,One end,2,1-1-1
SDH,NYC-1,Split,2,1-1-2
SDH,NYC-1,X,2,1-2-1
SDH,NYC-1,,2,1-2-2
SDH,BOS-1,N,1,4-2-3
SDH,BOS-1,Elsewhere,2,1-2-3
"""
sonet = """\
SONET,NYC-1,Split,4,1,3
SONET,NYC-1,Y,4,2,1
SONET,NYC-1,Far,4,3,1
"""
orders = """\
ORDER,N,NYC-1,2,2
ORDER,O,NYC-1,2,2
"""
check("held", sdh, sonet, orders, 1, """\
# N: filled
SDH,NYC-1,N,2,1-2-3
SONET,NYC-1,N,4,2,3
# O: filled
SDH,NYC-1,O,2,1-3-2
SONET,NYC-1,O,4,3,2
# Rejected records: 2
# sdh.csv:4: the gateway and the circuit must each have a name in printable UTF-8
# sdh.csv:5: K must be from 1 to 3
""")

# With the record that's out of range at NYC-1, no gap there is free.
check("held_in_doubt", sdh.replace("BOS-1,N,", "NYC-1,N,"), sonet, orders, 1, """\
# N: refused at NYC-1: a rejected record may hold any slot
# O: refused at NYC-1: a rejected record may hold any slot
# Rejected records: 2
# sdh.csv:4: the gateway and the circuit must each have a name in printable UTF-8
# sdh.csv:5: K must be from 1 to 3
""")

# A circuit keeps its slot, and a record that a network already has comes after a comment.
sdh = """\
SDH,NYC-1,A,2,2-4-3
SDH,NYC-1,A,2,2-4-3
SDH,NYC-1,C,1,1-1-1
SDH,BOS-1,D,1,1-1-1
"""
sonet = """\
SONET,NYC-1,B,768,7,3
SONET,NYC-1,C,1,1,1
SONET,BOS-1,D,1,1,1
"""
orders = """\
ORDER,A,NYC-1,1,2
ORDER,B,NYC-1,256,256
ORDER,C,NYC-1,1,256
ORDER,D,NYC-1,1,1,BOS-1,1,1
"""
check("kept", sdh, sonet, orders, 0, """\
# A: filled
# already in sdh.csv:1
SDH,NYC-1,A,2,2-4-3
SONET,NYC-1,A,5,4,3
# B: filled
SDH,NYC-1,B,256,3-7-3
# already in sonet.csv:1
SONET,NYC-1,B,768,7,3
# C: filled
# already in sdh.csv:3
SDH,NYC-1,C,1,1-1-1
# already in sonet.csv:2
SONET,NYC-1,C,1,1,1
# D: filled
SDH,NYC-1,D,1,1-1-2
SONET,NYC-1,D,1,1,2
# already in sdh.csv:4
SDH,BOS-1,D,1,1-1-1
# already in sonet.csv:3
SONET,BOS-1,D,1,1,1
# Rejected records: 0
""")

# An order is refused for the first reason that applies.
sdh = """\
SDH,NYC-1,Split,1,1-1-1
SDH,NYC-1,Twice,1,1-2-1
SDH,NYC-1,Twice,1,1-2-2
SDH,NYC-1,Shared,1,1-1-1
SDH,NYC-1,Under,1,2-1-1
SDH,NYC-1,Out,3,1-1-1
SDH,BOS-1,,1,1-1-1
"""
sonet = """\
SONET,NYC-1,Split,1,1,2
SONET,NYC-1,Under,2,1,1
SONET,NYC-1,,2,1,1
SONET,NYC-1,Out,7,1,1
"""
orders = """\
ORDER,Typo,nyc-1,1,1
ORDER,Boston,BOS-1,1,1
ORDER,Split,NYC-1,5,5,AMS-1,1,1
ORDER,Twice,NYC-1,1,1
ORDER,Shared,NYC-1,5,5
ORDER,Under,NYC-1,1,1
ORDER,Out,NYC-1,1,2
ORDER,Good,NYC-1,1,1
"""
check("refused", sdh, sonet, orders, 1, """\
# Typo: refused at nyc-1: unknown gateway
# Boston: refused at BOS-1: unknown gateway
# Split: refused at NYC-1: its ends are in different slots
# Twice: refused at NYC-1: its ends are in different slots
# Shared: refused at NYC-1: its slot is shared
# Under: refused at NYC-1: its slot is shared
# Out: refused at NYC-1: its slot is outside those VC-4s
# Good: filled
SDH,NYC-1,Good,1,1-1-3
SONET,NYC-1,Good,1,1,3
# Rejected records: 2
# sdh.csv:7: the gateway and the circuit must each have a name in printable UTF-8
# sonet.csv:3: the gateway and the circuit must each have a name in printable UTF-8
""")

# VC-4 3 has two slots left, and a refused order takes none at its other gateway.
used = [klm for klm in itertools.product((1, 2, 3), range(1, 8), (1, 2, 3))
        if klm not in [(2, 1, 1), (3, 7, 3)]]
sdh = "".join(f"SDH,NYC-1,3.{k}{l}{m},3,{k}-{l}-{m}\n" for k, l, m in used)
sdh += "SDH,BOS-1,Old,1,1-1-1\n"
sonet = "".join(f"SONET,NYC-1,3.{k}{l}{m},{6 + k},{l},{m}\n" for k, l, m in used)
sonet += "SONET,BOS-1,Old,1,1,1\n"
orders = """\
ORDER,P,BOS-1,1,1,NYC-1,3,3
ORDER,Q,NYC-1,3,3
ORDER,R,BOS-1,1,1,NYC-1,3,3
ORDER,S,NYC-1,3,4,BOS-1,1,1
ORDER,3.111,NYC-1,3,3
"""
check("full", sdh, sonet, orders, 1, """\
# P: filled
SDH,BOS-1,P,1,1-1-2
SONET,BOS-1,P,1,1,2
SDH,NYC-1,P,3,2-1-1
SONET,NYC-1,P,8,1,1
# Q: filled
SDH,NYC-1,Q,3,3-7-3
SONET,NYC-1,Q,9,7,3
# R: refused at NYC-1: no free slot
# S: filled
SDH,NYC-1,S,4,1-1-1
SONET,NYC-1,S,10,1,1
SDH,BOS-1,S,1,1-1-3
SONET,BOS-1,S,1,1,3
# 3.111: filled
# already in sdh.csv:1
SDH,NYC-1,3.111,3,1-1-1
# already in sonet.csv:1
SONET,NYC-1,3.111,7,1,1
# Rejected records: 0
""")

# A bad line means no plan, and the first one is reported.
sdh, sonet = "SDH,NYC-1,A,1,1-1-1\n", "SONET,NYC-1,A,1,1,1\n"
orders = "ORDER,B,NYC-1,1,1\n# next\n\nORDER,C,NYC-1,2,1\nORDER,D,NYC-1,1,257\n"
message = "slotmap: line 4 of the orders: the first VC-4 is above the last\n"
check("backwards", sdh, sonet, orders, 2, err=message)

orders = "ORDER,B,NYC-1,1,1\nORDER, B ,NYC-1,2,2\n"
message = "slotmap: line 2 of the orders: an earlier order has the same circuit\n"
check("repeated", sdh, sonet, orders, 2, err=message)

orders = "ORDER,B,NYC-1,1,1\nORDER,SPARE,NYC-1,1,1\n"
problem = "a circuit can't be called SPARE, which marks an unused slot"
check("spare_order", sdh, sonet, orders, 2, err=f"slotmap: line 2 of the orders: {problem}\n")

# There may be no orders.
check("no_orders", sdh, sonet, "", 0, "# Rejected records: 0\n")

# A spare slot is free unless a record holds it, and isn't preferred.
sdh = """\
SDH,NYC-1,A,1,1-1-1
SDH,NYC-1,HALF,1,1-1-2
SDH,NYC-1,SPARE,1,1-2-1
SDH,NYC-1,SPARE,1,1-2-2
"""
sonet = """\
SONET,NYC-1,A,1,1,1
SONET,NYC-1,SPARE,1,1,1
SONET,NYC-1,SPARE,1,1,2
SONET,NYC-1,SPARE,1,2,1
"""
orders = """\
ORDER,N1,NYC-1,1,1
ORDER,N2,NYC-1,1,1
ORDER,HALF,NYC-1,1,1
ORDER,A,NYC-1,1,1
"""
check("spare", sdh, sonet, orders, 0, """\
# N1: filled
SDH,NYC-1,N1,1,1-1-3
SONET,NYC-1,N1,1,1,3
# N2: filled
SDH,NYC-1,N2,1,1-2-1
SONET,NYC-1,N2,1,2,1
# HALF: filled
# already in sdh.csv:2
SDH,NYC-1,HALF,1,1-1-2
SONET,NYC-1,HALF,1,1,2
# A: filled
# already in sdh.csv:1
SDH,NYC-1,A,1,1-1-1
# already in sonet.csv:1
SONET,NYC-1,A,1,1,1
# Rejected records: 0
""")

# One spare record makes its gateway known, unless it's rejected.
sdh = """\
SDH,BOS-1,SPARE,9,2-2-2
SDH,CHI-1,SPARE,1
"""
sonet = "SONET,DAL-1,SPARE,4,1,1\n"
orders = """\
ORDER,N1,BOS-1,1,4,DAL-1,2,2
ORDER,N2,BOS-1,1,4,CHI-1,1,4
ORDER,N3,bos-1,1,4
ORDER,N4,BOS-1,1,4
"""
check("opened", sdh, sonet, orders, 1, """\
# N1: filled
SDH,BOS-1,N1,1,1-1-1
SONET,BOS-1,N1,1,1,1
SDH,DAL-1,N1,2,1-1-1
SONET,DAL-1,N1,4,1,1
# N2: refused at CHI-1: unknown gateway
# N3: refused at bos-1: unknown gateway
# N4: filled
SDH,BOS-1,N4,1,1-1-2
SONET,BOS-1,N4,1,1,2
# Rejected records: 1
# sdh.csv:2: expected SDH,gateway,circuit,VC-4,K-L-M
""")

# Marking a slot spare doesn't free it from a rejected record that holds it.
sdh = """\
SDH,NYC-1,,1,1-1-1
SDH,NYC-1,SPARE,1,1-1-1
"""
sonet = "SONET,NYC-1,SPARE,1,1,1\n"
orders = "ORDER,N1,NYC-1,1,1\n"
check("spare_and_unnamed", sdh, sonet, orders, 1, """\
# N1: filled
SDH,NYC-1,N1,1,1-1-2
SONET,NYC-1,N1,1,1,2
# Rejected records: 1
# sdh.csv:1: the gateway and the circuit must each have a name in printable UTF-8
""")

# A rejected line whose slot would be a guess puts its gateway in doubt, and no other.
sdh = """\
SDH,NYC-1,"Acme, Inc",1,1-1-1
SDH,NYC-1,A,1,1-1-2
SDH,BOS-1,SPARE,1,1-1-1
"""
sonet = """\
SONET,NYC-1,"Acme, Inc",1,1,1
SONET,NYC-1,A,1,1,2
"""
orders = """\
ORDER,N,NYC-1,1,1
ORDER,Both,BOS-1,1,1,NYC-1,2,2
ORDER,A,NYC-1,1,1
ORDER,Boston,BOS-1,1,1
"""
check("in_doubt", sdh, sonet, orders, 1, """\
# N: refused at NYC-1: a rejected record may hold any slot
# Both: refused at NYC-1: a rejected record may hold any slot
# A: refused at NYC-1: a rejected record may hold any slot
# Boston: filled
SDH,BOS-1,Boston,1,1-1-1
SONET,BOS-1,Boston,1,1,1
# Rejected records: 2
# sdh.csv:1: expected SDH,gateway,circuit,VC-4,K-L-M
# sonet.csv:1: expected SONET,gateway,circuit,STS-1,VT group,VT2
""")

# The gateway is the second field of any rejected line that holds no slot.
sdh = """\
Network,Gateway,Circuit,VC-4,K-L-M
SDH,NYC-1,N,1,1-8-1
SDH,NYC-1,Split,1,1-1-1
SDH,NYC-1,Split,1,1-1-2
sdh, BOS-1 ,B,1,1-1-1
SDH,AMS-1,C,0,1-1-1
SDH,PAR-1,,1,1-1-1
SDH,PAR-10,D,1,4-1-1
"""
sonet = """\
SONET,BOS-1,SPARE,1,1,1
SONET,LON-1,SPARE,1,1,1
SONET,PAR-1,SPARE,1,1,2
SONET,LON-1"""
orders = """\
ORDER,N,NYC-1,1,1
ORDER,Split,NYC-1,1,1
ORDER,O,BOS-1,1,1
ORDER,P,AMS-1,1,1
ORDER,Q,LON-1,1,1
ORDER,R,PAR-1,1,1
"""
check("second_field", sdh, sonet, orders, 1, """\
# N: refused at NYC-1: a rejected record may hold any slot
# Split: refused at NYC-1: a rejected record may hold any slot
# O: refused at BOS-1: a rejected record may hold any slot
# P: refused at AMS-1: unknown gateway
# Q: refused at LON-1: a rejected record may hold any slot
# R: filled
SDH,PAR-1,R,1,1-1-2
SONET,PAR-1,R,1,1,2
# Rejected records: 7
# sdh.csv:1: a record must begin with SDH or SONET
# sdh.csv:2: L must be from 1 to 7
# sdh.csv:5: a record must begin with SDH or SONET
# sdh.csv:6: the VC-4 must be from 1 to 256
# sdh.csv:7: the gateway and the circuit must each have a name in printable UTF-8
# sdh.csv:8: K must be from 1 to 3
# sonet.csv:4: expected SONET,gateway,circuit,STS-1,VT group,VT2
""")

# A plan repeats the records of one that was saved, so it can be saved over it.
exports = {
    "sdh.csv": "SDH,NYC-1,A,1,1-1-1\n",
    "sonet.csv": "SONET,NYC-1,A,1,1,1\n",
    "plan.csv": "# N: filled\nSDH,NYC-1,N,1,1-1-2\nSONET,NYC-1,N,1,1,2\n# Rejected records: 0\n",
}
orders = "ORDER,N,NYC-1,1,1\nORDER,O,NYC-1,1,1\n"
check_case("again", exports, 0, orders=orders, out="""\
# N: filled
# already in plan.csv:2
SDH,NYC-1,N,1,1-1-2
# already in plan.csv:3
SONET,NYC-1,N,1,1,2
# O: filled
SDH,NYC-1,O,1,1-1-3
SONET,NYC-1,O,1,1,3
# Rejected records: 0
""")

# The comment names the first such record, and the record itself is in the plan's own form.
exports = {
    "a.csv": "SDH,BOS-1,H,1,1-1-1\n# east\nSONET, NYC-1 ,H,005,4,3\n",
    "b.csv": "SONET,NYC-1,H,5,4,3\nSDH,BOS-1,H,1,1-1-1\nSONET,BOS-1,SPARE,1,1,1\n",
}
check_case("first_record", exports, 0, orders="ORDER,H,NYC-1,1,2,BOS-1,1,1\n", out="""\
# H: filled
SDH,NYC-1,H,2,2-4-3
# already in a.csv:3
SONET,NYC-1,H,5,4,3
# already in a.csv:1
SDH,BOS-1,H,1,1-1-1
SONET,BOS-1,H,1,1,1
# Rejected records: 0
""")

# A comment can't swallow an export's records, or an order.
problem = "a comment can't have U+2028, U+2029 or a control character other than a tab"
exports = {
    "sdh.csv": "SDH,NYC-1,SPARE,1,1-1-1\n",
    "west.csv": "# Export\x85SDH,NYC-1,A,1,1-1-1\x85SONET,NYC-1,A,1,1,1\x85",
}
message = f"slotmap: swallowed: west.csv:1: {problem}\n"
check_case("swallowed", exports, 2, orders="ORDER,N,NYC-1,1,1\n", err=message)

sdh, sonet = "SDH,NYC-1,A,1,1-1-1\n", "SONET,NYC-1,A,1,1,1\n"
orders = "ORDER,N,NYC-1,1,1\n# next page\fORDER,O,NYC-1,1,1\n"
check("swallowed_order", sdh, sonet, orders, 2, err=f"slotmap: line 2 of the orders: {problem}\n")

# Neither the sheet's lists nor what's in a subfolder affects a plan's exit code.
exports = {
    "sdh.csv": "SDH,G,X,1,1-1-1\nSDH,G,Y,1,1-1-1\n",
    "sonet.csv": "SONET,G,X,1,1,2\n",
    "west/sdh.csv": "SDH,G,W,1,1-1-3\nSDH,G,V,1,1-8-1\n",
}
message = "slotmap: subfolder: west: skipped, since subfolders aren't read\n"
check_case("subfolder", exports, 0, orders="ORDER,N,G,1,1\n", err=message, out="""\
# N: filled
SDH,G,N,1,1-1-3
SONET,G,N,1,1,3
# Rejected records: 0
""")

# If the exports and the orders are both at fault, it's the exports that are reported.
message = "slotmap: both_at_fault: sonet.csv: The file is empty\n"
check("both_at_fault", "SDH,G,A,1,1-1-1\n", "", "ORDER,N,G,2,1\n", 2, err=message)

# An order's gateway must be in ASCII, though its circuit needn't be.
exports = {"sdh.csv": "SDH,G,A,1,1-1-1\n"}
orders = "ORDER,Zürich 1,G,1,1\nORDER,N,Zürich,1,1\n"
message = "slotmap: line 2 of the orders: a gateway must have a name in printable ASCII\n"
check_case("not_ascii", exports, 2, orders=orders, err=message)

# Blanks don't make a different gateway, but case does.
orders = "ORDER,M,G,1,1,g,1,1\n\nORDER,N,G,1,1,H,1,1, G ,2,2\n"
message = "slotmap: line 3 of the orders: a gateway is named twice\n"
check_case("named_twice", exports, 2, orders=orders, err=message)
