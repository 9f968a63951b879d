#!/usr/bin/env python3
"""Checks the sheet that the built program prints for each of the owner's cases, and a few more.

The cases are written out here because examples.jsonl and ticket.jsonl are the owner's, and are
rewritten or removed between tickets. No test may read them.
"""
from harness import check_case

# A record that's rejected only for its circuit's name holds its slot.
exports = {
    "sdh.csv": (
        "SDH,NYC-1,A,1,1-1-1\n"
        "SDH,NYC-1,,1,1-1-1\n"
        "SDH,NYC-1,B,1,1-1-2\n"
    ),
    "sonet.csv": (
        "SONET,NYC-1,A,1,1,1\n"
        "SONET,NYC-1,B,1,1,2\n"
    ),
}
check_case("unnamed", exports, 1, """\
Cross-connects: 1

NYC-1: VC-4 1 = STS-3c 1 (STS-1 1 to 3)
  K-L-M  STS-1  VT group  VT2  Circuit
  1-1-2      1         1    2  B

Circuits whose ends disagree: 0

Slots named by more than one circuit: 1

NYC-1: STS-3c 1 STS-1 1 VT group 1 VT2 1
  A: SDH has VC-4 1 TU-12 1-1-1 = STS-3c 1 STS-1 1 VT group 1 VT2 1 (sdh.csv:1)
  (unnamed, rejected): SDH has VC-4 1 TU-12 1-1-1 = STS-3c 1 STS-1 1 VT group 1 VT2 1 (sdh.csv:2)
  A: SONET has STS-3c 1 STS-1 1 VT group 1 VT2 1 = VC-4 1 TU-12 1-1-1 (sonet.csv:1)

Rejected records: 1

sdh.csv:2: the gateway and the circuit must each have a name in printable UTF-8
  SDH,NYC-1,,1,1-1-1
""")

# It's listed among the others in order of file and line, and it's no circuit's end.
exports = {
    "a.csv": (
        "SONET,NYC-1,X\x1b1,5,4,3\n"
        "SONET,NYC-1, ,768,7,3\n"
    ),
    "b.csv": (
        "SDH,NYC-1,A,2,2-4-3\n"
        "SDH,NYC-1,,2,2-4-3\n"
        "SDH,NYC-1,B,2,2-4-3\n"
        "SDH,NYC-1,C,256,3-7-3\n"
    ),
    "c.csv": (
        "SONET,NYC-1,A,5,4,3\n"
        "SONET,NYC-1,B,5,4,3\n"
    ),
}
check_case("crowded", exports, 1, """\
Cross-connects: 0

Circuits whose ends disagree: 1

NYC-1: C: it has no SONET end
  SDH has VC-4 256 TU-12 3-7-3 = STS-3c 256 STS-1 768 VT group 7 VT2 3 (b.csv:4)

Slots named by more than one circuit: 2

NYC-1: STS-3c 2 STS-1 5 VT group 4 VT2 3
  (unnamed, rejected): SONET has STS-3c 2 STS-1 5 VT group 4 VT2 3 = VC-4 2 TU-12 2-4-3 (a.csv:1)
  A: SDH has VC-4 2 TU-12 2-4-3 = STS-3c 2 STS-1 5 VT group 4 VT2 3 (b.csv:1)
  (unnamed, rejected): SDH has VC-4 2 TU-12 2-4-3 = STS-3c 2 STS-1 5 VT group 4 VT2 3 (b.csv:2)
  B: SDH has VC-4 2 TU-12 2-4-3 = STS-3c 2 STS-1 5 VT group 4 VT2 3 (b.csv:3)
  A: SONET has STS-3c 2 STS-1 5 VT group 4 VT2 3 = VC-4 2 TU-12 2-4-3 (c.csv:1)
  B: SONET has STS-3c 2 STS-1 5 VT group 4 VT2 3 = VC-4 2 TU-12 2-4-3 (c.csv:2)

NYC-1: STS-3c 256 STS-1 768 VT group 7 VT2 3
  (unnamed, rejected): SONET has STS-3c 256 STS-1 768 VT group 7 VT2 3 = VC-4 256 TU-12 3-7-3 (a.csv:2)
  C: SDH has VC-4 256 TU-12 3-7-3 = STS-3c 256 STS-1 768 VT group 7 VT2 3 (b.csv:4)

Rejected records: 3

a.csv:1: the gateway and the circuit must each have a name in printable UTF-8
  SONET,NYC-1,X\ufffd1,5,4,3

a.csv:2: the gateway and the circuit must each have a name in printable UTF-8
  SONET,NYC-1, ,768,7,3

b.csv:2: the gateway and the circuit must each have a name in printable UTF-8
  SDH,NYC-1,,2,2-4-3
""")

# A slot that only rejected records name isn't shared.
exports = {
    "sdh.csv": (
        "SDH,NYC-1,A,1,1-1-1\n"
        "SDH,BOS-1,,1,1-1-1\n"
        "SDH,NYC-1,,1,2-1-1\n"
    ),
    "sonet.csv": (
        "SONET,NYC-1,A,1,1,1\n"
        "SONET,NYC-1,X\x1b,2,1,1\n"
    ),
}
check_case("only_rejected", exports, 1, """\
Cross-connects: 1

NYC-1: VC-4 1 = STS-3c 1 (STS-1 1 to 3)
  K-L-M  STS-1  VT group  VT2  Circuit
  1-1-1      1         1    1  A

Circuits whose ends disagree: 0

Slots named by more than one circuit: 0

Rejected records: 3

sdh.csv:2: the gateway and the circuit must each have a name in printable UTF-8
  SDH,BOS-1,,1,1-1-1

sdh.csv:3: the gateway and the circuit must each have a name in printable UTF-8
  SDH,NYC-1,,1,2-1-1

sonet.csv:2: the gateway and the circuit must each have a name in printable UTF-8
  SONET,NYC-1,X\ufffd,2,1,1
""")

# A wrong form, a number out of range or a bad gateway name holds nothing.
exports = {
    "sdh.csv": (
        "SDH,NYC-1,A,2,1-1-1\n"
        "SDH,NYC-1,,1,4-1-1\n"
        'SDH,NYC-1,"LON, NYC",2,1-1-1\n'
        "SDH,,B,2,1-1-1\n"
        "SDH,NYC-1\u00a0,,2,1-1-1\n"
    ),
    "sonet.csv": "SONET,NYC-1,A,4,1,1\n",
}
check_case("guesses", exports, 1, """\
Cross-connects: 1

NYC-1: VC-4 2 = STS-3c 2 (STS-1 4 to 6)
  K-L-M  STS-1  VT group  VT2  Circuit
  1-1-1      4         1    1  A

Circuits whose ends disagree: 0

Slots named by more than one circuit: 0

Rejected records: 4

sdh.csv:2: K must be from 1 to 3
  SDH,NYC-1,,1,4-1-1

sdh.csv:3: expected SDH,gateway,circuit,VC-4,K-L-M
  SDH,NYC-1,"LON, NYC",2,1-1-1

sdh.csv:4: the gateway and the circuit must each have a name in printable UTF-8
  SDH,,B,2,1-1-1

sdh.csv:5: the gateway and the circuit must each have a name in printable UTF-8
  SDH,NYC-1\u00a0,,2,1-1-1
""")

# A gateway's name must be in ASCII, which is checked last. A circuit's needn't be.
exports = {
    "sdh.csv": (
        "SDH,NYC-1,A,1,1-1-1\n"
        "SDH,NYC-1\u00a0,B,1,1-1-1\n"
        "SDH,NYC\u200b-1,C,1,1-1-1\n"
        "SDH,Zürich,D,1,1-8-1\n"
        "SDH,ZRH ~1,Zürich 東京,1,1-1-1\n"
    ),
    "sonet.csv": (
        "SONET,NYC-1,A,1,1,1\n"
        "SONET,NYC-1\u00a0,B,1,1,1\n"
        "SONET,Zürich,D,1,1,1\n"
        "SONET,ZRH ~1,Zürich 東京,1,1,1\n"
    ),
}
check_case("look_alikes", exports, 1, """\
Cross-connects: 2

NYC-1: VC-4 1 = STS-3c 1 (STS-1 1 to 3)
  K-L-M  STS-1  VT group  VT2  Circuit
  1-1-1      1         1    1  A

ZRH ~1: VC-4 1 = STS-3c 1 (STS-1 1 to 3)
  K-L-M  STS-1  VT group  VT2  Circuit
  1-1-1      1         1    1  Zürich 東京

Circuits whose ends disagree: 0

Slots named by more than one circuit: 0

Rejected records: 5

sdh.csv:2: a gateway's name must be in ASCII
  SDH,NYC-1\u00a0,B,1,1-1-1

sdh.csv:3: a gateway's name must be in ASCII
  SDH,NYC\u200b-1,C,1,1-1-1

sdh.csv:4: L must be from 1 to 7
  SDH,Zürich,D,1,1-8-1

sonet.csv:2: a gateway's name must be in ASCII
  SONET,NYC-1\u00a0,B,1,1,1

sonet.csv:3: a gateway's name must be in ASCII
  SONET,Zürich,D,1,1,1
""")

# An export of zero bytes can't be read.
exports = {
    "sdh.csv": "SDH,NYC-1,A,1,1-1-1\n",
    "sdh-east.csv": "",
    "sonet.csv": "SONET,NYC-1,A,1,1,1\n",
}
check_case("zero_bytes", exports, 2, err="slotmap: zero_bytes: sdh-east.csv: The file is empty\n")

# One with anything in it can, and a hidden file is ignored.
exports = {
    "sdh.csv": "SDH,NYC-1,A,1,1-1-1\n",
    ".sdh-east.csv": "",
    "sdh-west.csv": "\n",
    "sdh-north.csv": "# no circuits yet",
    "sonet.csv": "SONET,NYC-1,A,1,1,1\n",
}
check_case("nearly_empty", exports, 0, """\
Cross-connects: 1

NYC-1: VC-4 1 = STS-3c 1 (STS-1 1 to 3)
  K-L-M  STS-1  VT group  VT2  Circuit
  1-1-1      1         1    1  A

Circuits whose ends disagree: 0

Slots named by more than one circuit: 0

Rejected records: 0
""")

# A spare record needs no partner, and may be repeated.
exports = {
    "sdh.csv": (
        "SDH,NYC-1,A,1,1-1-1\n"
        "SDH,NYC-1,SPARE,1,1-1-2\n"
        "SDH,NYC-1, SPARE ,1,1-1-3\n"
        "SDH,NYC-1,SPARE,1,1-1-3\n"
        "SDH,NYC-1,SPARE,2,3-7-3\n"
    ),
    "sonet.csv": (
        "SONET,NYC-1,A,1,1,1\n"
        "SONET,NYC-1,SPARE,1,1,2\n"
        "SONET,NYC-1,SPARE,768,7,3\n"
    ),
}
check_case("spare", exports, 0, """\
Cross-connects: 1

NYC-1: VC-4 1 = STS-3c 1 (STS-1 1 to 3)
  K-L-M  STS-1  VT group  VT2  Circuit
  1-1-1      1         1    1  A

Circuits whose ends disagree: 0

Slots named by more than one circuit: 0

Rejected records: 0
""")

# Exports that have only spare records give an empty sheet.
exports = {
    "sdh.csv": "SDH,BOS-1,SPARE,1,1-1-1\n",
    "sonet.csv": "SONET,BOS-1,SPARE,1,1,1\n",
}
check_case("only_spare", exports, 0, """\
Cross-connects: 0

Circuits whose ends disagree: 0

Slots named by more than one circuit: 0

Rejected records: 0
""")

# A spare record doesn't contradict a circuit's, and is no circuit's end.
exports = {
    "plan.csv": (
        "# N: filled\n"
        "SDH,NYC-1,N,1,1-1-1\n"
        "SONET,NYC-1,N,1,1,1\n"
        "# Rejected records: 0\n"
    ),
    "sdh.csv": (
        "SDH,NYC-1,SPARE,1,1-1-1\n"
        "SDH,NYC-1,HALF,1,1-1-2\n"
    ),
    "sonet.csv": (
        "SONET,NYC-1,SPARE,1,1,1\n"
        "SONET,NYC-1,SPARE,1,1,2\n"
    ),
}
check_case("spare_and_held", exports, 1, """\
Cross-connects: 1

NYC-1: VC-4 1 = STS-3c 1 (STS-1 1 to 3)
  K-L-M  STS-1  VT group  VT2  Circuit
  1-1-1      1         1    1  N

Circuits whose ends disagree: 1

NYC-1: HALF: it has no SONET end
  SDH has VC-4 1 TU-12 1-1-2 = STS-3c 1 STS-1 1 VT group 1 VT2 2 (sdh.csv:2)

Slots named by more than one circuit: 0

Rejected records: 0
""")

# Only SPARE itself is spare, and a faulty line is rejected even if it says so.
exports = {
    "sdh.csv": (
        "SDH,NYC-1,Spare,1,1-1-1\n"
        "SDH,NYC-1,SPARE 1,1,1-1-2\n"
        "SDH,NYC-1,SPARE,1,1-1-3\n"
        "SDH,NYC-1,SPARE,1,1-2\n"
    ),
    "sonet.csv": (
        "SONET,NYC-1,Spare,1,1,1\n"
        "SONET,NYC-1,SPARE 1,1,1,2\n"
        "SONET,Zürich,SPARE,1,1,1\n"
    ),
}
check_case("like_spare", exports, 1, """\
Cross-connects: 2

NYC-1: VC-4 1 = STS-3c 1 (STS-1 1 to 3)
  K-L-M  STS-1  VT group  VT2  Circuit
  1-1-1      1         1    1  Spare
  1-1-2      1         1    2  SPARE 1

Circuits whose ends disagree: 0

Slots named by more than one circuit: 0

Rejected records: 2

sdh.csv:4: expected SDH,gateway,circuit,VC-4,K-L-M
  SDH,NYC-1,SPARE,1,1-2

sonet.csv:3: a gateway's name must be in ASCII
  SONET,Zürich,SPARE,1,1,1
""")

# A record that's out of range is always listed. A spare one's line counts in line numbers.
exports = {"sdh.csv": "SDH,NYC-1,SPARE,1,1-7-1\nSDH,NYC-1,SPARE,1,1-8-1\n"}
check_case("spare_out_of_range", exports, 1, """\
Cross-connects: 0

Circuits whose ends disagree: 0

Slots named by more than one circuit: 0

Rejected records: 1

sdh.csv:2: L must be from 1 to 7
  SDH,NYC-1,SPARE,1,1-8-1
""")

# A comment can't swallow the records of an export whose lines end in some other way.
problem = "a comment can't have U+2028, U+2029 or a control character other than a tab"
for folder, end in [("next_line", "\x85"), ("separator", "\u2028"), ("form_feed", "\f")]:
    exports = {"sdh.csv": f"# Export{end}SDH,NYC-1,A,1,1-1-1{end}SONET,NYC-1,A,1,1,1{end}"}
    check_case(folder, exports, 2, err=f"slotmap: {folder}: sdh.csv:1: {problem}\n")

# A subfolder isn't read, but it's named, unless it's hidden. Other comments are still ignored.
exports = {
    "sdh.csv": "# Export\tof Ålesund…\nSDH,NYC-1,A,1,1-1-1\n",
    "sonet.csv": "SONET,NYC-1,A,1,1,1\n",
    "east/sdh.csv": "SDH,NYC-1,B,1,1-1-1\n",
    ".old/sdh.csv": "SDH,NYC-1,C,1,1-1-1\n",
}
check_case("subfolder", exports, 0, """\
Cross-connects: 1

NYC-1: VC-4 1 = STS-3c 1 (STS-1 1 to 3)
  K-L-M  STS-1  VT group  VT2  Circuit
  1-1-1      1         1    1  A

Circuits whose ends disagree: 0

Slots named by more than one circuit: 0

Rejected records: 0
""", "slotmap: subfolder: east: skipped, since subfolders aren't read\n")

# A circuit is judged separately at each gateway, and names are in order of their bytes.
exports = {
    "sdh.csv": (
        "SDH,NYC-1,Through,4,2-5-1\n"
        "SDH,BOS-1,Through,1,3-1-2\n"
        "SDH,NYC-1,b 10,1,1-1-1\n"
        "SDH,NYC-1,b 10,1,1-1-2\n"
    ),
    "sonet.csv": (
        "SONET,NYC-1,Through,11,5,1\n"
        "SONET,BOS-1,Through,3,2,1\n"
        "SONET,NYC-1,b 9,2,1,1\n"
        "SONET,NYC-1,b 10,1,1,1\n"
        "SONET,NYC-1,Z,3,1,1\n"
    ),
}
check_case("through", exports, 1, """\
Cross-connects: 1

NYC-1: VC-4 4 = STS-3c 4 (STS-1 10 to 12)
  K-L-M  STS-1  VT group  VT2  Circuit
  2-5-1     11         5    1  Through

Circuits whose ends disagree: 4

BOS-1: Through: its ends are in different slots
  SDH has VC-4 1 TU-12 3-1-2 = STS-3c 1 STS-1 3 VT group 1 VT2 2 (sdh.csv:2)
  SONET has STS-3c 1 STS-1 3 VT group 2 VT2 1 = VC-4 1 TU-12 3-2-1 (sonet.csv:2)

NYC-1: Z: it has no SDH end
  SONET has STS-3c 1 STS-1 3 VT group 1 VT2 1 = VC-4 1 TU-12 3-1-1 (sonet.csv:5)

NYC-1: b 10: its ends are in different slots
  SDH has VC-4 1 TU-12 1-1-1 = STS-3c 1 STS-1 1 VT group 1 VT2 1 (sdh.csv:3)
  SDH has VC-4 1 TU-12 1-1-2 = STS-3c 1 STS-1 1 VT group 1 VT2 2 (sdh.csv:4)
  SONET has STS-3c 1 STS-1 1 VT group 1 VT2 1 = VC-4 1 TU-12 1-1-1 (sonet.csv:4)

NYC-1: b 9: it has no SDH end
  SONET has STS-3c 1 STS-1 2 VT group 1 VT2 1 = VC-4 1 TU-12 2-1-1 (sonet.csv:3)

Slots named by more than one circuit: 0

Rejected records: 0
""")

# A record is rejected for its first fault, and the last slot of a line is in range.
exports = {
    "a.csv": (
        "SDH,G,A,257,4-1-1\n"
        "SDH,G,B,1,1-1-4\n"
        "SONET,G,C,769,1,1\n"
        "SONET,G,D,1,0,1\n"
        "SONET,G,,1,1,4\n"
        "SDH,G,F,18446744073709551617,1-1-1\n"
        "SONET,G,H,-1,1,1\n"
        "SDH,G,I,256,3-7-3\n"
        "SONET,G,I,768,7,3\n"
    ),
}
check_case("ranges", exports, 1, """\
Cross-connects: 1

G: VC-4 256 = STS-3c 256 (STS-1 766 to 768)
  K-L-M  STS-1  VT group  VT2  Circuit
  3-7-3    768         7    3  I

Circuits whose ends disagree: 0

Slots named by more than one circuit: 0

Rejected records: 7

a.csv:1: the VC-4 must be from 1 to 256
  SDH,G,A,257,4-1-1

a.csv:2: M must be from 1 to 3
  SDH,G,B,1,1-1-4

a.csv:3: the STS-1 must be from 1 to 768
  SONET,G,C,769,1,1

a.csv:4: the VT group must be from 1 to 7
  SONET,G,D,1,0,1

a.csv:5: the VT2 must be from 1 to 3
  SONET,G,,1,1,4

a.csv:6: a number is far too large
  SDH,G,F,18446744073709551617,1-1-1

a.csv:7: expected SONET,gateway,circuit,STS-1,VT group,VT2
  SONET,G,H,-1,1,1
""")

# Blanks, leading zeros and any line end are accepted, but a byte-order mark only at the start.
exports = {
    "sdh.csv": "\ufeffSDH,G,A,010,1-02-3\r\n\r\n SDH ,\tG , B , 2 , 3-1-1 \rSDH,G,C,2,1-7-1",
    "sonet.csv": "# SONET\rSONET,G,A,28,2,3\nSONET,G,B,6,1,1\r\n\ufeffSONET,G,C,4,7,1\n",
}
check_case("line_ends", exports, 1, """\
Cross-connects: 2

G: VC-4 2 = STS-3c 2 (STS-1 4 to 6)
  K-L-M  STS-1  VT group  VT2  Circuit
  3-1-1      6         1    1  B

G: VC-4 10 = STS-3c 10 (STS-1 28 to 30)
  K-L-M  STS-1  VT group  VT2  Circuit
  1-2-3     28         2    3  A

Circuits whose ends disagree: 1

G: C: it has no SONET end
  SDH has VC-4 2 TU-12 1-7-1 = STS-3c 2 STS-1 4 VT group 7 VT2 1 (sdh.csv:4)

Slots named by more than one circuit: 0

Rejected records: 1

sonet.csv:4: a record must begin with SDH or SONET
  \ufeffSONET,G,C,4,7,1
""")

# Neither a subfolder nor a hidden file is an export, and a run that stops names no subfolder.
exports = {"east/sdh.csv": "SDH,G,A,1,1-1-1\n", ".upload.csv": "SDH,G,A,1,1-1-1\n"}
check_case("no_exports", exports, 2, err="slotmap: no_exports: There are no exports here\n")
