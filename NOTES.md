# Notes

## Rules that must always hold
1. Each of a VC-4's 63 tributaries has a SONET slot to itself, inside that VC-4's STS-3c, and mapping the slot back gives the same K-L-M.
2. No two circuits are placed in the same slot. Nor is one placed in a slot that another circuit's record names, even if its own two ends agree, or that record was rejected only for its circuit's name.
3. A record whose numbers are out of range is rejected and listed, never mapped, and never keeps a circuit off the sheet by holding a slot.
4. A circuit is on the sheet only if its two ends agree, and one that's left off is listed with the reason.
5. The C module reads exports only from the folder that the user named, and changes nothing.
6. Every gateway on the sheet has a name in printable ASCII.
7. Adding spare records never changes which circuits are on the sheet, or their slots, and never frees a slot from a record that holds it.
8. A refused order takes no slot at any gateway.
9. No order is filled at a gateway that's in doubt.
10. Adding a plan to its exports puts every filled order's circuit on the sheet, at each of its gateways and within its range. It takes no circuit off the sheet, and adds nothing to any list. The plan's own records then hold those slots, whichever other exports are removed.

## Other rules
**The folder**
- The names of the folder and its exports needn't be UTF-8. A folder with a line feed in its path is refused.
- The run stops if the folder has no exports, or if one is a link, a pipe or a device, since a missed record could hide a shared slot.
- Each export is taken as it is when its turn comes. The run stops if its size or modification time changes while it's being read, but not if a new file is renamed over it.
- Skipped subfolders are named one to a line, in order of their bytes, before the sheet or the plan is written, and don't affect the exit code. Empty ones are named too, but not those further down. A run that exits with 2 names none.

**Lines, in exports and orders alike**
- A line ends with LF, CR LF or CR, and every line counts in line numbers.
- Blanks around a field are ignored, and so is a byte-order mark at the very start. One elsewhere, as where two exports were joined, spoils the record that follows it.
- A number is digits alone. A name isn't empty and has no comma, and quotes aren't special. Control characters, line and paragraph separators, direction marks and U+10FE80 to U+10FEFF aren't printable.
- A comment is bad if it has U+2028, U+2029 or a control character other than a tab (U+0000 to U+001F, and U+007F to U+009F), since it could then swallow the lines after it. The run stops, and standard error gives the first such line, and its file if it's in an export.
- A comment needn't be UTF-8. Those characters are found by their bytes in UTF-8, so a lone byte 0x85 isn't one.

**Records**
- A gateway's name stands for one line, so a site with several lines gives each a name.
- A record with several faults is listed once, for the first that's found: its form, then its numbers from left to right, then whether its names are printable, and last whether its gateway's is in ASCII.
- A rejected record is no circuit's end, so its circuit may also be listed as having no end in that network.
- A spare record needs no partner in the other network. A faulty line isn't spare even if it says `SPARE`, so it's rejected like any other.
- A record that's repeated changes nothing, but a circuit that one network has in two slots disagrees. If the other network lacks it altogether, that's the reason given.

**The lists**
- A record that's rejected for its circuit's name is shown in a shared slot as `(unnamed, rejected)`. A slot that only such records name isn't listed as shared.
- The sheet and the shared slots are in order of gateway and slot, the disagreements of gateway and circuit, and the rejections of file and line. So are the records under one entry. Names are ordered by their bytes.
- On the lists and in a plan, anything in a rejected line or a file's name that isn't printable UTF-8 is shown as U+FFFD.

**Orders and plans**
- There may be no orders. A line of them is bad if it breaks the rules for lines or names, calls its circuit `SPARE`, has a range that's backwards or outside 1 to 256, names a gateway twice, or names an earlier order's circuit. Only the first bad line is reported.
- If the exports and the orders are both at fault, it's the exports that are reported.
- A slot is free if no record holds it and no earlier order got it, whether or not it's marked spare. The first is the lowest by VC-4, then K, L and M.
- A rejected line's second field runs from its first comma to the next, or to the line's end.
- An order is refused at the first of its gateways, as written, where one of README.md's reasons applies.
- A plan has a filled order's records with its gateways as ordered and SDH before SONET, and with no added blanks or leading zeros. It ends with the count of rejected records, even if that's 0, and each one's file, line and reason.
