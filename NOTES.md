# Notes

## Open questions
None.

## Rules that must always hold
1. Each of a VC-4's 63 tributaries has a SONET slot to itself, inside that VC-4's STS-3c.
2. Mapping a slot back gives the same K-L-M.
3. No two circuits are placed in the same slot. Nor is one placed in a slot that another circuit's record names, even one that was rejected only for its circuit's name.
4. A record whose numbers are out of range is rejected and listed, never mapped, and never keeps a circuit off the sheet by holding a slot.
5. A circuit is on the sheet only if its two ends agree, and one that's left off is listed with the reason.
6. The C module reads exports only from the folder that I named, and changes nothing.
7. Every gateway on the sheet has a name in printable ASCII.
8. Adding a plan to its exports puts every filled order's circuit on the sheet, at each of its gateways and within its range. It takes no circuit off the sheet, and adds nothing to any list.
9. A refused order takes no slot at any gateway.
10. Adding spare records never changes which circuits are on the sheet, or their slots.
11. Marking a slot spare never frees it from a record that holds it.
12. No order is filled at a gateway that's in doubt.
13. A plan's own records hold every filled order's slot at each of its gateways, whichever other exports are removed.

## Other rules
- A gateway's name stands for one line, so a site with several lines gives each a name.
- The names of the folder and its exports needn't be UTF-8. A folder with a line feed in its path is refused.
- Subfolders and names that begin with a dot aren't exports, so an element manager can write a hidden file and then rename it.
- Skipped subfolders are named one to a line, in order of their bytes, before the sheet or the plan is written. Empty ones are named too, but not those further down. A run that exits with 2 names none.
- If an export can't be read, or is a link, a pipe or a device, no sheet is printed, since a missed record could hide a shared slot. A folder with no exports is an error too.
- Nor is a sheet printed if an export's size or modification time changes while it's being read. Renaming a new file over it doesn't stop the run.
- A drop during a run doesn't otherwise stop it, and each export is taken as it is when its turn comes.
- Every export counts, and a newer one doesn't replace an older one. A record that's repeated changes nothing, but a circuit that one network has in two slots disagrees.
- A circuit's ends are matched by the gateway's name and its own, so it may cross several gateways.
- A name is printable UTF-8, isn't empty and has no comma. Control characters, line and paragraph separators, direction marks and U+10FE80 to U+10FEFF aren't printable. Quotes aren't special. A number is digits alone. A record that breaks these rules is rejected and listed.
- Blanks around a field are ignored, and so is a byte-order mark at the start of an export. A record that follows one elsewhere, as where two exports were joined, is rejected. A line ends with LF, CR LF or CR.
- The control characters that a comment can't have are U+0000 to U+001F but the tab, and U+007F to U+009F. They're found by their bytes in UTF-8, even if the rest of the comment isn't UTF-8. So a lone byte 0x85 isn't one.
- A record with several faults is listed once, for the first that's found: its form, then its numbers from left to right, then whether its names are printable, and last whether its gateway's is in ASCII.
- A rejected record is no circuit's end, so its circuit may also be listed as having no end in that network.
- A record is spare if its circuit is exactly `SPARE` and nothing is wrong with it. It's no circuit's end, holds no slot, is never shown or counted, and doesn't affect the exit code. Its line still counts in line numbers.
- One spare record, from either network, makes its gateway known to `--assign`. It has no bearing on which slot is chosen.
- The sheet and the shared slots are in order of gateway and slot, the disagreements of gateway and circuit, and the rejections of file and line. So are the records under one entry. Names are ordered by their bytes.
- A circuit that one network lacks stays off the sheet, and is listed for that, with the slots that it has, even if the other network has it in two.
- Nobody gets a slot that two circuits name, even if one of them has two ends that agree, since the other may be carrying traffic there.
- On the lists and in a plan, anything in a rejected line or a file's name that isn't printable UTF-8 is shown as U+FFFD.
- An order's names, numbers, blanks, comments, line ends and byte-order mark follow the exports' rules. There may be no orders.
- A line of the orders is bad if it breaks those rules, calls its circuit `SPARE`, has a range that's backwards or outside 1 to 256, names a gateway twice, or names an earlier order's circuit. Only the first bad line is reported, and every line is counted, even a blank one or a comment.
- The exports are read before the orders, so if both are at fault, it's the exports that are reported.
- A slot is free if no record holds it and no earlier order got it. The first is the lowest by VC-4, then K, L and M.
- An order is refused at the first of its gateways, as written, where one of README.md's reasons applies.
- A plan has a filled order's records with its gateways as ordered and SDH before SONET, and with no added blanks or leading zeros. It ends with the count of rejected records, even if that's 0, and each one's file, line and reason.
