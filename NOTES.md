# Notes

## Open questions
- **What do the element managers really write?** SPEC.md gives no format, so the program has its own: one comma-separated record on a line, tagged SDH or SONET. Only the C module knows it.
- **How are STS-1s numbered?** Here they count along the whole line, so VC-4 n is STS-3c n, which spans STS-1s 3n-2 to 3n. K picks one of those three, L is the VT group and M is the VT2. Equipment that numbers STS-1s in their interleaved order would need another mapping.
- **How many VC-4s can there be?** SPEC.md gives no range. Here it's 1 to 256, and STS-1s are 1 to 768, as on the largest standard line (STM-256, OC-768). A gateway's name stands for one line, so a site with several lines gives each a name.
- **Does a circuit with only one end belong on the sheet?** Here it doesn't. It's listed as disagreeing, with the slot that its one end maps to.
- **Who gets a slot that two circuits name?** Here nobody does, even if one of them has two ends that agree, since the other may be carrying traffic there.
- **Are there circuits that fill a whole VC-4?** Here there are only 2-megabit ones. A VC-4's STS-3c is shown above its tributaries.

## Rules that must always hold
1. Each of a VC-4's 63 tributaries has a SONET slot to itself, inside that VC-4's STS-3c.
2. Mapping a slot back gives the same K-L-M.
3. No two circuits are placed in the same slot.
4. A record whose numbers are out of range is rejected and listed, never mapped.
5. A circuit is on the sheet only if its two ends agree, and one that's left off is listed with the reason.
6. The C module reads exports only from the folder that I named, and changes nothing.
