# Reviews

## 2027-01-07, at e52820b
No bug found.

### What I tried
- 2,500 random folders with orders, against a new model written from README.md and NOTES.md. They had spare records, crowded and nearly full VC-4s, each range's ends, names that look like comments or keywords, damaged bytes and mixed line ends. Rows, the lists' counts, plans and exit codes all matched, and so did the sheets after 1,875 plans were saved.
- Odd folder names, links, a pipe as an export, a wrong command line, closed or full streams, a writer and a reader that stall for 70 s, and piping the program into itself.
- Exports that were appended to, cut, rewritten, renamed over or removed during a run. In 400 runs under constant drops by rename, none was missed. That was on ext4 alone.
- A million circuits (6 s), those with a million orders (9 s), 50,000 exports, an order with 50,000 gateways, a 400 MB line, and eight full gateways whose circuits all have one name, or none. The only slow case was contrived: 50,000 unnamed records and then 100,000 circuits, all in one slot, took 18 s.

### Gaps for the owner to decide
README.md or NOTES.md names each of these, so none counts as a bug. I saw each one happen, and those that give no warning come first.

1. **An export that's cut after a whole record passes for complete.** With A's two ends in 1-1-1 and a last line `SDH,G,B,1,1-1-1`, the slot is listed as shared. Without that line, A is placed, and the exit code is 0. Should exports have an end marker?
2. **Records that move between exports during a run can be missed.** While a second export was being read, I moved a circuit from the third to the first, each by rename. The sheet lacked it, with exit code 0. Should a run stop if an export that it has read is replaced?
3. **Two runs give out the same slot** unless the first plan is saved between them. `ORDER,N,G,1,1` and then `ORDER,M,G,1,1` both got 1-1-1. Once it's saved, N is on the sheet like a built circuit, though neither network has it.
4. **A plan can use a VC-4 that the line doesn't have,** or that one large circuit fills. At a gateway whose only record is in VC-4 2, `ORDER,N,G,200,256` got VC-4 200, with exit code 0.
5. **Exports in a subfolder are skipped without a word.** With A's ends in sub/x, its slot went to a new order, with exit code 0.
6. **A gateway that's spelled in two ways hides a shared slot.** A at `G` and B at `g` were both placed in 1-1-1, with exit code 0.
7. **A real circuit called `SPARE` loses its slot** to the next order, with exit code 0.
8. **An order that's cut short can pass for whole.** With VC-4s 1 to 25 full, `ORDER,N,G,1,256` is filled, but cut to `ORDER,N,G,1,25` it's refused with `no free slot`.
9. **A record with the wrong form holds no slot, and a comma in a circuit's name is enough.** Both networks had `"Acme, Inc"` in 1-1-1, as in `SDH,G,"Acme, Inc",1,1-1-1`, and a plan gave that slot to a new order. It listed the two rejections and exited with 1, but didn't connect them with the slot. Likewise the sheet places A in a slot that `SDH,G,B,1,1-1-1,` names. Should a rejected line stop a plan?

## 2027-01-07, at 424b2f6
No bug found. The code is the same as at the review above, so I looked where that one didn't.

### What I tried
- The release build, made as README.md says. I ordered 1,111,855 circuits, one for each character that a name may have, with that character at its start, middle and end. Once the plan was saved, each was on the sheet under its own name and in the right slot. Each of the 207 unprintable characters made an order bad, and no byte in an export's name put a record in a plan.
- An error injected at each listing, opening and reading of two exports. Each gave exit code 2 and no sheet. A sheet that outgrew a limit on file size gave 3.
- Signals to the program and to the C module's process, early and late in a run. Also non-blocking pipes, orders typed at a terminal, one core, and twelve runs at once. No run printed a wrong or partial sheet.
- Drops by rename during 2,500 runs on ext4, and 156,000 listings by the C module alone on tmpfs. No export was missed or listed twice. Network file systems are still untried.
- Exports in UTF-16, UTF-32, EBCDIC and gzip, 200 MB of random bytes, and 2.2 GB of zeros. Each was listed as rejected, with exit code 1.
- 300,000 gateways, 500,000 orders for one free slot, and 200,000 circuits in one slot, in at most 2 s each.

### More gaps for the owner to decide
These follow from rules in README.md or NOTES.md, so none counts as a bug. I saw each one happen. Only 15 and 16 give any warning.

10. **Running the same orders again, and saving over their plan, frees its slots.** `ORDER,N,G,1,1` got 1-1-2, and I saved that plan. The second plan said `# N: filled` and had no records. Once it replaced the first, `ORDER,M,G,1,1` got 1-1-2 too, with exit code 0. Should a plan say which slot a circuit keeps?
11. **An export that fails before its first record passes for one with none,** unless it has zero bytes. With only a byte-order mark in it, or the cut header `# Export of NY`, it's accepted, and the exit code is 0. A plan takes its slots for free. An end marker, as in gap 1, would catch this too.
12. **A comment can swallow a whole export.** One that began with `# h`, and whose lines ended with U+0085, U+2028 or a form feed, was read as one comment. Its circuit's slot went to a new order, with exit code 0. Should a comment that has such a character be rejected?
13. **An order whose name only looks like a built circuit's gets a second slot.** With `A` in 1-1-1, an order for `A` followed by a no-break space got 1-1-2, with exit code 0. So did an order for `Zürich` whose ü was two code points, where the export's was one.
14. **An old export keeps a ceased circuit on the sheet.** With A in 1-1-1 in one export, and that slot `SPARE` in both networks in another, A is placed, and the exit code is 0. The ticket asks for this, but README.md doesn't tell users to remove old exports. They cost time too: 365 daily copies of one full gateway took 60 s and 7 GB, for a sheet of 16,128 rows.
15. **An order for a circuit whose own records were rejected is filled as if it were new.** With `SDH,G,N,1,1-8-1` and `SONET,G,N,1,8,1`, and a spare record at G, `ORDER,N,G,1,1` got 1-1-1. The plan lists the two rejections and exits with 1, but doesn't say that they're N's.
16. **`| tee FOLDER/plan` spoils the folder, as `>` does.** It left an empty export, which stopped that run and the next. README.md warns only of `>`.

### Also seen
Each of these stops the run with no sheet, and neither README.md nor NOTES.md mentions it.
- Replacing the whole folder during a run, by a rename or by changing a link to it, gives exit code 2 with a misleading `Permission denied`.
- Root gets `Permission denied` for an export that only another user may read, though `cat` reads it.
- The runtime refuses a folder on the system's shared-memory file system, with exit code 2. That's why only the C module was tried on tmpfs.
- Under `ulimit -f 512` or less, even a two-line export gives a panic, with exit code 101 and `too many open files`. It works from `ulimit -f 1024`. I didn't count this as a bug, since it takes an unusually low limit and no input brings it on.
