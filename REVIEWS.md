# Reviews

## 2027-01-07, at e52820b
No bug found.

### What I tried
- 2,500 random folders with orders, against a new model written from README.md and NOTES.md. They had spare records, crowded and nearly full VC-4s, each range's ends, names that look like comments or keywords, damaged bytes and mixed line ends. Rows, the lists' counts, plans and exit codes all matched, and so did the sheets after 1,875 plans were saved.
- Odd folder names, links, a pipe as an export, a wrong command line, closed or full streams, a writer and a reader that stall for 70 s, and piping the program into itself.
- Exports that were appended to, cut, rewritten, renamed over or removed during a run. In 400 runs under constant drops by rename, none was missed. That was on ext4 alone.
- A million circuits (6 s), those with a million orders (9 s), 50,000 exports, an order with 50,000 gateways, a 400 MB line, and eight full gateways whose circuits all have one name, or none. The only slow case was contrived: 50,000 unnamed records and then 100,000 circuits, all in one slot, took 18 s.

### Gaps for the owner to decide
README.md or NOTES.md names each of these, so none counts as a bug. I saw each one happen, and those that give no warning come first.

1. **An export that's cut after a whole record passes for complete.** With A's two ends in 1-1-1 and a last line `SDH,G,B,1,1-1-1`, the slot is listed as shared. Without that line, A is placed, and the exit code is 0. Should exports have an end marker?
2. **Records that move between exports during a run can be missed.** While a second export was being read, I moved a circuit from the third to the first, each by rename. The sheet lacked it, with exit code 0. Should a run stop if an export that it has read is replaced?
3. **Two runs give out the same slot** unless the first plan is saved between them. `ORDER,N,G,1,1` and then `ORDER,M,G,1,1` both got 1-1-1. Once it's saved, N is on the sheet like a built circuit, though neither network has it.
4. **A plan can use a VC-4 that the line doesn't have,** or that one large circuit fills. At a gateway whose only record is in VC-4 2, `ORDER,N,G,200,256` got VC-4 200, with exit code 0.
5. **Exports in a subfolder are skipped without a word.** With A's ends in sub/x, its slot went to a new order, with exit code 0.
6. **A gateway that's spelled in two ways hides a shared slot.** A at `G` and B at `g` were both placed in 1-1-1, with exit code 0.
7. **A real circuit called `SPARE` loses its slot** to the next order, with exit code 0.
8. **An order that's cut short can pass for whole.** With VC-4s 1 to 25 full, `ORDER,N,G,1,256` is filled, but cut to `ORDER,N,G,1,25` it's refused with `no free slot`.
9. **A record with the wrong form holds no slot, and a comma in a circuit's name is enough.** Both networks had `"Acme, Inc"` in 1-1-1, as in `SDH,G,"Acme, Inc",1,1-1-1`, and a plan gave that slot to a new order. It listed the two rejections and exited with 1, but didn't connect them with the slot. Likewise the sheet places A in a slot that `SDH,G,B,1,1-1-1,` names. Should a rejected line stop a plan?
