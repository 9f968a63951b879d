# slotmap

At a gateway between an SDH network and a SONET network, each side has its own name for a 2-megabit circuit's slot. slotmap reads both networks' slot exports from one folder, and does two jobs for a transport engineer:

- It prints a **sheet**, which says which SONET slot carries each circuit, and lists what doesn't fit.
- It prints a **plan**, which chooses free slots for circuits that have been ordered.

It changes no file. Before you act on either, read [the limits that can cost you a slot](#limits-that-can-cost-you-a-slot). NOTES.md has the finer rules.

## Getting a sheet
You need Stet and a C compiler. These commands build the program and run it on an example. If you move the program, keep the folder slotmap.foreign beside it.

    stet release -o out/slotmap
    out/slotmap testdata/example

```text
Cross-connects: 3

NYC-1: VC-4 1 = STS-3c 1 (STS-1 1 to 3)
  K-L-M  STS-1  VT group  VT2  Circuit
  1-1-1      1         1    1  LON-NYC 001
  3-7-2      3         7    2  LON-NYC 002

NYC-1: VC-4 2 = STS-3c 2 (STS-1 4 to 6)
  K-L-M  STS-1  VT group  VT2  Circuit
  2-4-3      5         4    3  PAR-CHI 001

Circuits whose ends disagree: 1

NYC-1: PAR-CHI 002: its ends are in different slots
  SDH has VC-4 2 TU-12 1-2-3 = STS-3c 2 STS-1 4 VT group 2 VT2 3 (sdh.csv:5)
  SONET has STS-3c 2 STS-1 4 VT group 3 VT2 2 = VC-4 2 TU-12 1-3-2 (sonet.csv:5)

Slots named by more than one circuit: 0

Rejected records: 1

sdh.csv:6: L must be from 1 to 7
  SDH,BOS-1,ROM-BOS 001,2,1-8-1
```

TU-12 K-L-M in VC-4 n goes to STS-1 3(n-1)+K, VT group L and VT2 M, and the VC-4 goes to STS-3c n. So STS-1s are counted along the whole line, and not in their interleaved order.

The exit code is 0 if the three lists are empty, and 1 if they aren't. It's 2, with no sheet, if the command line is wrong or the exports can't be read, and 3 if the sheet couldn't be written. Save a sheet outside the folder, or a later run will read it as an export.

### The exports
Each file in the folder is an export, with one record on a line. Blank lines are ignored, and so are comments, which begin with #.

    SDH,gateway,circuit,VC-4,K-L-M
    SONET,gateway,circuit,STS-1,VT group,VT2

The VC-4 is from 1 to 256, and the STS-1 from 1 to 768. K, M and the VT2 are from 1 to 3, and L and the VT group from 1 to 7. A gateway's name is printable ASCII, and a circuit's is printable UTF-8. Names are compared exactly, so `NYC-1` and `nyc-1` are two gateways.

A record **holds** the slot that it names, so no other circuit is placed there. One that breaks these rules is rejected and listed, and holds its slot only if all that's wrong is its circuit's name.

A **spare** record marks an unused slot, by giving exactly `SPARE` as its circuit. It holds no slot, frees none that another record holds, and is never shown or counted.

A hidden file, whose name begins with a dot, isn't read. So write an export under such a name and then rename it, since a half-written one can pass for complete. An export of zero bytes stops the run, so give one that has no records a blank line or a comment.

## Getting a plan
With `--assign`, slotmap reads orders from standard input, one on a line:

    ORDER,circuit,gateway,first VC-4,last VC-4

The circuit may use any VC-4 from the first to the last. Repeat the last three fields for each further gateway that it crosses. These commands make a plan for a copy of the example:

    mkdir -p tmp
    cp -R testdata/example tmp/exports
    out/slotmap tmp/exports --assign > tmp/plan.csv <<EOF
    ORDER,LON-NYC 003,NYC-1,1,4
    ORDER,PAR-CHI 001,NYC-1,1,4
    ORDER,PAR-CHI 002,NYC-1,1,4
    ORDER,ROM-BOS 002,BOS-1,1,4
    EOF
    cat tmp/plan.csv

```text
# LON-NYC 003: filled
SDH,NYC-1,LON-NYC 003,1,1-1-2
SONET,NYC-1,LON-NYC 003,1,1,2
# PAR-CHI 001: filled
# already in sdh.csv:4
SDH,NYC-1,PAR-CHI 001,2,2-4-3
# already in sonet.csv:4
SONET,NYC-1,PAR-CHI 001,5,4,3
# PAR-CHI 002: refused at NYC-1: its ends are in different slots
# ROM-BOS 002: refused at BOS-1: a rejected record may hold any slot
# Rejected records: 1
# sdh.csv:6: L must be from 1 to 7
```

Orders are taken in turn. A circuit keeps the slot that it has at a gateway, or else gets the first free one in its range. The plan gives both networks' records, and those with no `already in` comment have to be added.

An order is filled at all of its gateways or at none. It's refused for the first of these reasons that applies:

1. `unknown gateway`: No accepted record names the gateway. To open a new gateway, give it one spare record in either network and any slot, such as `SDH,CHI-1,SPARE,1,1-1-1`.
2. `a rejected record may hold any slot`: The gateway is **in doubt**, because it's the second field of a rejected line that holds no slot. Every order there is refused until you mend or remove that line.
3. `its ends are in different slots`: The circuit's accepted records there name more than one slot.
4. `its slot is shared`: A record that isn't one of the circuit's own holds that slot too.
5. `its slot is outside those VC-4s`: The circuit already has a slot, but not in the order's range.
6. `no free slot`: The circuit needs a slot, and the range has none left.

The exit code is 1 if an order was refused or a record rejected, and otherwise 0, even if other circuits disagree. It's 2, with no plan, if the command line is wrong, the exports or the orders can't be read, or a line of the orders is bad. It's 3 if the plan couldn't be written.

### Saving a plan
A plan is itself an export, and saving it in the folder reserves its slots. Until then, another run can give them out again. If the exit code was 0 or 1, copy the plan in under a hidden name, and then rename it:

    cp tmp/plan.csv tmp/exports/.plan-1.csv
    mv tmp/exports/.plan-1.csv tmp/exports/plan-1.csv
    out/slotmap tmp/exports | grep 'LON-NYC 003'

```text
  1-1-2      1         1    2  LON-NYC 003
```

- **Don't send a plan straight into the folder.** Both `>` and `tee` leave an empty export there, which stops that same run.
- **Give each plan a name of its own.** A plan holds only its own filled orders' slots, so save one over an earlier plan only if it fills all of that plan's orders again.
- **Remove a plan once the networks' own exports have its records,** or the work is called off. While it's saved, its circuits pass for built: they're on the sheet, and later plans cite them as `already in`.

## Limits that can cost you a slot
These give no warning:

- An export has no end marker. One that's cut off after a whole record, a comment or a byte-order mark passes for complete, so it can hide a shared slot or make a taken one look free.
- A circuit that moves from one export to another during a run can be missed.
- A real circuit that's called `SPARE` is passed over, and its slots look free.
- Names that only look alike are different names. An order that spells a built circuit's name in another way gets a second slot, and a gateway that's spelled in two ways can hide a shared slot.
- Only 2-megabit circuits are recorded. So a plan takes a VC-4 for empty if one large circuit fills it, or if the line doesn't have it. Leave those out of an order's range.

These give a warning, but don't protect the slot:

- A subfolder isn't read, so its exports' slots look free. Standard error names it, unless it's hidden.
- A record with a wrong form, a number out of range or a bad gateway name is listed as rejected, but the sheet can place another circuit in the slot that it meant.
- A plan can give that slot out too, if the line's second field isn't exactly the gateway's name.
- An export whose lines don't end with LF, CR LF or CR, and that doesn't begin with a comment, is one rejected line. It puts at most its first record's gateway in doubt.

## Other limits
- Remove old exports, since a newer one doesn't replace them. They keep a ceased circuit on the sheet, and cost time and memory on every run. A year's daily copies of one full gateway took about a minute and 7 GB.
- Replacing the whole folder during a run stops it, with a misleading `Permission denied`. Replace the exports one at a time instead.
- The orders have no end marker either, so a last line that's cut from `1,256` to `1,25` passes for whole.

A sheet for a million circuits (64 full gateways) took about 10 seconds and 1.4 GB. A million orders took about 2 seconds and 0.4 GB, on top of reading the exports.

## What's proved
The proofs begin with the lines that the C module in legacy/ returns, whatever they hold, and with the orders once they're parsed. They end with the sheet and its lists, or the plan, before those are turned into text. They don't rule out a crash, as when memory runs out.

Below, a record is a line that the module could split into names and numbers. A circuit is judged separately at each gateway.

**The mapping and the records**
- Different TU-12 addresses get different slots, each inside its own VC-4's STS-3c. Mapping a slot back gives the same VC-4 and K-L-M.
- A record is accepted exactly when its numbers are in range and its names are printable and not empty, with its gateway's in ASCII. Every other line is rejected, with its file, line, text and a true reason.
- Records hold slots just as described above. So one that's out of range is never mapped, and spare records change no row of the sheet.

**The sheet**
- A circuit is placed exactly when both networks have it in one slot and no other, and nothing else holds that slot.
- No two rows have the same slot at the same gateway, and no row is in a slot that another circuit's record names, even a rejected one. Every row's gateway has a name in printable ASCII.
- Each circuit whose ends disagree, and each slot that a circuit shares, is listed once with exactly its own records. A disagreement has the right reason, and nothing else is on those lists. So every accepted record but a spare one is on the sheet or on a list.

**The plan**
- An accepted order has good names and no backwards range. It doesn't call its circuit `SPARE`, name a gateway twice or repeat another order's circuit.
- Each order is filled or refused just as described above, and a refused one takes no slot. A record is marked `already in` exactly when that network has the circuit there.
- No order is filled at a gateway that was found to be in doubt, or in a slot that another circuit's record names, even a rejected one.
- Adding a plan's records to the exports puts every filled order's circuit on the sheet, within its range. It moves no row, and adds no disagreement or shared slot. Those circuits keep their slots whichever other records are removed.

**The command**
- Given a good command line, it writes the sheet or the plan that was asked for, exactly when it found exports and read each to its end, and any orders were read and accepted. That output is made from every line that the module returned, and from no others.
- The exit codes are then as given above.

## What's only tested
- The C module and src/exports.c decide which files are exports, and how their bytes become lines, names and numbers. That includes stopping for an export that's empty, has a bad comment, or changes while it's read.
- The parser of orders decides which lines are accepted, what's read from them, and which bad line is reported.
- The second field of a rejected line is found correctly, so that the right gateway is in doubt.
- The exports are read once each and in order, so `already in` cites the first record by file and line.
- The printed text has every entry, with the right words, numbers and order, and no control characters from the exports.
- A printed plan reads back as both networks' records for each of its slots, with none rejected.
- Each skipped subfolder is named on standard error, and a wrong command line exits with 2.

`stet test --scripts` runs the tests. Among them, test/compare_sheets.py and test/compare_plans.py compare the built program with separate models, on damaged, crowded and large inputs. test/sanitize.sh runs the C module under the C compiler's sanitizers, if it has them.

The C module also runs in a sandbox, where it can read only the folder that you name and the system's own programs and libraries. It can't write files or use the network, and each of its answers is checked against its type.
