# slotmap

Says which SONET slot carries each 2-megabit circuit at an SDH/SONET gateway. It reads both networks' slot exports from one folder, prints a cross-connect sheet, and lists what doesn't fit. It can also choose the slots for ordered circuits.

TU-12 K-L-M in VC-4 n goes to STS-1 3(n-1)+K, VT group L and VT2 M, and the VC-4 goes to STS-3c n. So STS-1s are counted along the whole line, and not in their interleaved order.

## Running it
You need Stet and a C compiler. Keep the folder slotmap.foreign beside the program.

    stet release -o out/slotmap
    out/slotmap testdata/example

```text
Cross-connects: 3

NYC-1: VC-4 1 = STS-3c 1 (STS-1 1 to 3)
  K-L-M  STS-1  VT group  VT2  Circuit
  1-1-1      1         1    1  LON-NYC 001
  3-7-2      3         7    2  LON-NYC 002

NYC-1: VC-4 2 = STS-3c 2 (STS-1 4 to 6)
  K-L-M  STS-1  VT group  VT2  Circuit
  2-4-3      5         4    3  PAR-CHI 001

Circuits whose ends disagree: 1

NYC-1: PAR-CHI 002: its ends are in different slots
  SDH has VC-4 2 TU-12 1-2-3 = STS-3c 2 STS-1 4 VT group 2 VT2 3 (sdh.csv:5)
  SONET has STS-3c 2 STS-1 4 VT group 3 VT2 2 = VC-4 2 TU-12 1-3-2 (sonet.csv:5)

Slots named by more than one circuit: 0

Rejected records: 1

sdh.csv:6: L must be from 1 to 7
  SDH,BOS-1,ROM-BOS 001,2,1-8-1
```

It exits with 0 if the three lists are empty, and with 1 if they aren't. It exits with 2 and prints no sheet if the command line is wrong or the exports can't be read, and with 3 if the sheet couldn't be written.

## The exports
Each file in the folder has one record on a line. Blank lines are ignored, and so are comments, which begin with #.

    SDH,gateway,circuit,VC-4,K-L-M
    SONET,gateway,circuit,STS-1,VT group,VT2

A comment needn't be UTF-8, but it may not have U+2028, U+2029 or a control character other than a tab, since it could then swallow the lines after it. An export with such a comment can't be read, and standard error gives the file and the first such line. In the orders, it's a bad line.

Subfolders aren't read. A run that prints a sheet or a plan names each on standard error as skipped, unless its name begins with a dot. That doesn't change the exit code.

Write an export under a name that begins with a dot, and then rename it, since a half-written one can pass for complete. An export of zero bytes counts as one that can't be read, so give one that has no records a blank line or a comment. Save the sheet somewhere else, or a later run will read it as an export.

The VC-4 is from 1 to 256, and the STS-1 from 1 to 768. K, M and the VT2 are from 1 to 3, and L and the VT group from 1 to 7. NOTES.md has the finer rules.

A gateway's name may have only the ASCII characters from space to `~`, and a circuit's may be any printable UTF-8. Both are compared exactly, case and all, so `NYC-1` and `nyc-1` are two gateways.

A record that's rejected only for its circuit's name still holds its slot. If an accepted record names that slot too, nobody is placed there, and it's listed as shared, with `(unnamed, rejected)` for the missing name. A slot that only rejected records name isn't listed as shared.

The C module that parses the exports is in legacy/, and src/exports.c connects it to the rest. Only that module reads them.

## Spare records
An element manager may export an unused slot with `SPARE` as its circuit:

    SDH,NYC-1,SPARE,1,1-1-2
    SONET,NYC-1,SPARE,1,1,2

slotmap passes over such a record. It's no circuit's end and holds no slot, it's never shown or counted, and it doesn't affect the exit code. It needs no partner in the other network, and may be repeated. Nor does it contradict another record of the same slot, which stays held, so a saved plan works while the exports still call its slots spare. A free slot needn't be marked, and `--assign` doesn't prefer one that is.

The circuit has to be exactly `SPARE`, apart from blanks around it, so `Spare` and `SPARE 1` are ordinary circuits. A line with a wrong form, a number out of range or a bad gateway name is rejected and listed even if it says `SPARE`, and isn't a spare record. It puts its gateway in doubt, as any such line does.

**To open a new gateway** to `--assign`, give it one spare record, in either network and any slot. Orders can then have that slot or any other in their range.

    echo 'SDH,BOS-1,SPARE,1,1-1-1' > FOLDER/.bos-1.csv
    mv FOLDER/.bos-1.csv FOLDER/bos-1.csv

## Finding slots for ordered circuits
With `--assign`, slotmap reads orders from standard input, and prints a plan in place of the sheet and its lists. It changes no file. Each order has a line:

    ORDER,circuit,gateway,first VC-4,last VC-4

Repeat the last three fields for each further gateway that the circuit crosses. The range is inclusive, and gives the VC-4s that may be used there. A line that orders a circuit called `SPARE` is bad, since its records would be passed over.

    out/slotmap testdata/example --assign <<EOF
    ORDER,LON-NYC 003,NYC-1,1,4
    ORDER,PAR-CHI 001,NYC-1,1,4
    ORDER,PAR-CHI 002,NYC-1,1,4
    ORDER,ROM-BOS 002,BOS-1,1,4
    EOF

```text
# LON-NYC 003: filled
SDH,NYC-1,LON-NYC 003,1,1-1-2
SONET,NYC-1,LON-NYC 003,1,1,2
# PAR-CHI 001: filled
# already in sdh.csv:4
SDH,NYC-1,PAR-CHI 001,2,2-4-3
# already in sonet.csv:4
SONET,NYC-1,PAR-CHI 001,5,4,3
# PAR-CHI 002: refused at NYC-1: its ends are in different slots
# ROM-BOS 002: refused at BOS-1: a rejected record may hold any slot
# Rejected records: 1
# sdh.csv:6: L must be from 1 to 7
```

Orders are taken in turn. At a gateway where a circuit has no accepted record, it gets the first free slot in the range. Where it has one, it keeps its slot. Either way, the plan has both networks' records. One that the exports already have comes after a comment, which names the circuit's first accepted record in that network at that gateway, by file and then line. A record with no such comment has to be added. A saved plan counts as an export, so one that's cited from a plan may not be built yet either.

An order is filled at all of its gateways or at none, and these are the reasons for refusing it, in order:

1. `unknown gateway`: no accepted record names it, not even a spare one.
2. `a rejected record may hold any slot`: the gateway is in doubt.
3. `its ends are in different slots`: the circuit's accepted records there name more than one, even within one network.
4. `its slot is shared`: the sheet would list it as shared.
5. `its slot is outside those VC-4s`.
6. `no free slot`: it needs one, and the range has none.

A gateway is **in doubt** if its name is the second field of a rejected line that holds no slot, whatever else is wrong with that line. That field runs from the first comma to the next, or to the line's end, and blanks around it are ignored. Until the line is mended or removed, every order is refused there, even for a circuit that's already there. A record that's rejected only for its circuit's name puts nothing in doubt.

It exits with 1 if an order was refused or a record rejected, and otherwise with 0, even if other circuits disagree. It exits with 2 and prints no plan if the command line is wrong, the exports or the orders can't be read, or a line of the orders is bad, and then it says which. It exits with 3 if the plan couldn't be written.

**A plan is itself an export. Saving it in the folder reserves its slots, but also makes its circuits pass for built:** they're on the sheet, whether or not either network has added them. So remove it once the networks' own exports have its records, or the work is called off. Until a plan is saved there or built, another run can give out the same slots. To save one, write it somewhere else and then move it in, since `>` or `tee` would leave an empty export in the folder for that same run to find. A plan holds its filled orders' slots by itself, but no others. So save one over an earlier plan only if it fills all of that plan's orders again, and otherwise give it a name of its own.

## Limits
- A record with a wrong form, a number out of range or a bad gateway name holds nothing, since its slot would be a guess. It's listed as rejected, but the sheet can place another circuit in the slot that it meant.
- A line whose gateway is garbled protects nothing. If its second field isn't exactly the gateway's name, it's listed as rejected, but a plan can give its slot out.
- An export whose lines end in some other way, and that doesn't begin with a comment, is one rejected line. It puts at most its first record's gateway in doubt.
- A real circuit that's called `SPARE` is passed over too, with nothing listed, and its slots look free.
- An export needs no end marker. One that stops after a whole record passes for complete, so it can hide a shared slot or make a taken one look free, with nothing listed. One that stops after a byte-order mark or a comment passes for one with no records.
- An old export counts like any other, so it keeps a ceased circuit on the sheet until it's removed.
- Names that only look alike are different names. An order that spells a built circuit's name in another way gets a second slot, and a gateway that's spelled in two ways can hide a shared slot.
- A circuit that moves from one export to another during a run can be missed, with nothing listed.
- Only 2-megabit circuits are recorded, and none that fills a whole VC-4. So a plan takes such a VC-4 for empty, as it does one that the line doesn't have, and an order's range has to leave them out.
- The orders need no end marker either, so a last line that's cut from `1,256` to `1,25` passes for whole.

## What's proved
The proofs begin with the lines that the C module returns, whatever they hold, and with the orders once they're parsed. They end with the sheet and its three lists, or the plan, before they're turned into text.

Below, a record is a line that the module could split into names and numbers. A line with the wrong form, such as one with a comma in its circuit's name, is listed as rejected but holds no slot. A circuit that crosses several gateways is judged separately at each.

**The mapping**
- Different TU-12 addresses get different slots, each inside its own VC-4's STS-3c. Mapping a slot back gives the same VC-4 and K-L-M.

**Records**
- A record is accepted exactly when its numbers are in range, its gateway's name is printable ASCII, its circuit's is printable UTF-8, and neither is empty. It keeps its names, numbers, file and line, unless it's spare.
- An accepted record whose circuit is `SPARE` is no circuit's end, holds no slot and is on no list. All that's kept of it is its gateway, which it makes known.
- So marking a slot spare never frees it from a record that holds it. Nor does adding spare records change which circuits are on the sheet, or their slots, even if it moves other records to new lines.
- Every line that isn't accepted is rejected, and is no circuit's end. Its rejection has its file, line and text, and a reason that's true of it, such as the first number that's out of range. If the C module couldn't parse the line, the reason is the one that the module gave.
- A rejected record holds its slot exactly when all that's wrong is its circuit's name. So one whose numbers are out of range is never mapped, and keeps no circuit off the sheet by holding a slot.

**The sheet**
- No two rows have the same slot at the same gateway, and no circuit has two rows at one gateway.
- Every row's gateway has a name in printable ASCII.
- No circuit is placed in a slot that another circuit's record names, even if that record was rejected for its circuit's name. A spare record doesn't count.
- A circuit is placed exactly when both networks' accepted records have it in one slot and no other, and no other circuit or rejected record holds that slot.
- Every circuit whose ends disagree is listed once, with the right reason and exactly its own ends. Every slot that a circuit shares with another, or with a rejected record that holds it, is listed once, with exactly the records that hold it. Nothing else is on those two lists.
- So every accepted record but a spare one is on the sheet or on one of those lists, and no row is in a slot that's listed as shared.

**The plan**
- An accepted order has printable names, in ASCII for its gateways, and no backwards range. It doesn't call its circuit `SPARE`, name a gateway twice, or repeat another order's circuit. Which lines are accepted, and what's read from them, is only tested.
- Each order gets one answer, in turn. It's refused exactly when one of the six reasons above applies at one of its gateways, and then at the first such gateway, for the first reason.
- Otherwise, at each of its gateways, it keeps its slot or gets the first in its range that no record holds and no earlier filled order got. So a refused order takes no slot. The plan says where a network already has the circuit exactly when it does, and cites the first such record. That this is the first by file and line is only tested.
- No order is filled at a gateway that's in doubt, or in a slot that another circuit's record names, even one that was rejected for its circuit's name. A spare record doesn't count.
- A gateway is in doubt exactly when it's the second field of a rejected line that holds no slot. Finding that field is only tested.
- If a plan's records are added to those it was made from, every filled order's circuit is on the sheet, at each of its gateways and within its range. Every old row stays as it was, and neither the disagreements nor the shared slots gain an entry or a record.
- A plan's records put each filled order's circuit on the sheet in its planned slots, whichever of the old records are removed. That the printed plan reads back as both networks' records for each of those slots, with none rejected, is only tested.

**The command**
- Given a good command line without `--assign`, it writes a sheet exactly when the C module found exports, and read each to its end without an error. The sheet and the lists are made from every line that the module returned, and from no others.
- Once the sheet is written, the exit code is 0 if no line was rejected and every circuit was placed, and otherwise 1. It's 2 if the exports can't be read, and 3 if the write fails.
- With `--assign`, it writes a plan exactly when the exports were read in that way, and the orders were read and accepted. The plan is made from every line that the module returned, and every order that was parsed. The exit code is then 1 if an order was refused or a line of the exports rejected, and otherwise 0. It's 2 if the exports or the orders can't be read or a line is bad, and 3 if the write fails.

The proofs don't rule out a crash, as when memory runs out.

## What's only tested
- The C module and src/exports.c: which files are exports, and how their bytes become lines, names and numbers. test/sanitize.sh also runs the module under the address and undefined-behavior sanitizers, if the C compiler has them.
- That an export stops the run if it has zero bytes, or is written to while it's being read.
- That each skipped subfolder is named, and changes nothing else.
- Which comments are refused, in the exports and in the orders. test/comments.py tries every character.
- The printed text: that it shows every entry, with the right words and numbers, in the right order, and with no control characters from the exports.
- How the orders' bytes become lines, names and numbers, and which bad line is reported.
- That the exports are read once each and in order, and that a wrong command line exits with 2.

test/compare_sheets.py compares every line that the built program prints, and its exit code, with a separate model. It tries folders of several exports that are damaged or cut short, that crowd circuits, spare records and badly named ones into a few slots, and that fill eight gateways. test/compare_plans.py does the same for plans, on nearly full VC-4s, gateways that have only spare records, damaged records and damaged orders, and also tries orders that fill eight gateways. It then saves each plan in its folder, and compares the sheets from before and after, and with the other exports removed.

## What's checked at run time
The C module runs in a sandbox, where it can read only the folder that you name and the system's own programs and libraries. It can't write files or use the network, and package.stet refuses a build that leaves the sandbox out. Each of its answers is checked against its type.

## Speed
A million circuits (64 full gateways) took about 11 seconds and 1.4 GB, and as many slots that both networks mark spare about 6 seconds and 17 MB. Orders that fill eight gateways took under a second, and a million orders about 3 seconds and 0.4 GB, on top of the time and memory for reading the exports.
