import ./records { Position }

fn end(gateway: Str, name: Str, position: Position) -> Holder {
  Holder { gateway, name, position, source: Source { file: "a.csv", line: 4 } }
}

fn both_ends(gateway: Str, name: Str, address: Address) -> List<Holder> {
  [end(gateway, name, :sdh(address)), end(gateway, name, :sonet(address.slot()))]
}

test "rows are in slot order, under their gateway and VC-4" {
  ends = both_ends("B", "e", Address { vc4: 100, k: 1, l: 1, m: 1 })
    + both_ends("A", "a", Address { vc4: 100, k: 3, l: 7, m: 2 })
    + both_ends("A", "b", Address { vc4: 2, k: 2, l: 1, m: 1 })
    + both_ends("A", "c", Address { vc4: 2, k: 1, l: 6, m: 3 })
  expect text_of(Sheet.of(ends), []) == """
    Cross-connects: 4

    A: VC-4 2 = STS-3c 2 (STS-1 4 to 6)
      K-L-M  STS-1  VT group  VT2  Circuit
      1-6-3      4         6    3  c
      2-1-1      5         1    1  b

    A: VC-4 100 = STS-3c 100 (STS-1 298 to 300)
      K-L-M  STS-1  VT group  VT2  Circuit
      3-7-2    300         7    2  a

    B: VC-4 100 = STS-3c 100 (STS-1 298 to 300)
      K-L-M  STS-1  VT group  VT2  Circuit
      1-1-1    298         1    1  e

    Circuits whose ends disagree: 0

    Slots named by more than one circuit: 0

    Rejected records: 0

    """
}

test "an end that's left off is shown in both networks' terms" {
  ends = [
    end("A", "b", :sdh(Address { vc4: 2, k: 1, l: 6, m: 3 })),
    end("A", "a", :sonet(Slot { sts1: 4, group: 6, vt2: 3 })),
  ]

  expect text_of(Sheet.of(ends), []) == """
    Cross-connects: 0

    Circuits whose ends disagree: 2

    A: a: it has no SDH end
      SONET has STS-3c 2 STS-1 4 VT group 6 VT2 3 = VC-4 2 TU-12 1-6-3 (a.csv:4)

    A: b: it has no SONET end
      SDH has VC-4 2 TU-12 1-6-3 = STS-3c 2 STS-1 4 VT group 6 VT2 3 (a.csv:4)

    Slots named by more than one circuit: 1

    A: STS-3c 2 STS-1 4 VT group 6 VT2 3
      b: SDH has VC-4 2 TU-12 1-6-3 = STS-3c 2 STS-1 4 VT group 6 VT2 3 (a.csv:4)
      a: SONET has STS-3c 2 STS-1 4 VT group 6 VT2 3 = VC-4 2 TU-12 1-6-3 (a.csv:4)

    Rejected records: 0

    """
}

test "a rejected record and its file's name can't control the terminal" {
  source = Source { file: "a\n.csv", line: 9 }
  rejection = Rejection { reason: :out_of_range(:l), text: "SDH,\x1b[2J", source }
  expect text_of(Sheet.of([]), [rejection])
    .ends_with("records: 1\n\na\u{fffd}.csv:9: L must be from 1 to 7\n  SDH,\u{fffd}[2J\n")
}

// Returns the lines that begin an entry, or one of the four lists.
fn headings_of(ends: [Holder]) -> List<Text> {
  text = text_of(Sheet.of(ends), [])
  text.lines()
    .filter(line => not line.is_empty() and not line.starts_with(" "))
    .map(line => "{line}")
}

test "disagreements are in order of gateway, and then of circuit" {
  ends = [
    end("B", "a", :sonet(Slot { sts1: 1, group: 1, vt2: 1 })),
    end("A", "c", :sonet(Slot { sts1: 1, group: 1, vt2: 1 })),
    end("A", "b", :sdh(Address { vc4: 2, k: 1, l: 1, m: 1 })),
  ]

  expect headings_of(ends) == [
    "Cross-connects: 0",
    "Circuits whose ends disagree: 3",
    "A: b: it has no SONET end",
    "A: c: it has no SDH end",
    "B: a: it has no SDH end",
    "Slots named by more than one circuit: 0",
    "Rejected records: 0",
  ]
}

fn shared_slot(gateway: Str, slot: Slot) -> List<Holder> {
  both_ends(gateway, "a {slot}", slot.address()) + both_ends(gateway, "b {slot}", slot.address())
}

test "shared slots are in order of gateway, STS-1, VT group and VT2" {
  ends = shared_slot("B", Slot { sts1: 1, group: 1, vt2: 1 })
    + shared_slot("A", Slot { sts1: 10, group: 1, vt2: 1 })
    + shared_slot("A", Slot { sts1: 9, group: 2, vt2: 1 })
    + shared_slot("A", Slot { sts1: 9, group: 1, vt2: 3 })
    + shared_slot("A", Slot { sts1: 9, group: 1, vt2: 2 })
  expect headings_of(ends) == [
    "Cross-connects: 0",
    "Circuits whose ends disagree: 0",
    "Slots named by more than one circuit: 5",
    "A: STS-3c 3 STS-1 9 VT group 1 VT2 2",
    "A: STS-3c 3 STS-1 9 VT group 1 VT2 3",
    "A: STS-3c 3 STS-1 9 VT group 2 VT2 1",
    "A: STS-3c 4 STS-1 10 VT group 1 VT2 1",
    "B: STS-3c 1 STS-1 1 VT group 1 VT2 1",
    "Rejected records: 0",
  ]
}

test describe_reason {
  :out_of_range(:vc4)            => "the VC-4 must be from 1 to 256"
  :out_of_range(:k)              => "K must be from 1 to 3"
  :out_of_range(:l)              => "L must be from 1 to 7"
  :out_of_range(:m)              => "M must be from 1 to 3"
  :out_of_range(:sts1)           => "the STS-1 must be from 1 to 768"
  :out_of_range(:group)          => "the VT group must be from 1 to 7"
  :out_of_range(:vt2)            => "the VT2 must be from 1 to 3"
  :bad_name                      => "the gateway and the circuit must each have a name in printable UTF-8"
  :gateway_not_ascii             => "a gateway's name must be in ASCII"
  :unreadable(:unknown_network)  => "a record must begin with SDH or SONET"
  :unreadable(:bad_sdh_fields)   => "expected SDH,gateway,circuit,VC-4,K-L-M"
  :unreadable(:bad_sonet_fields) => "expected SONET,gateway,circuit,STS-1,VT group,VT2"
  :unreadable(:number_too_large) => "a number is far too large"
}

expect plan_of([], []) == "# Rejected records: 0\n"

test "a plan has a comment for each order, and both records at each gateway of a filled one" {
  slot = Slot { sts1: 5, group: 6, vt2: 3 }
  sdh_source = Source { file: "a.csv", line: 4 }
  sonet_source = Source { file: "b.csv", line: 9 }
  assignments = [
    Assignment { place: Place { gateway: "D", slot }, sdh_source: none, sonet_source: none },
    Assignment { place: Place { gateway: "C", slot }, sdh_source, sonet_source },
    Assignment { place: Place { gateway: "B", slot }, sdh_source, sonet_source: none },
    Assignment { place: Place { gateway: "A", slot }, sdh_source: none, sonet_source },
  ]

  answers = [
    Answer { circuit: "b", verdict: :refused("A", :no_free_slot) },
    Answer { circuit: "a", verdict: :filled(assignments) },
  ]

  expect plan_of(answers, []) == """
    # b: refused at A: no free slot
    # a: filled
    SDH,D,a,2,2-6-3
    SONET,D,a,5,6,3
    # already in a.csv:4
    SDH,C,a,2,2-6-3
    # already in b.csv:9
    SONET,C,a,5,6,3
    # already in a.csv:4
    SDH,B,a,2,2-6-3
    SONET,B,a,5,6,3
    SDH,A,a,2,2-6-3
    # already in b.csv:9
    SONET,A,a,5,6,3
    # Rejected records: 0

    """
}

test "a file's name can't put a record in a plan" {
  source = Source { file: "a{each("\n", "\r")}SDH,", line: 9 }
  expect plan_of([], [Rejection { reason: :out_of_range(:l), text: "x", source }])
    == "# Rejected records: 1\n# a\u{fffd}SDH,:9: L must be from 1 to 7\n"

  place = Place { gateway: "A", slot: Slot { sts1: 1, group: 1, vt2: 1 } }
  assignment = Assignment { place, sdh_source: source, sonet_source: none }
  expect plan_of([Answer { circuit: "a", verdict: :filled([assignment]) }], [])
    .starts_with("# a: filled\n# already in a\u{fffd}SDH,:9\nSDH,A,a,1,1-1-1\n")
}

test describe_refusal {
  :unknown_gateway => "unknown gateway"
  :in_doubt        => "a rejected record may hold any slot"
  :different_slots => "its ends are in different slots"
  :shared_slot     => "its slot is shared"
  :outside_range   => "its slot is outside those VC-4s"
  :no_free_slot    => "no free slot"
}
