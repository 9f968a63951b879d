import ./exports { Line, Numbers, Record }
import ./slots { Address, M, Vc4 }

fn line_of(gateway: Str, name: Str, numbers: Numbers) -> Line {
  record = Record { gateway: copy gateway.bytes, circuit: copy name.bytes, numbers }
  Line { number: 1, text: copy "the line".bytes, content: :record(record) }
}

fn sdh(name: Str, m: M, vc4: Vc4 = 1, gateway: Str = "GW") -> Line {
  line_of(gateway, name, :sdh(vc4, 1, 1, m))
}

fn sonet(name: Str, m: M) -> Line { line_of("GW", name, :sonet(1, 1, m)) }

// Gives the slot, and the networks that have yet to add it.
fn describe(assignment: Assignment) -> Text {
  Address { vc4, k, l, m } = assignment.place.slot.address()
  "{assignment.place.gateway} {vc4} {k}-{l}-{m}"
    + (if assignment.sdh_source is none { " SDH" } else { "" })
    + (if assignment.sonet_source is none { " SONET" } else { "" })
}

// Each order is written without its first field.
fn plan(export: [Line], lines: [Str]) -> List<Text> {
  var records = Records.new()
  for line in export { records.add("a.csv", line) }

  input = lines.map(line => "ORDER,{line}").join("\n")
  answers_to(orders.parse(input), records).map(answer => match answer.verdict {
    :filled(assignments) => assignments.map(assignment => describe(assignment)).join(", ")
    :refused(gateway, refusal) => "{gateway} {refusal.name}"
  })
}

test "a new circuit gets the first slot that no record holds and no earlier order got" {
  holder = each(sdh("a", 2), sonet("a", 2), sdh("", 2))
  expect plan([sdh("z", 1, 9), holder], ["b,GW,1,9", "c,GW,1,1", "d,GW,9,9"])
    == ["GW 1 1-1-1 SDH SONET", "GW 1 1-1-3 SDH SONET", "GW 9 1-1-2 SDH SONET"]
}

test "a circuit keeps its slot, and only a network that lacks it needs a record" {
  export = [sdh("a", 3), sdh("a", 3), sonet("b", 2), sdh("c", 1), sonet("c", 1)]
  expect plan(export, ["a,GW,1,1", "b,GW,1,1", "c,GW,1,1"])
    == ["GW 1 1-1-3 SONET", "GW 1 1-1-2 SDH", "GW 1 1-1-1"]
}

test "each network's first record of a circuit at the gateway is the one that's cited" {
  export = [sdh("a", 1, gateway: "far"), sdh("b", 2), sonet("a", 1), sdh("a", 1)]
  var records = Records.new()
  for file in ["a.csv", "b.csv"] {
    for index, line in export { records.add(file, Line { ..line, number: index + 1 }) }
  }

  assignment = Assignment {
    place: Place { gateway: "GW", slot: Slot { sts1: 1, group: 1, vt2: 1 } },
    sdh_source: Source { file: "a.csv", line: 4 },
    sonet_source: Source { file: "a.csv", line: 3 },
  }

  expect answers_to(orders.parse("ORDER,a,GW,1,1"), records)[0].verdict == :filled([assignment])
}

test "a circuit's slot at one gateway has no bearing on another" {
  export = [sdh("a", 3), sdh("b", 1, gateway: "far")]
  expect plan(export, ["a,far,1,1,GW,1,1"]) == ["far 1 1-1-2 SDH SONET, GW 1 1-1-3 SONET"]
}

test "a gateway that no accepted record names is unknown" {
  export = [sdh("a", 1), sdh("", 1, gateway: "far")]
  expect plan(export, ["b,gw,1,1", "c,far,1,1"]) == ["gw unknown_gateway", "far unknown_gateway"]
}

test "a spare record opens its own gateway, from the start of each order's range" {
  expect plan([sdh("SPARE", 1)], ["a,GW,5,6", "b,GW,5,5", "c,gw,1,1"])
    == ["GW 5 1-1-1 SDH SONET", "GW 5 1-1-2 SDH SONET", "gw unknown_gateway"]
}

test "a slot that's held stays taken at a gateway that a spare record opens" {
  expect plan([sdh("", 1), sdh("SPARE", 1)], ["a,GW,1,1"]) == ["GW 1 1-1-2 SDH SONET"]
}

fn rejected(text: Str) -> Line {
  Line { number: 1, text: copy text.bytes, content: :fault(:bad_sdh_fields) }
}

test "a gateway in doubt refuses every order, unless it's unknown" {
  ends = [sdh("a", 1), sonet("a", 1), sdh("b", 2), sonet("b", 3), sdh("z", 1, gateway: "far")]
  export = ends[..] + [rejected("SDH,GW"), rejected("SDH,new")]
  expect plan(export, ["a,GW,1,1", "b,GW,1,1", "c,far,1,1,GW,9,9", "d,new,1,1", "e,far,1,1"])
    == ["GW in_doubt", "GW in_doubt", "GW in_doubt", "new unknown_gateway", "far 1 1-1-2 SDH SONET"]
}

test "an order is refused for the first reason that applies" {
  rival = each(sonet("b", 1), sonet("", 1))
  second_end = each(sdh("a", 2), sonet("a", 2))
  expect plan([sdh("a", 1), rival, second_end], ["a,GW,2,2"]) == ["GW different_slots"]
  expect plan([sdh("a", 1), rival], ["a,GW,2,2"]) == ["GW shared_slot"]
  expect plan([sdh("a", 1, each(1, 4))], ["a,GW,2,3"]) == ["GW outside_range"]
}

test "an order is refused at the first gateway, as written, that has a reason" {
  expect plan([sdh("a", 1)], ["a,GW,2,2,far,1,1"]) == ["GW outside_range"]
  expect plan([sdh("a", 1)], ["a,far,1,1,GW,2,2"]) == ["far unknown_gateway"]
}

test "a refused order takes no slot, and a full range still has its own circuits" {
  filling = List.filled_by(62, n => "filler {n},GW,1,1")
  lines = filling + ["b,far,1,1,GW,1,1", "c,far,1,1,GW,1,2", "a,GW,1,1"]
  answers = plan([sdh("a", 1), sdh("z", 3, gateway: "far")], lines.map(line => line[..]))
  expect answers[61..] == [
    "GW 1 3-7-3 SDH SONET",
    "GW no_free_slot",
    "far 1 1-1-1 SDH SONET, GW 2 1-1-1 SDH SONET",
    "GW 1 1-1-1 SONET",
  ]
}
