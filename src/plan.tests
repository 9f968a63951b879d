import ./records { Source }
import ./slots { Address, M, Vc4 }

fn sdh(name: Text?, m: M, vc4: Vc4 = 1, gateway: Str = "GW") -> Holder {
  position = records.Position.sdh(Address { vc4, k: 1, l: 1, m })
  Holder { gateway, name, position, source: Source { file: "a.csv", line: 1 } }
}

fn sonet(name: Text?, m: M) -> Holder {
  Holder { ..sdh(name, m), position: :sonet(Slot { sts1: 1, group: 1, vt2: m }) }
}

fn describe(assignment: Assignment) -> Text {
  Address { vc4, k, l, m } = assignment.place.slot.address()
  "{assignment.place.gateway} {vc4} {k}-{l}-{m}"
    + (if assignment.needs_sdh { " SDH" } else { "" })
    + (if assignment.needs_sonet { " SONET" } else { "" })
}

// Each order is written without its first field.
fn plan(holders: [Holder], lines: [Str], spare_gateways: [Str] = []) -> List<Text> {
  input = lines.map(line => "ORDER,{line}").join("\n")
  spare = Set.of(spare_gateways.map(gateway => "{gateway}"))
  answers_to(orders.parse(input), holders, spare).map(answer => match answer.verdict {
    :filled(assignments) => assignments.map(assignment => describe(assignment)).join(", ")
    :refused(gateway, refusal) => "{gateway} {refusal.name}"
  })
}

test "a new circuit gets the first slot that no record holds and no earlier order got" {
  holder = each(sdh("a", 2), sonet("a", 2), sdh(none, 2))
  expect plan([sdh("z", 1, 9), holder], ["b,GW,1,9", "c,GW,1,1", "d,GW,9,9"])
    == ["GW 1 1-1-1 SDH SONET", "GW 1 1-1-3 SDH SONET", "GW 9 1-1-2 SDH SONET"]
}

test "a circuit keeps its slot, and only a network that lacks it needs a record" {
  holders = [sdh("a", 3), sdh("a", 3), sonet("b", 2), sdh("c", 1), sonet("c", 1)]
  expect plan(holders, ["a,GW,1,1", "b,GW,1,1", "c,GW,1,1"])
    == ["GW 1 1-1-3 SONET", "GW 1 1-1-2 SDH", "GW 1 1-1-1"]
}

test "a circuit's slot at one gateway has no bearing on another" {
  holders = [sdh("a", 3), sdh("b", 1, gateway: "far")]
  expect plan(holders, ["a,far,1,1,GW,1,1"]) == ["far 1 1-1-2 SDH SONET, GW 1 1-1-3 SONET"]
}

test "a gateway that no accepted record names is unknown" {
  holders = [sdh("a", 1), sdh(none, 1, gateway: "far")]
  expect plan(holders, ["b,gw,1,1", "c,far,1,1"]) == ["gw unknown_gateway", "far unknown_gateway"]
}

test "a spare record opens its own gateway, from the start of each order's range" {
  expect plan([], ["a,GW,5,6", "b,GW,5,5", "c,gw,1,1"], ["GW"])
    == ["GW 5 1-1-1 SDH SONET", "GW 5 1-1-2 SDH SONET", "gw unknown_gateway"]
}

test "a slot that's held stays taken at a gateway that a spare record opens" {
  expect plan([sdh(none, 1)], ["a,GW,1,1"], ["GW"]) == ["GW 1 1-1-2 SDH SONET"]
}

test "an order is refused for the first reason that applies" {
  rival = each(sonet("b", 1), sonet(none, 1))
  second_end = each(sdh("a", 2), sonet("a", 2))
  expect plan([sdh("a", 1), rival, second_end], ["a,GW,2,2"]) == ["GW different_slots"]
  expect plan([sdh("a", 1), rival], ["a,GW,2,2"]) == ["GW shared_slot"]
  expect plan([sdh("a", 1, each(1, 4))], ["a,GW,2,3"]) == ["GW outside_range"]
}

test "an order is refused at the first gateway, as written, that has a reason" {
  expect plan([sdh("a", 1)], ["a,GW,2,2,far,1,1"]) == ["GW outside_range"]
  expect plan([sdh("a", 1)], ["a,far,1,1,GW,2,2"]) == ["far unknown_gateway"]
}

test "a refused order takes no slot, and a full range still has its own circuits" {
  filling = List.filled_by(62, n => "filler {n},GW,1,1")
  lines = filling + ["b,far,1,1,GW,1,1", "c,far,1,1,GW,1,2", "a,GW,1,1"]
  answers = plan([sdh("a", 1), sdh("z", 3, gateway: "far")], lines.map(line => line[..]))
  expect answers[61..] == [
    "GW 1 3-7-3 SDH SONET",
    "GW no_free_slot",
    "far 1 1-1-1 SDH SONET, GW 2 1-1-1 SDH SONET",
    "GW 1 1-1-1 SONET",
  ]
}
