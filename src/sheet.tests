import ./records { Position, Source }
import ./slots { Address, K, Sts1 }

fn end(gateway: Str, name: Str, position: Position) -> End {
  End { circuit: Circuit { gateway, name }, position, source: Source { file: "a.csv", line: 1 } }
}

fn sdh(name: Str, k: K, gateway: Str = "GW") -> End {
  end(gateway, name, :sdh(Address { vc4: 1, k, l: 5, m: 2 }))
}

fn sonet(name: Str, sts1: Sts1, gateway: Str = "GW") -> End {
  end(gateway, name, :sonet(Slot { sts1, group: 5, vt2: 2 }))
}

fn summary(ends: [End]) -> Text {
  sheet = Sheet.of(ends)
  parts = sheet.cross_connects.map(row => "{row.circuit.name} in {row.slot.sts1}")
    + sheet.disagreements.map(entry => "{entry.circuit.name} {entry.difference.name}")
    + sheet.clashes.map(clash => "clash in {clash.place.slot.sts1}")
  parts.join(", ")
}

expect summary([]) == ""
expect summary([sonet("a", 2), sdh("a", 2)]) == "a in 2"
expect summary([sdh("a", 1), sonet("b", 2)]) == "a no_sonet_end, b no_sdh_end"
expect summary([sdh("a", 1), sonet("a", 2)]) == "a different_slots"

test "a repeated record counts once" {
  expect summary([sdh("a", 1), sonet("a", 1), sdh("a", 1)]) == "a in 1"
}

test "a circuit that one network has in two slots isn't placed" {
  expect summary([sdh("a", 1), sonet("a", 1), sdh("a", 2)]) == "a different_slots"
}

test "neither of two circuits gets a slot that both name" {
  expect summary([sdh("a", 1), sonet("a", 1), sdh("b", 1), sonet("b", 1)]) == "clash in 1"
}

test "a circuit isn't placed over one end of a circuit that disagrees" {
  expect summary([sdh("a", 1), sonet("a", 1), sdh("b", 2), sonet("b", 1)])
    == "b different_slots, clash in 1"
}

test "each gateway has slots of its own, and a circuit may cross several" {
  expect summary([sdh("a", 1), sonet("a", 1), sdh("b", 1, "far"), sonet("b", 1, "far")])
    == "a in 1, b in 1"
  expect summary([sdh("a", 1), sonet("a", 1), sdh("a", 2, "far"), sonet("a", 2, "far")])
    == "a in 1, a in 2"
}
