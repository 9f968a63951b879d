import ./records { Position, Source }
import ./slots { Address, K, Sts1 }

fn end(gateway: Str, name: Str, position: Position) -> Holder {
  Holder { gateway, name, position, source: Source { file: "a.csv", line: 1 } }
}

fn sdh(name: Str, k: K, gateway: Str = "GW") -> Holder {
  end(gateway, name, :sdh(Address { vc4: 1, k, l: 5, m: 2 }))
}

fn sonet(name: Str, sts1: Sts1, gateway: Str = "GW") -> Holder {
  end(gateway, name, :sonet(Slot { sts1, group: 5, vt2: 2 }))
}

fn unnamed(holder: Holder) -> Holder { Holder { ..holder, name: none } }

fn summary(ends: [Holder]) -> Text {
  sheet = Sheet.of(ends)
  parts = sheet.cross_connects.map(row => "{row.circuit.name} in {row.slot.sts1}")
    + sheet.disagreements.map(entry => "{entry.circuit.name} {entry.difference.name}")
    + sheet.clashes.map(clash => "clash in {clash.place.slot.sts1}")
  parts.join(", ")
}

expect summary([]) == ""
expect summary([sonet("a", 2), sdh("a", 2)]) == "a in 2"
expect summary([sdh("a", 1), sonet("b", 2)]) == "a no_sonet_end, b no_sdh_end"
expect summary([sdh("a", 1), sonet("a", 2)]) == "a different_slots"

test "a repeated record counts once" {
  expect summary([sdh("a", 1), sonet("a", 1), sdh("a", 1)]) == "a in 1"
}

test "a circuit that one network has in two slots isn't placed" {
  expect summary([sdh("a", 1), sonet("a", 1), sdh("a", 2)]) == "a different_slots"
}

test "a missing end is the reason, even if the other network has two slots" {
  expect summary([sdh("a", 1), sdh("a", 2)]) == "a no_sonet_end"
  expect summary([sonet("a", 1), sonet("a", 2)]) == "a no_sdh_end"
}

test "an entry has its own ends, and no others" {
  sheet = Sheet.of([sonet("a", 2), sdh("b", 2), sdh("a", 2, "far"), sdh("a", 1)])
  expect sheet.disagreements.map(entry => entry.ends)
    == [[sonet("a", 2), sdh("a", 1)], [sdh("b", 2)], [sdh("a", 2, "far")]]
  expect sheet.clashes.map(clash => clash.holders) == [[sonet("a", 2), sdh("b", 2)]]
}

test "neither of two circuits gets a slot that both name" {
  expect summary([sdh("a", 1), sonet("a", 1), sdh("b", 1), sonet("b", 1)]) == "clash in 1"
}

test "a circuit isn't placed over one end of a circuit that disagrees" {
  expect summary([sdh("a", 1), sonet("a", 1), sdh("b", 2), sonet("b", 1)])
    == "b different_slots, clash in 1"
}

test "each gateway has slots of its own, and a circuit may cross several" {
  expect summary([sdh("a", 1), sonet("a", 1), sdh("b", 1, "far"), sonet("b", 1, "far")])
    == "a in 1, b in 1"
  expect summary([sdh("a", 1), sonet("a", 1), sdh("a", 2, "far"), sonet("a", 2, "far")])
    == "a in 1, a in 2"
}

test "a circuit isn't placed over a holder that has no name" {
  holders = [sdh("a", 1), unnamed(each(sdh("a", 1), sonet("a", 1))), sonet("a", 1)]
  expect summary(holders) == "clash in 1"
  expect Sheet.of(holders).clashes[0].holders == holders
}

test "a holder that has no name is no circuit's end" {
  expect summary([unnamed(sdh("a", 1)), unnamed(sonet("a", 1)), unnamed(sdh("b", 2))]) == ""
  expect summary([sdh("a", 1), unnamed(sonet("a", 1))]) == "a no_sonet_end, clash in 1"
}

// There are few of each, so that generated ends often meet.
type Gateway = near | far
type Name = a | b | c
data Mention { gateway: Gateway, name: Name, is_sdh: Bool, k: K }

fn Mention.end(self) -> Holder {
  if @is_sdh { sdh(@name.name, @k, @gateway.name) } else { sonet(@name.name, @k, @gateway.name) }
}

test "the sheet matches a plain model" (
  singles: List<Mention>,
  pairs: List<Mention>,
  rejected: List<Mention>,
) {
  mentions =
    singles + pairs + pairs.map(mention => Mention { ..mention, is_sdh: not mention.is_sdh })
  var placed = List<Text>(), disagreeing = List<Text>(), shared = List<Text>()
  for gateway in Gateway.all {
    here = mentions.filter(mention => mention.gateway == gateway)
    for k in 1..=3 {
      names = Set.of(here.filter(mention => mention.k == k).map(mention => mention.name))
      is_held = rejected.any(mention => mention.gateway == gateway and mention.k == k)
      if names.size > 1 or (names.size == 1 and is_held) { shared.push("{gateway.name} {k}") }
    }

    for name in Name.all {
      own = here.filter(mention => mention.name == name)
      first = own.first() else continue
      networks = Set.of(own.map(mention => mention.is_sdh))
      if networks.size < 2 or Set.of(own.map(mention => mention.k)).size > 1 {
        disagreeing.push("{gateway.name} {name.name}")
      } else if not shared.has("{gateway.name} {first.k}") {
        placed.push("{gateway.name} {name.name} {first.k}")
      }
    }
  }

  nameless = rejected.map(mention => unnamed(mention.end()))
  sheet = Sheet.of(nameless + mentions.map(mention => mention.end()))
  rows = sheet.cross_connects.map(row => "{row.circuit.gateway} {row.circuit.name} {row.slot.sts1}")
  entries = sheet.disagreements.map(entry => "{entry.circuit.gateway} {entry.circuit.name}")
  clashes = sheet.clashes.map(clash => "{clash.place.gateway} {clash.place.slot.sts1}")
  expect rows.sorted() == placed.sorted()
  expect entries.sorted() == disagreeing.sorted()
  expect clashes.sorted() == shared.sorted()
}
