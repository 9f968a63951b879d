expect Address { vc4: 1, k: 1, l: 1, m: 1 }.slot() == Slot { sts1: 1, group: 1, vt2: 1 }
expect Address { vc4: 2, k: 2, l: 6, m: 3 }.slot() == Slot { sts1: 5, group: 6, vt2: 3 }
expect Address { vc4: 256, k: 3, l: 7, m: 3 }.slot() == Slot { sts1: 768, group: 7, vt2: 3 }
expect span_of(sts3c_of(2)) == (4, 6)

test "a VC-4's 63 tributaries fill its STS-3c, and map back" {
  vc4 = each(1, 2, 256)
  (first, last) = span_of(sts3c_of(vc4))
  var slots = Set<Slot>()
  for k in 1..=3 {
    for l in 1..=7 {
      for m in 1..=3 {
        address = Address { vc4, k, l, m }
        slot = address.slot()
        expect first <= slot.sts1 <= last and slot.address() == address
        slots.add(slot)
      }
    }
  }

  expect slots.size == 63
}
