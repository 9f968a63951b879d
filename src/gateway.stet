// Keeps track of which of one gateway's slots are taken, and finds the first that's free.
import ./slots { Address, Vc4 }

pub type Gateway {
  taken: Set<Address>,
  full: Set<Vc4>,  // A search skips these, or filling a gateway would take quadratic time.
}
  claim every address: Address {
    if @full.has(address.vc4) { @taken.has(address) }
  }

pub spec fn Gateway.is_taken(self, address: Address) -> Bool { @taken.has(address) }

pub spec fn comes_before(a: Address, b: Address) -> Bool {
  (a.vc4, a.k, a.l, a.m) < (b.vc4, b.k, b.l, b.m)
}

pub fn Gateway.new() -> Gateway {
  claim every address: Address { not result.is_taken(address) }

  Gateway { taken: Set(), full: Set() }
}

fn first_free_in(vc4: Vc4, taken: Set<Address>) -> Address? {
  claim if result is some(found) { found.vc4 == vc4 and not taken.has(found) }
  claim every other: Address {
    if other.vc4 == vc4 and not taken.has(other) {
      result is some(found) and not comes_before(other, found)
    }
  }

  for k in 1..=3 {
    for l in 1..=7 {
      for m in 1..=3 {
        address = Address { vc4, k, l, m }
        if not taken.has(address) { return address }
      }
    }
  }

  none
}

pub fn Gateway.occupy(edit self, address: Address) {
  claim every other: Address {
    @is_taken(other) == (other == address or (old self).is_taken(other))
  }

  @taken.add(address)
  if first_free_in(address.vc4, @taken) is none { @full.add(address.vc4) }
}

pub fn Gateway.first_free(self, first: Vc4, last: Vc4) -> Address? {
  claim if result is some(found) { first <= found.vc4 <= last and not @is_taken(found) }
  claim every other: Address {
    if first <= other.vc4 <= last and not @is_taken(other) {
      result is some(found) and not comes_before(other, found)
    }
  }

  for vc4 in first..=last {
    if not @full.has(vc4) and first_free_in(vc4, @taken) is some(address) { return address }
  }

  none
}
