// Keeps track of which of one gateway's slots are taken, and finds the first that's free.
import ./slots { Address, Vc4 }

pub type Gateway {
  taken: Set<Address>,
  full: Set<Vc4>,  // A search skips these, or filling a gateway would take quadratic time.
}

pub fn Gateway.new() -> Gateway { Gateway { taken: Set(), full: Set() } }

fn first_free_in(vc4: Vc4, taken: Set<Address>) -> Address? {
  for k in 1..4 {
    for l in 1..8 {
      for m in 1..4 {
        address = Address { vc4, k, l, m }
        if not taken.has(address) { return address }
      }
    }
  }

  none
}

pub fn Gateway.occupy(edit self, address: Address) {
  @taken.add(address)
  if first_free_in(address.vc4, @taken) is none { @full.add(address.vc4) }
}

pub fn Gateway.first_free(self, first: Vc4, last: Vc4) -> Address? {
  for vc4 in first..last + 1 {
    if not @full.has(vc4) and first_free_in(vc4, @taken) is some(address) { return address }
  }

  none
}
