// The two names of a 2-megabit slot, SDH's and SONET's, and the mapping between them.

// The largest standard line is STM-256, which SONET calls OC-768.
pub type Vc4 = Int where 1 <= it <= 256
pub type Sts3c = Int where 1 <= it <= 256
pub type Sts1 = Int where 1 <= it <= 768

pub type K = Int where 1 <= it <= 3  // The TUG-3 in a VC-4.
pub type L = Int where 1 <= it <= 7  // The TUG-2 in a TUG-3.
pub type M = Int where 1 <= it <= 3  // The TU-12 in a TUG-2.

pub type VtGroup = Int where 1 <= it <= 7
pub type Vt2 = Int where 1 <= it <= 3

// A TU-12, as the SDH network names it.
pub data Address { vc4: Vc4, k: K, l: L, m: M }

// A VT2, as the SONET network names it. STS-1s are counted along the whole line.
pub data Slot { sts1: Sts1, group: VtGroup, vt2: Vt2 }

pub fn sts3c_of(vc4: Vc4) -> Sts3c { vc4 }

// Returns the first and the last of the three STS-1s that an STS-3c spans.
pub fn span_of(sts3c: Sts3c) -> (Sts1, Sts1) { (3 * sts3c - 2, 3 * sts3c) }

pub fn Address.slot(self) -> Slot {
  // K counts the STS-1s that follow those of the earlier VC-4s.
  claim result.sts1 == 3 * (@vc4 - 1) + @k and result.group == @l and result.vt2 == @m

  (first, _) = span_of(sts3c_of(@vc4))
  Slot { sts1: first + @k - 1, group: @l, vt2: @m }
}

pub fn Slot.address(self) -> Address {
  Address { vc4: (@sts1 - 1) / 3 + 1, k: (@sts1 - 1) % 3 + 1, l: @group, m: @vt2 }
}

pub proof fn mapping_back_gives_the_same_address(address: Address) {
  claim address.slot().address() == address
}

pub proof fn every_slot_carries_a_tributary(slot: Slot) { claim slot.address().slot() == slot }

pub proof fn tributaries_never_share_a_slot(a: Address, b: Address) {
  claim if a != b { a.slot() != b.slot() }
}

pub proof fn an_sts3c_carries_just_its_own_vc4(address: Address, vc4: Vc4) {
  claim (span_of(sts3c_of(vc4)).0 <= address.slot().sts1 <= span_of(sts3c_of(vc4)).1)
    == (address.vc4 == vc4)
}
