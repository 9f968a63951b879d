// Compares what the two networks say, and decides which circuits go on the cross-connect sheet.
import ./records { Circuit, Holder }
import ./slots { Slot }

// A slot at one gateway.
pub data Place { gateway: Text, slot: Slot }

pub data CrossConnect { circuit: Circuit, slot: Slot }

pub type Difference = no_sdh_end | no_sonet_end | different_slots
pub data Disagreement { circuit: Circuit, difference: Difference, ends: List<Holder> }

// A slot that's named by more than one circuit, or by a circuit and a holder that has no name.
pub data Clash { place: Place, holders: List<Holder> }

pub type Sheet {
  pub readonly cross_connects: List<CrossConnect>,
  pub readonly disagreements: List<Disagreement>,
  pub readonly clashes: List<Clash>,
}
  claim no_slot_is_shared(@cross_connects)

spec fn no_slot_is_shared(rows: [CrossConnect]) -> Bool {
  every i, a in rows {
    every j, b in rows {
      if a.circuit.gateway == b.circuit.gateway and a.slot == b.slot { i == j }
    }
  }
}

// Says whether a holder is in this slot, in the words of its own network.
spec fn is_in(holder: Holder, slot: Slot) -> Bool {
  match holder.position {
    :sdh(address) => address == slot.address()
    :sonet(named) => named == slot
  }
}

// Both networks have the circuit in this slot, and neither has it in another.
pub spec fn agrees(holders: [Holder], circuit: Circuit, slot: Slot) -> Bool {
  (any holder in holders { holder.circuit() == circuit and holder.position is :sdh(_) })
    and (any holder in holders { holder.circuit() == circuit and holder.position is :sonet(_) })
    and every holder in holders {
      if holder.circuit() == circuit { is_in(holder, slot) }
    }
}

// At the circuit's gateway, nothing holds this slot but the circuit's own ends.
pub spec fn is_alone(holders: [Holder], circuit: Circuit, slot: Slot) -> Bool {
  every holder in holders {
    if holder.gateway == circuit.gateway and is_in(holder, slot) { holder.circuit() == circuit }
  }
}

// The circuit belongs on the sheet, in this slot.
pub spec fn is_sound(holders: [Holder], circuit: Circuit, slot: Slot) -> Bool {
  agrees(holders, circuit, slot) and is_alone(holders, circuit, slot)
}

pub spec fn is_all_sound(holders: [Holder]) -> Bool {
  every holder in holders {
    if holder.circuit() is some(circuit) { is_sound(holders, circuit, slot_of(holder)) }
  }
}

pub spec fn is_at(holder: Holder, place: Place) -> Bool {
  holder.gateway == place.gateway and is_in(holder, place.slot)
}

// A circuit is placed only where both its ends are, and never on top of another circuit.
spec fn places_only_sound_circuits(rows: [CrossConnect], holders: [Holder]) -> Bool {
  every row in rows { is_sound(holders, row.circuit, row.slot) }
}

spec fn places_every_sound_circuit(rows: [CrossConnect], holders: [Holder]) -> Bool {
  every holder in holders {
    if holder.circuit() is some(circuit) and is_sound(holders, circuit, slot_of(holder)) {
      rows.has(CrossConnect { circuit, slot: slot_of(holder) })
    }
  }
}

spec fn lists_every_disagreement(entries: [Disagreement], holders: [Holder]) -> Bool {
  every holder in holders {
    if holder.circuit() is some(circuit) and not agrees(holders, circuit, slot_of(holder)) {
      any entry in entries { entry.circuit == circuit and entry.ends.has(holder) }
    }
  }
}

spec fn lists_only_disagreements(entries: [Disagreement], holders: [Holder]) -> Bool {
  every entry in entries {
    every slot: Slot { not agrees(holders, entry.circuit, slot) }
  }
}

spec fn is_true_of(difference: Difference, circuit: Circuit, holders: [Holder]) -> Bool {
  has_sdh = any holder in holders { holder.circuit() == circuit and holder.position is :sdh(_) }
  has_sonet = any holder in holders { holder.circuit() == circuit and holder.position is :sonet(_) }
  match difference {
    :no_sdh_end => has_sonet and not has_sdh
    :no_sonet_end => has_sdh and not has_sonet
    :different_slots => has_sdh and has_sonet and any a in holders {
      any b in holders {
        a.circuit() == circuit and b.circuit() == circuit and slot_of(a) != slot_of(b)
      }
    }
  }
}

// Each entry has the right reason, and just its own circuit's ends, in the order they were read.
spec fn explains_disagreements(entries: [Disagreement], holders: [Holder]) -> Bool {
  every entry in entries {
    is_true_of(entry.difference, entry.circuit, holders)
      and entry.ends == holders.filter(holder => holder.circuit() == entry.circuit)
  }
}

spec fn no_circuit_is_listed_twice(entries: [Disagreement]) -> Bool {
  every i, a in entries {
    every j, b in entries {
      if a.circuit == b.circuit { i == j }
    }
  }
}

// The holder is a circuit's end, and something else holds its slot too.
pub spec fn has_rival(holder: Holder, holders: [Holder]) -> Bool {
  holder.circuit() is some(circuit) and not is_alone(holders, circuit, slot_of(holder))
}

spec fn lists_every_clash(clashes: [Clash], holders: [Holder]) -> Bool {
  every holder in holders {
    if has_rival(holder, holders) {
      any clash in clashes { is_at(holder, clash.place) and clash.holders.has(holder) }
    }
  }
}

spec fn lists_only_clashes(clashes: [Clash], holders: [Holder]) -> Bool {
  every clash in clashes {
    any holder in holders { is_at(holder, clash.place) and has_rival(holder, holders) }
  }
}

// Each entry has just the holders of its slot, in the order they were read.
spec fn explains_clashes(clashes: [Clash], holders: [Holder]) -> Bool {
  every clash in clashes {
    clash.holders == holders.filter(holder => is_at(holder, clash.place))
  }
}

spec fn no_slot_is_listed_twice(clashes: [Clash]) -> Bool {
  every i, a in clashes {
    every j, b in clashes {
      if a.place == b.place { i == j }
    }
  }
}

pub fn slot_of(holder: Holder) -> Slot {
  claim every slot: Slot { is_in(holder, slot) == (slot == result) }

  match holder.position {
    :sdh(address) => address.slot()
    :sonet(slot) => slot
  }
}

pub fn place_of(holder: Holder) -> Place {
  claim every place: Place { is_at(holder, place) == (place == result) }

  Place { gateway: holder.gateway, slot: slot_of(holder) }
}

// Takes the ends of one circuit. An end that's repeated, as by two exports, makes no difference.
fn difference_of(ends: [Holder]) -> Difference? {
  if not ends.any(end => end.position is :sdh(_)) { return :no_sdh_end }
  if not ends.any(end => end.position is :sonet(_)) { return :no_sonet_end }
  if ends.any(end => slot_of(end) != slot_of(ends[0])) { return :different_slots }
  none
}

// Takes the holders of one place. Those with no name clash with a circuit, but not with each other.
pub fn is_clash(holders: [Holder]) -> Bool { holders.any(holder => holder.name != holders[0].name) }

fn disagreements_in(holders: [Holder]) -> List<Disagreement> {
  claim lists_every_disagreement(result, holders) and lists_only_disagreements(result, holders)
  claim explains_disagreements(result, holders) and no_circuit_is_listed_twice(result)

  var disagreements = List<Disagreement>()
  by_circuit = holders.group_by(holder => holder.circuit())
  for key, own in by_circuit {
    invariant lists_only_disagreements(disagreements, holders)
    invariant explains_disagreements(disagreements, holders)
    invariant no_circuit_is_listed_twice(disagreements)
    invariant every entry in disagreements { not _rest.has(entry.circuit) }
    invariant every holder in holders {
      if holder.circuit() is some(done)
          and not _rest.has(done)
          and not agrees(holders, done, slot_of(holder)) {
        any entry in disagreements { entry.circuit == done and entry.ends.has(holder) }
      }
    }

    circuit = key else continue
    if difference_of(own) is some(difference) {
      prove is_true_of(difference, circuit, holders)
      disagreements.push(Disagreement { circuit, difference, ends: own })
    }
  }

  disagreements
}

fn clashes_in(holders: [Holder]) -> List<Clash> {
  claim lists_every_clash(result, holders) and lists_only_clashes(result, holders)
  claim explains_clashes(result, holders) and no_slot_is_listed_twice(result)

  var clashes = List<Clash>()
  by_place = holders.group_by(holder => place_of(holder))
  for place, rivals in by_place {
    invariant lists_only_clashes(clashes, holders)
    invariant explains_clashes(clashes, holders)
    invariant no_slot_is_listed_twice(clashes)
    invariant every clash in clashes { not _rest.has(clash.place) }
    invariant every holder in holders {
      _rest.has(place_of(holder))
        or not has_rival(holder, holders)
        or any clash in clashes { is_at(holder, clash.place) and clash.holders.has(holder) }
    }

    if is_clash(rivals) { clashes.push(Clash { place, holders: rivals }) }
  }

  clashes
}

fn cross_connects_in(holders: [Holder]) -> List<CrossConnect> {
  claim no_slot_is_shared(result)
  claim places_only_sound_circuits(result, holders) and places_every_sound_circuit(result, holders)

  var rows = List<CrossConnect>()
  by_place = holders.group_by(holder => place_of(holder))
  by_circuit = holders.group_by(holder => holder.circuit())
  for key, own in by_circuit {
    invariant no_slot_is_shared(rows)
    invariant every row in rows { not _rest.has(row.circuit) }
    invariant places_only_sound_circuits(rows, holders)
    invariant every holder in holders {
      if holder.circuit() is some(done)
          and not _rest.has(done)
          and is_sound(holders, done, slot_of(holder)) {
        rows.has(CrossConnect { circuit: done, slot: slot_of(holder) })
      }
    }

    circuit = key else continue
    if difference_of(own) is none and not is_clash(by_place[place_of(own[0])]) {
      // These steps make the proof several times quicker.
      prove agrees(holders, circuit, slot_of(own[0]))
      prove is_alone(holders, circuit, slot_of(own[0]))
      rows.push(CrossConnect { circuit, slot: slot_of(own[0]) })
    } else {
      // So does this one.
      prove every slot: Slot { not is_sound(holders, circuit, slot) }
    }
  }

  rows
}

pub fn Sheet.of(holders: [Holder]) -> Sheet {
  claim places_only_sound_circuits(result.cross_connects, holders)
  claim places_every_sound_circuit(result.cross_connects, holders)

  claim lists_every_disagreement(result.disagreements, holders)
  claim lists_only_disagreements(result.disagreements, holders)
  claim explains_disagreements(result.disagreements, holders)
  claim no_circuit_is_listed_twice(result.disagreements)

  claim lists_every_clash(result.clashes, holders)
  claim lists_only_clashes(result.clashes, holders)
  claim explains_clashes(result.clashes, holders)
  claim no_slot_is_listed_twice(result.clashes)

  claim (result.disagreements.is_empty() and result.clashes.is_empty()) == is_all_sound(holders)

  // Whatever the rules above say, no circuit is lost without a word.
  claim every holder in holders {
    holder.name is none
      or (any row in result.cross_connects {
        row.circuit == holder.circuit() and is_in(holder, row.slot)
      })
      or (any entry in result.disagreements { entry.ends.has(holder) })
      or any clash in result.clashes { clash.holders.has(holder) }
  }

  // Nor is an engineer told to connect a circuit twice, or over a slot that's in dispute.
  claim every i, a in result.cross_connects {
    every j, b in result.cross_connects {
      if a.circuit == b.circuit { i == j }
    }
  }

  claim every row in result.cross_connects {
    every clash in result.clashes {
      clash.place.gateway != row.circuit.gateway or clash.place.slot != row.slot
    }
  }

  Sheet {
    cross_connects: cross_connects_in(holders),
    disagreements: disagreements_in(holders),
    clashes: clashes_in(holders),
  }
}

// Each of the holders is among the others too, though perhaps from another file or line.
spec fn are_among(holders: [Holder], others: [Holder]) -> Bool {
  every holder in holders {
    any other in others {
      other.gateway == holder.gateway
        and other.name == holder.name
        and other.position == holder.position
    }
  }
}

// Adding spare records leaves the same holders, but it can move them to other lines. The two
// lists can be swapped, so no row is gained either.
pub proof fn moving_records_changes_no_row(holders: [Holder], moved: [Holder]) {
  require are_among(holders, moved), are_among(moved, holders)
  claim every row in Sheet.of(holders).cross_connects {
    Sheet.of(moved).cross_connects.has(row)
  } by {
    prove agrees(moved, row.circuit, row.slot)
    prove is_alone(moved, row.circuit, row.slot)
  }
}
