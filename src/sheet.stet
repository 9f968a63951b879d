// Compares what the two networks say, and decides which circuits go on the cross-connect sheet.
import ./records { Circuit, End }
import ./slots { Slot }

// A slot at one gateway.
pub data Place { gateway: Text, slot: Slot }

pub data CrossConnect { circuit: Circuit, slot: Slot }

pub type Difference = no_sdh_end | no_sonet_end | different_slots
pub data Disagreement { circuit: Circuit, difference: Difference, ends: List<End> }

// A slot that's named by more than one circuit.
pub data Clash { place: Place, ends: List<End> }

pub type Sheet {
  pub readonly cross_connects: List<CrossConnect>,
  pub readonly disagreements: List<Disagreement>,
  pub readonly clashes: List<Clash>,
}
  claim no_slot_is_shared(@cross_connects)

spec fn no_slot_is_shared(rows: [CrossConnect]) -> Bool {
  every i, a in rows {
    every j, b in rows {
      if a.circuit.gateway == b.circuit.gateway and a.slot == b.slot { i == j }
    }
  }
}

// Says whether an end is in this slot, in the words of its own network.
spec fn is_in(end: End, slot: Slot) -> Bool {
  match end.position {
    :sdh(address) => address == slot.address()
    :sonet(named) => named == slot
  }
}

// Both networks have the circuit in this slot, and neither has it in another.
spec fn agrees(ends: [End], circuit: Circuit, slot: Slot) -> Bool {
  (any end in ends { end.circuit == circuit and end.position is :sdh(_) })
    and (any end in ends { end.circuit == circuit and end.position is :sonet(_) })
    and every end in ends {
      if end.circuit == circuit { is_in(end, slot) }
    }
}

// Neither network has any other circuit in this slot at the circuit's gateway.
spec fn is_alone(ends: [End], circuit: Circuit, slot: Slot) -> Bool {
  every end in ends {
    if end.circuit.gateway == circuit.gateway and is_in(end, slot) { end.circuit == circuit }
  }
}

fn slot_of(end: End) -> Slot {
  claim every slot: Slot { is_in(end, slot) == (slot == result) }

  match end.position {
    :sdh(address) => address.slot()
    :sonet(slot) => slot
  }
}

fn place_of(end: End) -> Place { Place { gateway: end.circuit.gateway, slot: slot_of(end) } }

// Takes the ends of one circuit. An end that's repeated, as by two exports, makes no difference.
fn difference_of(ends: [End]) -> Difference? {
  if not ends.any(end => end.position is :sdh(_)) { return :no_sdh_end }
  if not ends.any(end => end.position is :sonet(_)) { return :no_sonet_end }
  if ends.any(end => slot_of(end) != slot_of(ends[0])) { return :different_slots }
  none
}

// Takes the ends that name one place.
fn is_clash(ends: [End]) -> Bool { ends.any(end => end.circuit != ends[0].circuit) }

fn disagreements_in(ends: [End]) -> List<Disagreement> {
  // Every end of a circuit that disagrees is listed, and no circuit that agrees is.
  claim every end in ends {
    agrees(ends, end.circuit, slot_of(end))
      or any entry in result { entry.circuit == end.circuit and entry.ends.has(end) }
  }

  claim every entry in result {
    every slot: Slot { not agrees(ends, entry.circuit, slot) }
  }

  var disagreements = List<Disagreement>()
  by_circuit = ends.group_by(end => end.circuit)
  for circuit, own in by_circuit {
    invariant every end in ends {
      _rest.has(end.circuit)
        or agrees(ends, end.circuit, slot_of(end))
        or any entry in disagreements { entry.circuit == end.circuit and entry.ends.has(end) }
    }

    if difference_of(own) is some(difference) {
      disagreements.push(Disagreement { circuit, difference, ends: own })
    }
  }

  disagreements
}

fn clashes_in(ends: [End]) -> List<Clash> {
  // Every end in a slot that circuits share is listed.
  claim every end in ends {
    is_alone(ends, end.circuit, slot_of(end))
      or any clash in result { clash.place == place_of(end) and clash.ends.has(end) }
  }

  // A slot is listed only if different circuits name it.
  claim every clash in result {
    any end in ends {
      place_of(end) == clash.place and not is_alone(ends, end.circuit, slot_of(end))
    }
  }

  var clashes = List<Clash>()
  by_place = ends.group_by(end => place_of(end))
  for place, rivals in by_place {
    invariant every end in ends {
      _rest.has(place_of(end))
        or is_alone(ends, end.circuit, slot_of(end))
        or any clash in clashes { clash.place == place_of(end) and clash.ends.has(end) }
    }

    if is_clash(rivals) { clashes.push(Clash { place, ends: rivals }) }
  }

  clashes
}

fn cross_connects_in(ends: [End]) -> List<CrossConnect> {
  claim no_slot_is_shared(result)

  // A circuit is placed only where both its ends are, and never on top of another circuit.
  claim every row in result {
    agrees(ends, row.circuit, row.slot) and is_alone(ends, row.circuit, row.slot)
  }

  // Every circuit that can be placed is.
  claim every end in ends {
    if agrees(ends, end.circuit, slot_of(end)) and is_alone(ends, end.circuit, slot_of(end)) {
      result.has(CrossConnect { circuit: end.circuit, slot: slot_of(end) })
    }
  }

  var rows = List<CrossConnect>()
  by_place = ends.group_by(end => place_of(end))
  by_circuit = ends.group_by(end => end.circuit)
  for circuit, own in by_circuit {
    invariant no_slot_is_shared(rows)
    invariant every row in rows { not _rest.has(row.circuit) }
    invariant every row in rows {
      agrees(ends, row.circuit, row.slot) and is_alone(ends, row.circuit, row.slot)
    }

    invariant every end in ends {
      if not _rest.has(end.circuit)
          and agrees(ends, end.circuit, slot_of(end))
          and is_alone(ends, end.circuit, slot_of(end)) {
        rows.has(CrossConnect { circuit: end.circuit, slot: slot_of(end) })
      }
    }

    if difference_of(own) is none and not is_clash(by_place[place_of(own[0])]) {
      rows.push(CrossConnect { circuit, slot: slot_of(own[0]) })
    }
  }

  rows
}

pub fn Sheet.of(ends: [End]) -> Sheet {
  Sheet {
    cross_connects: cross_connects_in(ends),
    disagreements: disagreements_in(ends),
    clashes: clashes_in(ends),
  }
}
