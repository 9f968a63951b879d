// Compares what the two networks say, and decides which circuits go on the cross-connect sheet.
import ./records { Circuit, End }
import ./slots { Slot }

// A slot at one gateway.
pub data Place { gateway: Text, slot: Slot }

pub data CrossConnect { circuit: Circuit, slot: Slot }

pub type Difference = no_sdh_end | no_sonet_end | different_slots
pub data Disagreement { circuit: Circuit, difference: Difference, ends: List<End> }

// A slot that's named by more than one circuit.
pub data Clash { place: Place, ends: List<End> }

pub type Sheet {
  pub readonly cross_connects: List<CrossConnect>,
  pub readonly disagreements: List<Disagreement>,
  pub readonly clashes: List<Clash>,
}
  claim no_slot_is_shared(@cross_connects)

spec fn no_slot_is_shared(rows: [CrossConnect]) -> Bool {
  every i, a in rows {
    every j, b in rows {
      if a.circuit.gateway == b.circuit.gateway and a.slot == b.slot { i == j }
    }
  }
}

// Says whether an end is in this slot, in the words of its own network.
spec fn is_in(end: End, slot: Slot) -> Bool {
  match end.position {
    :sdh(address) => address == slot.address()
    :sonet(named) => named == slot
  }
}

// Both networks have the circuit in this slot, and neither has it in another.
spec fn agrees(ends: [End], circuit: Circuit, slot: Slot) -> Bool {
  (any end in ends { end.circuit == circuit and end.position is :sdh(_) })
    and (any end in ends { end.circuit == circuit and end.position is :sonet(_) })
    and every end in ends {
      if end.circuit == circuit { is_in(end, slot) }
    }
}

// Neither network has any other circuit in this slot at the circuit's gateway.
spec fn is_alone(ends: [End], circuit: Circuit, slot: Slot) -> Bool {
  every end in ends {
    if end.circuit.gateway == circuit.gateway and is_in(end, slot) { end.circuit == circuit }
  }
}

pub spec fn is_all_sound(ends: [End]) -> Bool {
  every end in ends {
    agrees(ends, end.circuit, slot_of(end)) and is_alone(ends, end.circuit, slot_of(end))
  }
}

spec fn is_at(end: End, place: Place) -> Bool {
  end.circuit.gateway == place.gateway and is_in(end, place.slot)
}

// A circuit is placed only where both its ends are, and never on top of another circuit.
spec fn places_only_sound_circuits(rows: [CrossConnect], ends: [End]) -> Bool {
  every row in rows {
    agrees(ends, row.circuit, row.slot) and is_alone(ends, row.circuit, row.slot)
  }
}

spec fn places_every_sound_circuit(rows: [CrossConnect], ends: [End]) -> Bool {
  every end in ends {
    if agrees(ends, end.circuit, slot_of(end)) and is_alone(ends, end.circuit, slot_of(end)) {
      rows.has(CrossConnect { circuit: end.circuit, slot: slot_of(end) })
    }
  }
}

spec fn lists_every_disagreement(entries: [Disagreement], ends: [End]) -> Bool {
  every end in ends {
    agrees(ends, end.circuit, slot_of(end))
      or any entry in entries { entry.circuit == end.circuit and entry.ends.has(end) }
  }
}

spec fn lists_only_disagreements(entries: [Disagreement], ends: [End]) -> Bool {
  every entry in entries {
    every slot: Slot { not agrees(ends, entry.circuit, slot) }
  }
}

spec fn is_true_of(difference: Difference, circuit: Circuit, ends: [End]) -> Bool {
  has_sdh = any end in ends { end.circuit == circuit and end.position is :sdh(_) }
  has_sonet = any end in ends { end.circuit == circuit and end.position is :sonet(_) }
  match difference {
    :no_sdh_end => has_sonet and not has_sdh
    :no_sonet_end => has_sdh and not has_sonet
    :different_slots => has_sdh and has_sonet and any a in ends {
      any b in ends {
        a.circuit == circuit and b.circuit == circuit and slot_of(a) != slot_of(b)
      }
    }
  }
}

// Each entry has the right reason, and just its own circuit's ends, in the order they were read.
spec fn explains_disagreements(entries: [Disagreement], ends: [End]) -> Bool {
  every entry in entries {
    is_true_of(entry.difference, entry.circuit, ends)
      and entry.ends == ends.filter(end => end.circuit == entry.circuit)
  }
}

spec fn no_circuit_is_listed_twice(entries: [Disagreement]) -> Bool {
  every i, a in entries {
    every j, b in entries {
      if a.circuit == b.circuit { i == j }
    }
  }
}

spec fn lists_every_clash(clashes: [Clash], ends: [End]) -> Bool {
  every end in ends {
    is_alone(ends, end.circuit, slot_of(end))
      or any clash in clashes { is_at(end, clash.place) and clash.ends.has(end) }
  }
}

spec fn lists_only_clashes(clashes: [Clash], ends: [End]) -> Bool {
  every clash in clashes {
    any end in ends {
      is_at(end, clash.place) and not is_alone(ends, end.circuit, slot_of(end))
    }
  }
}

// Each entry has just the ends that name its slot, in the order they were read.
spec fn explains_clashes(clashes: [Clash], ends: [End]) -> Bool {
  every clash in clashes { clash.ends == ends.filter(end => is_at(end, clash.place)) }
}

spec fn no_slot_is_listed_twice(clashes: [Clash]) -> Bool {
  every i, a in clashes {
    every j, b in clashes {
      if a.place == b.place { i == j }
    }
  }
}

fn slot_of(end: End) -> Slot {
  claim every slot: Slot { is_in(end, slot) == (slot == result) }

  match end.position {
    :sdh(address) => address.slot()
    :sonet(slot) => slot
  }
}

fn place_of(end: End) -> Place {
  claim every place: Place { is_at(end, place) == (place == result) }

  Place { gateway: end.circuit.gateway, slot: slot_of(end) }
}

// Takes the ends of one circuit. An end that's repeated, as by two exports, makes no difference.
fn difference_of(ends: [End]) -> Difference? {
  if not ends.any(end => end.position is :sdh(_)) { return :no_sdh_end }
  if not ends.any(end => end.position is :sonet(_)) { return :no_sonet_end }
  if ends.any(end => slot_of(end) != slot_of(ends[0])) { return :different_slots }
  none
}

// Takes the ends that name one place.
fn is_clash(ends: [End]) -> Bool { ends.any(end => end.circuit != ends[0].circuit) }

fn disagreements_in(ends: [End]) -> List<Disagreement> {
  claim lists_every_disagreement(result, ends) and lists_only_disagreements(result, ends)
  claim explains_disagreements(result, ends) and no_circuit_is_listed_twice(result)

  var disagreements = List<Disagreement>()
  by_circuit = ends.group_by(end => end.circuit)
  for circuit, own in by_circuit {
    invariant lists_only_disagreements(disagreements, ends)
    invariant explains_disagreements(disagreements, ends)
    invariant no_circuit_is_listed_twice(disagreements)
    invariant every entry in disagreements { not _rest.has(entry.circuit) }
    invariant every end in ends {
      _rest.has(end.circuit)
        or agrees(ends, end.circuit, slot_of(end))
        or any entry in disagreements { entry.circuit == end.circuit and entry.ends.has(end) }
    }

    if difference_of(own) is some(difference) {
      prove is_true_of(difference, circuit, ends)
      disagreements.push(Disagreement { circuit, difference, ends: own })
    }
  }

  disagreements
}

fn clashes_in(ends: [End]) -> List<Clash> {
  claim lists_every_clash(result, ends) and lists_only_clashes(result, ends)
  claim explains_clashes(result, ends) and no_slot_is_listed_twice(result)

  var clashes = List<Clash>()
  by_place = ends.group_by(end => place_of(end))
  for place, rivals in by_place {
    invariant lists_only_clashes(clashes, ends)
    invariant explains_clashes(clashes, ends)
    invariant no_slot_is_listed_twice(clashes)
    invariant every clash in clashes { not _rest.has(clash.place) }
    invariant every end in ends {
      _rest.has(place_of(end))
        or is_alone(ends, end.circuit, slot_of(end))
        or any clash in clashes { is_at(end, clash.place) and clash.ends.has(end) }
    }

    if is_clash(rivals) { clashes.push(Clash { place, ends: rivals }) }
  }

  clashes
}

fn cross_connects_in(ends: [End]) -> List<CrossConnect> {
  claim no_slot_is_shared(result)
  claim places_only_sound_circuits(result, ends) and places_every_sound_circuit(result, ends)

  var rows = List<CrossConnect>()
  by_place = ends.group_by(end => place_of(end))
  by_circuit = ends.group_by(end => end.circuit)
  for circuit, own in by_circuit {
    invariant no_slot_is_shared(rows)
    invariant every row in rows { not _rest.has(row.circuit) }
    invariant places_only_sound_circuits(rows, ends)
    invariant every end in ends {
      if not _rest.has(end.circuit)
          and agrees(ends, end.circuit, slot_of(end))
          and is_alone(ends, end.circuit, slot_of(end)) {
        rows.has(CrossConnect { circuit: end.circuit, slot: slot_of(end) })
      }
    }

    if difference_of(own) is none and not is_clash(by_place[place_of(own[0])]) {
      // These steps make the proof several times quicker.
      prove agrees(ends, circuit, slot_of(own[0]))
      prove is_alone(ends, circuit, slot_of(own[0]))
      rows.push(CrossConnect { circuit, slot: slot_of(own[0]) })
    }
  }

  rows
}

pub fn Sheet.of(ends: [End]) -> Sheet {
  claim places_only_sound_circuits(result.cross_connects, ends)
  claim places_every_sound_circuit(result.cross_connects, ends)

  claim lists_every_disagreement(result.disagreements, ends)
  claim lists_only_disagreements(result.disagreements, ends)
  claim explains_disagreements(result.disagreements, ends)
  claim no_circuit_is_listed_twice(result.disagreements)

  claim lists_every_clash(result.clashes, ends)
  claim lists_only_clashes(result.clashes, ends)
  claim explains_clashes(result.clashes, ends)
  claim no_slot_is_listed_twice(result.clashes)

  claim (result.disagreements.is_empty() and result.clashes.is_empty()) == is_all_sound(ends)

  // Whatever the rules above say, no circuit is lost without a word.
  claim every end in ends {
    (any row in result.cross_connects { row.circuit == end.circuit and is_in(end, row.slot) })
      or (any entry in result.disagreements { entry.ends.has(end) })
      or any clash in result.clashes { clash.ends.has(end) }
  }

  // Nor is an engineer told to connect a circuit twice, or over a slot that's in dispute.
  claim every i, a in result.cross_connects {
    every j, b in result.cross_connects {
      if a.circuit == b.circuit { i == j }
    }
  }

  claim every row in result.cross_connects {
    every clash in result.clashes {
      clash.place.gateway != row.circuit.gateway or clash.place.slot != row.slot
    }
  }

  Sheet {
    cross_connects: cross_connects_in(ends),
    disagreements: disagreements_in(ends),
    clashes: clashes_in(ends),
  }
}
