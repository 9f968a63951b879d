// Compares what the two networks say, and decides which circuits go on the cross-connect sheet.
import ./records { Circuit, End }
import ./slots { Slot }

// A slot at one gateway.
pub data Place { gateway: Text, slot: Slot }

pub data CrossConnect { circuit: Circuit, slot: Slot }

pub type Difference = no_sdh_end | no_sonet_end | different_slots
pub data Disagreement { circuit: Circuit, difference: Difference, ends: List<End> }

// A slot that's named by more than one circuit.
pub data Clash { place: Place, ends: List<End> }

pub type Sheet {
  pub readonly cross_connects: List<CrossConnect>,
  pub readonly disagreements: List<Disagreement>,
  pub readonly clashes: List<Clash>,
}

fn slot_of(end: End) -> Slot {
  match end.position {
    :sdh(address) => address.slot()
    :sonet(slot) => slot
  }
}

fn place_of(end: End) -> Place { Place { gateway: end.circuit.gateway, slot: slot_of(end) } }

// Takes the ends of one circuit. An end that's repeated, as by two exports, makes no difference.
fn difference_of(ends: [End]) -> Difference? {
  if not ends.any(end => end.position is :sdh(_)) { return :no_sdh_end }
  if not ends.any(end => end.position is :sonet(_)) { return :no_sonet_end }
  if ends.any(end => slot_of(end) != slot_of(ends[0])) { return :different_slots }
  none
}

// Takes the ends that name one place.
fn is_clash(ends: [End]) -> Bool { ends.any(end => end.circuit != ends[0].circuit) }

pub fn Sheet.of(ends: [End]) -> Sheet {
  by_place = ends.group_by(end => place_of(end))
  var clashes = List<Clash>()
  for place, rivals in by_place {
    if is_clash(rivals) { clashes.push(Clash { place, ends: rivals }) }
  }

  var cross_connects = List<CrossConnect>(), disagreements = List<Disagreement>()
  for circuit, own in ends.group_by(end => end.circuit) {
    if difference_of(own) is some(difference) {
      disagreements.push(Disagreement { circuit, difference, ends: own })
    } else if not is_clash(by_place[place_of(own[0])]) {
      cross_connects.push(CrossConnect { circuit, slot: slot_of(own[0]) })
    }
  }

  Sheet { cross_connects, disagreements, clashes }
}
