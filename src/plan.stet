// Takes the orders in turn, and chooses a slot for each at every gateway that it crosses.
import ./gateway { Gateway }
import ./orders { Crossing, Order }
import ./records { Circuit, Holder }
import ./sheet { Place, is_clash, place_of, slot_of }
import ./slots { Slot }

// An ordered circuit's slot at one gateway, and which networks have to add a record of it.
pub data Assignment { place: Place, needs_sdh: Bool, needs_sonet: Bool }

pub type Refusal = unknown_gateway | different_slots | shared_slot | outside_range | no_free_slot
pub type Verdict = filled(List<Assignment>) | refused(gateway: Text, refusal: Refusal)
pub data Answer { circuit: Text, verdict: Verdict }

// What the exports say, which no order changes.
type Survey {
  known_gateways: Set<Text>,
  by_circuit: Map<Circuit?, List<Holder>>,
  by_place: Map<Place, List<Holder>>,
}

fn Survey.of(holders: [Holder]) -> Survey {
  var known_gateways = Set<Text>()
  for holder in holders {
    if holder.name is not none { known_gateways.add(holder.gateway) }
  }

  Survey {
    known_gateways,
    by_circuit: holders.group_by(holder => holder.circuit()),
    by_place: holders.group_by(holder => place_of(holder)),
  }
}

// The places that a record holds, or that an order has got.
type Taken { gateways: Map<Text, Gateway> }

fn Taken.add(edit self, place: Place) {
  @gateways.get_or_insert(place.gateway, Gateway.new()).occupy(place.slot.address())
}

fn Taken.of(holders: [Holder]) -> Taken {
  var taken = Taken { gateways: Map() }
  for holder in holders { taken.add(place_of(holder)) }
  taken
}

fn Taken.first_free(self, crossing: Crossing) -> Slot? {
  gateway = @gateways.get(crossing.gateway) else panic("a record names every known gateway")
  (try gateway.first_free(crossing.first, crossing.last)).slot()
}

// Takes the ends that a circuit already has at this gateway.
fn kept_slot(survey: Survey, ends: [Holder], crossing: Crossing) -> Assignment {
  place = place_of(ends[0])
  if ends.any(end => slot_of(end) != place.slot) { fail Refusal.different_slots }
  if is_clash(survey.by_place[place]) { fail Refusal.shared_slot }
  if not (crossing.first <= place.slot.address().vc4 <= crossing.last) {
    fail Refusal.outside_range
  }

  Assignment {
    place,
    needs_sdh: not ends.any(end => end.position is :sdh(_)),
    needs_sonet: not ends.any(end => end.position is :sonet(_)),
  }
}

fn assignment_at(survey: Survey, taken: Taken, name: Str, crossing: Crossing) -> Assignment {
  gateway = crossing.gateway
  if not survey.known_gateways.has(gateway) { fail Refusal.unknown_gateway }
  if survey.by_circuit.get(Circuit { gateway, name }) is some(ends) {
    return kept_slot(survey, ends, crossing)
  }

  slot = taken.first_free(crossing) else fail Refusal.no_free_slot
  Assignment { place: Place { gateway, slot }, needs_sdh: true, needs_sonet: true }
}

// This takes no slot, so there's nothing to give back if a later gateway refuses the order.
fn verdict_on(survey: Survey, taken: Taken, order: Order) -> Verdict {
  var assignments = List<Assignment>()
  for crossing in order.crossings {
    assignment = assignment_at(survey, taken, order.circuit, crossing) catch refusal {
      return :refused(crossing.gateway, refusal)
    }

    assignments.push(assignment)
  }

  :filled(assignments)
}

pub fn answers_to(orders: [Order], holders: [Holder]) -> List<Answer> {
  survey = Survey.of(holders)
  var taken = Taken.of(holders), answers = List<Answer>()
  for order in orders {
    verdict = verdict_on(survey, taken, order)
    if verdict is :filled(assignments) {
      for assignment in assignments { taken.add(assignment.place) }
    }

    answers.push(Answer { circuit: order.circuit, verdict })
  }

  answers
}
