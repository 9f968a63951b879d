// Takes the orders in turn, and chooses a slot for each at every gateway that it crosses.
part plan_saved

import ./gateway { comes_before }
import ./orders { Crossing, Order, are_sound }
import ./records { Circuit, Holder, Records, Source }
import ./sheet {
  CrossConnect, Place, Sheet, agrees, has_rival, is_alone, is_at, is_clash, is_sound, place_of,
  slot_of,
}
import ./slots { Slot }
import ./taken { Taken }

// An ordered circuit's slot at one gateway, and where each network already has it, if it does.
pub data Assignment { place: Place, sdh_source: Source?, sonet_source: Source? }

pub type Refusal =
  | unknown_gateway
  | in_doubt
  | different_slots
  | shared_slot
  | outside_range
  | no_free_slot

pub type Verdict = filled(List<Assignment>) | refused(gateway: Text, refusal: Refusal)
pub data Answer { circuit: Text, verdict: Verdict }

pub spec fn assignments_of(answer: Answer) -> [Assignment] {
  if answer.verdict is :filled(assignments) { assignments } else { [] }
}

// The holder is an accepted record of this circuit at this gateway.
spec fn is_end(holder: Holder, name: Str, gateway: Str) -> Bool {
  holder.gateway == gateway and holder.name is some(own) and own == name
}

// Only a filled order gets a slot.
spec fn got(answer: Answer, place: Place) -> Bool {
  answer.verdict is :filled(assignments) and any each in assignments { each.place == place }
}

spec fn is_free(place: Place, holders: [Holder], earlier: [Answer]) -> Bool {
  (every holder in holders { not is_at(holder, place) })
    and every answer in earlier { not got(answer, place) }
}

spec fn applies(
  refusal: Refusal,
  name: Str,
  crossing: Crossing,
  records: Records,
  earlier: [Answer],
) -> Bool {
  gateway = crossing.gateway
  holders = records.holders
  match refusal {
    :unknown_gateway => not records.knows(gateway)
    :in_doubt => records.doubtful_gateways.has(gateway)
    :different_slots => any a in holders {
      any b in holders {
        is_end(a, name, gateway) and is_end(b, name, gateway) and slot_of(a) != slot_of(b)
      }
    }
    :shared_slot => any end in holders { is_end(end, name, gateway) and has_rival(end, holders) }
    :outside_range => any end in holders {
      is_end(end, name, gateway) and not crossing.allows(slot_of(end))
    }
    :no_free_slot => (every holder in holders { not is_end(holder, name, gateway) })
      and every place: Place {
        if place.gateway == gateway and crossing.allows(place.slot) {
          not is_free(place, holders, earlier)
        }
      }
  }
}

spec fn is_first_reason(
  refusal: Refusal,
  name: Str,
  crossing: Crossing,
  records: Records,
  earlier: [Answer],
) -> Bool {
  applies(refusal, name, crossing, records, earlier) and every other: Refusal {
    if applies(other, name, crossing, records, earlier) { Int(refusal) <= Int(other) }
  }
}

spec fn has_no_reason(name: Str, crossing: Crossing, records: Records, earlier: [Answer]) -> Bool {
  every refusal: Refusal { not applies(refusal, name, crossing, records, earlier) }
}

spec fn is_first_free(
  place: Place,
  crossing: Crossing,
  holders: [Holder],
  earlier: [Answer],
) -> Bool {
  is_free(place, holders, earlier) and every other: Place {
    if other.gateway == place.gateway
        and crossing.allows(other.slot)
        and is_free(other, holders, earlier) {
      not comes_before(other.slot.address(), place.slot.address())
    }
  }
}

// Each source is that of the first of the circuit's ends in that network, if it has any.
spec fn cites_first_ends(assignment: Assignment, name: Str, holders: [Holder]) -> Bool {
  circuit = Circuit { gateway: assignment.place.gateway, name }
  ends = holders.filter(holder => holder.circuit() == circuit)
  assignment.sdh_source == ends.first_where(end => end.position is :sdh(_))?.source
    and assignment.sonet_source == ends.first_where(end => end.position is :sonet(_))?.source
}

// The circuit keeps its slot, or if it has none, gets the first that's free in its range.
spec fn is_assignment_for(
  assignment: Assignment,
  name: Str,
  crossing: Crossing,
  records: Records,
  earlier: [Answer],
) -> Bool {
  place = assignment.place
  holders = records.holders
  place.gateway == crossing.gateway
    and crossing.allows(place.slot)
    and has_no_reason(name, crossing, records, earlier)
    and cites_first_ends(assignment, name, holders)
    and if (any end in holders { is_end(end, name, place.gateway) }) {
      every end in holders {
        if is_end(end, name, place.gateway) { is_at(end, place) }
      }
    } else {
      is_first_free(place, crossing, holders, earlier)
    }
}

// The order is filled at all of its gateways, or refused at the first that has a reason.
spec fn is_answer_to(answer: Answer, order: Order, records: Records, earlier: [Answer]) -> Bool {
  name = order.circuit
  answer.circuit == name and match answer.verdict {
    :filled(assignments) => assignments.size == order.crossings.size
      and every at, assignment in assignments {
        is_assignment_for(assignment, name, order.crossings[at], records, earlier)
      }
    :refused(gateway, refusal) => any at, crossing in order.crossings {
      crossing.gateway == gateway
        and is_first_reason(refusal, name, crossing, records, earlier)
        and every passed in order.crossings[..at] { has_no_reason(name, passed, records, earlier) }
    }
  }
}

pub spec fn is_plan_for(answers: [Answer], orders: [Order], records: Records) -> Bool {
  answers.size == orders.size and every turn, answer in answers {
    is_answer_to(answer, orders[turn], records, answers[..turn])
  }
}

// The circuit's records at that gateway are all in the place, and no other record is.
spec fn fits(assignment: Assignment, name: Str, holders: [Holder]) -> Bool {
  every holder in holders {
    is_end(holder, name, assignment.place.gateway) == is_at(holder, assignment.place)
  }
}

spec fn all_fit(answers: [Answer], holders: [Holder]) -> Bool {
  every answer in answers {
    every each in assignments_of(answer) { fits(each, answer.circuit, holders) }
  }
}

proof fn an_assignment_fits(
  assignment: Assignment,
  name: Str,
  crossing: Crossing,
  records: Records,
  earlier: [Answer],
) {
  require is_assignment_for(assignment, name, crossing, records, earlier)
  claim fits(assignment, name, records.holders)

  // A new slot was free, and a kept one would have been refused if another record held it.
  prove not applies(:shared_slot, name, crossing, records, earlier)
}

proof fn a_plan_fits(answers: [Answer], orders: [Order], records: Records) {
  require is_plan_for(answers, orders, records)
  claim all_fit(answers, records.holders)

  prove every turn, answer in answers {
    every at, each in assignments_of(answer) { fits(each, answer.circuit, records.holders) }
  } by {
    prove is_answer_to(answer, orders[turn], records, answers[..turn])
    an_assignment_fits(each, answer.circuit, orders[turn].crossings[at], records, answers[..turn])
  }
}

// Answers the orders one at a time. It has the records and the answers so far, and the other fields
// are indexes of those two, so that no order has to search them. The claims say what's in each.
type Planner {
  records: read Records,
  answers: List<Answer>,
  known_gateways: Set<Text>,
  by_circuit: Map<Circuit?, List<Holder>>,
  by_place: Map<Place, List<Holder>>,
  taken: Taken,
}
  claim every gateway: Text { @known_gateways.has(gateway) == @records.knows(gateway) }
  claim every holder in @records.holders {
    @by_circuit.has(holder.circuit()) and @by_place.has(place_of(holder))
  }
  claim every circuit, ends in @by_circuit {
    ends.size > 0 and ends == @records.holders.filter(holder => holder.circuit() == circuit)
  }
  claim every place, rivals in @by_place {
    rivals == @records.holders.filter(holder => place_of(holder) == place)
  }
  claim every place: Place {
    @taken.has(place) != is_free(place, @records.holders, @answers)
  }

fn Planner.new(records: Records) -> Planner {
  claim identical(result.records, records) and result.answers.is_empty()

  holders = records.holders
  Planner {
    records,
    answers: [],
    known_gateways: records.known_gateways(),
    by_circuit: holders.group_by(holder => holder.circuit()),
    by_place: holders.group_by(holder => place_of(holder)),
    taken: Taken.of(holders),
  }
}

fn Planner.assignment_at(self, name: Str, crossing: Crossing) -> Assignment {
  claim if succeeds {
    is_assignment_for(result, name, crossing, @records, @answers)
  }

  claim if fails Refusal(refusal) { is_first_reason(refusal, name, crossing, @records, @answers) }

  gateway = crossing.gateway
  if not @known_gateways.has(gateway) { fail Refusal.unknown_gateway }
  if @records.doubtful_gateways.has(gateway) { fail Refusal.in_doubt }

  ends = @by_circuit.get(Circuit { gateway, name }) else {
    place = @taken.first_free(crossing) else fail Refusal.no_free_slot
    return Assignment { place, sdh_source: none, sonet_source: none }
  }

  place = place_of(ends[0])
  if ends.any(end => slot_of(end) != place.slot) { fail Refusal.different_slots }
  if is_clash(@by_place[place]) { fail Refusal.shared_slot }
  if not (crossing.first <= place.slot.address().vc4 <= crossing.last) {
    fail Refusal.outside_range
  }

  Assignment {
    place,
    sdh_source: ends.first_where(end => end.position is :sdh(_))?.source,
    sonet_source: ends.first_where(end => end.position is :sonet(_))?.source,
  }
}

// This takes no slot, so there's nothing to give back if a later gateway refuses the order.
fn Planner.answer_to(self, order: Order) -> Answer {
  claim is_answer_to(result, order, @records, @answers)

  var assignments = List<Assignment>()
  for crossing in order.crossings {
    assignment = @assignment_at(order.circuit, crossing) catch refusal {
      return Answer { circuit: order.circuit, verdict: :refused(crossing.gateway, refusal) }
    }

    assignments.push(assignment)
  }

  Answer { circuit: order.circuit, verdict: :filled(assignments) }
}

fn Planner.add(edit self, take answer: Answer) {
  claim @answers == old @answers + [answer] and identical(@records, old @records)

  if answer.verdict is :filled(assignments) {
    for assignment in assignments { @taken.add(assignment.place) }
  }

  @answers.push(answer)
}

pub fn answers_to(orders: [Order], records: Records) -> List<Answer> {
  claim is_plan_for(result, orders, records)

  // Whatever the rules say, no order gets a slot that another record holds, or that one may hold.
  claim all_fit(result, records.holders)
  claim every answer in result {
    every each in assignments_of(answer) { not records.doubtful_gateways.has(each.place.gateway) }
  }

  var planner = Planner.new(records)
  for order in orders { planner.add(planner.answer_to(order)) }

  proof a_plan_fits(planner.answers, orders, records)
  planner.answers
}
