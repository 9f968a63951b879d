// Proves what a plan does to the sheet once it's saved as an export, both while the exports that it
// was made from are there, and after any of them are removed. The planner needs nothing from here.
part of plan

// The holder is a record that the plan has for this assignment, in any file and on any line.
spec fn is_record_of(holder: Holder, name: Str, assignment: Assignment) -> Bool {
  is_end(holder, name, assignment.place.gateway) and is_at(holder, assignment.place)
}

spec fn is_planned(holder: Holder, answers: [Answer]) -> Bool {
  any answer in answers {
    any each in assignments_of(answer) { is_record_of(holder, answer.circuit, each) }
  }
}

spec fn has_records_of(holders: [Holder], name: Str, assignment: Assignment) -> Bool {
  has_sdh = any holder in holders {
    is_record_of(holder, name, assignment) and holder.position is :sdh(_)
  }

  has_sonet = any holder in holders {
    is_record_of(holder, name, assignment) and holder.position is :sonet(_)
  }

  has_sdh and has_sonet
}

// `kept` has the plan's records and any number of the old ones, in any order, and no others.
spec fn keeps_plan(kept: [Holder], holders: [Holder], answers: [Answer]) -> Bool {
  (every holder in kept { holders.has(holder) or is_planned(holder, answers) })
    and every answer in answers {
      every each in assignments_of(answer) { has_records_of(kept, answer.circuit, each) }
    }
}

// Every public proof below starts from this. make_plan, in jobs.stet, shows that the first two
// parts are true of any plan that it makes.
spec fn saves_plan(kept: [Holder], records: Records, orders: [Order], answers: [Answer]) -> Bool {
  are_sound(orders)
    and is_plan_for(answers, orders, records)
    and keeps_plan(kept, records.holders, answers)
}

// The plan is saved, and no old record is removed.
spec fn adds_plan(merged: [Holder], records: Records, orders: [Order], answers: [Answer]) -> Bool {
  saves_plan(merged, records, orders, answers)
    and every holder in records.holders { merged.has(holder) }
}

// No place goes to two circuits, and no circuit gets two places at a gateway.
spec fn is_one_to_one(answers: [Answer]) -> Bool {
  every one in answers {
    every other in answers {
      every a in assignments_of(one) {
        every b in assignments_of(other) {
          if a.place.gateway == b.place.gateway {
            (one.circuit == other.circuit) == (a.place.slot == b.place.slot)
          }
        }
      }
    }
  }
}

proof fn a_plan_is_one_to_one(answers: [Answer], orders: [Order], records: Records) {
  require are_sound(orders), is_plan_for(answers, orders, records)
  require all_fit(answers, records.holders)
  claim is_one_to_one(answers)

  prove every i, one in answers {
    every j, other in answers {
      if one.circuit == other.circuit { i == j }
    }
  }

  prove every turn, answer in answers {
    every each in assignments_of(answer) {
      (any end in records.holders { is_end(end, answer.circuit, each.place.gateway) })
        or every i in 0..turn { not got(answers[i], each.place) }
    }
  }
}

spec fn is_built(assignment: Assignment, name: Str, holders: [Holder]) -> Bool {
  is_sound(holders, Circuit { gateway: assignment.place.gateway, name }, assignment.place.slot)
}

spec fn all_built(answers: [Answer], holders: [Holder]) -> Bool {
  every answer in answers {
    every each in assignments_of(answer) { is_built(each, answer.circuit, holders) }
  }
}

proof fn keeping_a_plan_builds_it(kept: [Holder], holders: [Holder], answers: [Answer]) {
  require keeps_plan(kept, holders, answers), all_fit(answers, holders), is_one_to_one(answers)
  claim all_built(answers, kept)
}

spec fn is_placed(holder: Holder, holders: [Holder]) -> Bool {
  holder.circuit() is some(circuit) and is_sound(holders, circuit, slot_of(holder))
}

// Every new record belongs on the sheet.
spec fn adds_only_placed(kept: [Holder], holders: [Holder]) -> Bool {
  every holder in kept { holders.has(holder) or is_placed(holder, kept) }
}

proof fn a_plan_is_built(kept: [Holder], records: Records, orders: [Order], answers: [Answer]) {
  require saves_plan(kept, records, orders, answers)
  claim all_built(answers, kept) and adds_only_placed(kept, records.holders)

  a_plan_fits(answers, orders, records)
  a_plan_is_one_to_one(answers, orders, records)
  keeping_a_plan_builds_it(kept, records.holders, answers)
}

// Whichever other exports are removed, each filled order's circuit is placed where the plan said.
pub proof fn a_plan_holds_its_own_slots(
  kept: [Holder],
  records: Records,
  orders: [Order],
  answers: [Answer],
) {
  require saves_plan(kept, records, orders, answers)
  claim every answer in answers {
    every each in assignments_of(answer) {
      Sheet.of(kept).cross_connects.has(CrossConnect {
        circuit: Circuit { gateway: each.place.gateway, name: answer.circuit },
        slot: each.place.slot,
      })
    }
  }

  a_plan_is_built(kept, records, orders, answers)
}

pub proof fn filled_orders_are_on_the_sheet(
  merged: [Holder],
  records: Records,
  orders: [Order],
  answers: [Answer],
) {
  require adds_plan(merged, records, orders, answers)
  claim every turn, order in orders {
    if answers[turn].verdict is :filled(_) {
      every crossing in order.crossings {
        any row in Sheet.of(merged).cross_connects {
          row.circuit.gateway == crossing.gateway
            and row.circuit.name == order.circuit
            and crossing.first <= row.slot.address().vc4 <= crossing.last
        }
      }
    }
  }

  a_plan_holds_its_own_slots(merged, records, orders, answers)
}

pub proof fn no_row_is_moved_or_lost(
  merged: [Holder],
  records: Records,
  orders: [Order],
  answers: [Answer],
) {
  require adds_plan(merged, records, orders, answers)
  claim every row in Sheet.of(records.holders).cross_connects {
    Sheet.of(merged).cross_connects.has(row)
  } by {
    a_plan_is_built(merged, records, orders, answers)
    prove is_sound(records.holders, row.circuit, row.slot)
    prove agrees(merged, row.circuit, row.slot)
    prove is_alone(merged, row.circuit, row.slot)
  }
}

// The list has no new entry, and no new record under an old one.
pub proof fn no_disagreement_is_added(
  merged: [Holder],
  records: Records,
  orders: [Order],
  answers: [Answer],
) {
  require adds_plan(merged, records, orders, answers)
  claim every entry in Sheet.of(merged).disagreements {
    (every end in entry.ends { records.holders.has(end) })
      and any known in Sheet.of(records.holders).disagreements { known.circuit == entry.circuit }
  } by {
    a_plan_is_built(merged, records, orders, answers)
    prove every end in merged {
      if end.circuit() == entry.circuit { records.holders.has(end) }
    }

    prove every slot: Slot { not agrees(records.holders, entry.circuit, slot) }
    prove any end in records.holders { end.circuit() == entry.circuit }
  }
}

pub proof fn no_clash_is_added(
  merged: [Holder],
  records: Records,
  orders: [Order],
  answers: [Answer],
) {
  require adds_plan(merged, records, orders, answers)
  claim every clash in Sheet.of(merged).clashes {
    (every holder in clash.holders { records.holders.has(holder) })
      and any known in Sheet.of(records.holders).clashes { known.place == clash.place }
  } by {
    a_plan_is_built(merged, records, orders, answers)

    // A new record is alone in its slot, so every record in a shared one is old.
    prove any holder in merged { is_at(holder, clash.place) and has_rival(holder, merged) }
    prove every holder in merged {
      if is_at(holder, clash.place) { records.holders.has(holder) }
    }

    prove any holder in records.holders {
      is_at(holder, clash.place) and has_rival(holder, records.holders)
    }
  }
}
