// The program's two jobs. Each turns the exports' records into an output, which main prints.
import io
import ./orders
import ./plan
import ./records { Records }
import ./report
import ./sheet { Sheet, is_all_sound }

pub data Output {
  text: Text,
  is_clean: Bool,  // The text lists nothing that needs the user's attention.
}

pub data BadOrders { message: Text }

pub fn make_sheet(records: Records) -> Output {
  claim result.text == report.text_of(Sheet.of(records.holders), records.rejections)

  // It's clean if every circuit is placed and no record was rejected.
  claim result.is_clean == (is_all_sound(records.holders) and records.rejections.is_empty())

  sheet = Sheet.of(records.holders)
  is_all_placed = sheet.disagreements.is_empty() and sheet.clashes.is_empty()
  Output {
    text: report.text_of(sheet, records.rejections),
    is_clean: is_all_placed and records.rejections.is_empty(),
  }
}

// Reads the orders from standard input.
pub fn make_plan(records: Records) -> Output {
  claim fails == (io.read_stdin failed _ or orders.parse failed _)

  // The plan is the one for these records and all of the orders.
  claim if succeeds {
    any io.read_stdin(_) returned given {
      any orders.parse(parsed) returned read {
        answers = plan.answers_to(read, records)
        parsed == given
          and orders.are_sound(read)
          and plan.is_plan_for(answers, read, records)
          and result.text == report.plan_of(answers, records.rejections)
      }
    }
  }

  // It's clean if no order was refused and no record was rejected.
  claim if succeeds {
    every orders.parse(_) returned read {
      is_refused = any answer in plan.answers_to(read, records) { answer.verdict is :refused(_, _) }

      result.is_clean == (not is_refused and records.rejections.is_empty())
    }
  }

  input = io.read_stdin() catch e { fail BadOrders { message: "the orders can't be read: {e}" } }
  ordered = orders.parse(input) catch e {
    fail BadOrders { message: "line {e.number} of the orders: {e.problem.message}" }
  }

  answers = plan.answers_to(ordered, records)
  is_all_filled = answers.all(answer => answer.verdict is :filled(_))
  Output {
    text: report.plan_of(answers, records.rejections),
    is_clean: is_all_filled and records.rejections.is_empty(),
  }
}
