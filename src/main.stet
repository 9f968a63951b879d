// slotmap FOLDER [--assign]
//
// Prints the cross-connect sheet for the slot exports in a folder, and lists what doesn't fit. With
// --assign, it prints a plan for the orders on standard input instead.
import cli
import grants
import io
import system
import ./exports { Exports, Record }
import ./folder { Contents, is_in_doubt, read_exports }
import ./orders
import ./plan
import ./records { Circuit, Records }
import ./report
import ./sheet { CrossConnect, Place, Sheet }

// Maps the circuits in a folder of SDH and SONET slot exports, and lists those that disagree.
data Options {
  folder: cli.File,  // where the element managers drop their exports
  assign: Bool,      // read orders from standard input, and print a plan in place of the sheet
}

Options is cli.Cli { folder as "FOLDER" }

table Outcome | exit_code: u8 {
  all_placed  | 0
  some_listed | 1
  unreadable  | 2
  output_lost | 3
}

fn stop(outcome: Outcome, message: Str) -> u8 {
  io.report(outcome.exit_code, "slotmap: {system.unquoted_line(message)}")
}

// The output is made without whatever is in these subfolders, so the reader has to know of them.
fn warn_of_skipped(folder: Str, subfolders: [Text]) {
  for name in subfolders {
    path = "{folder}: {name}"
    Log.line("slotmap: {system.unquoted_line(path)}: skipped, since subfolders aren't read")
  }
}

fn print_plan(records: Records, folder: Str, subfolders: [Text]) -> u8 {
  // The only plan that's printed is the one for these records and all of the orders.
  claim io.write_stdout.calls.size <= 1
  claim before io.write_stdout(printed) {
    any io.read_stdin(_) returned given {
      any orders.parse(parsed) returned read {
        answers = plan.answers_to(read, records)
        parsed == given
          and orders.are_sound(read)
          and plan.is_plan_for(answers, read, records)
          and printed == report.plan_of(answers, records.rejections).bytes
      }
    }
  }

  claim if io.read_stdin failed _ or orders.parse failed _ {
    result == 2 and io.write_stdout never called
  } else {
    io.write_stdout called
  }

  claim if io.write_stdout failed _ { result == 3 }
  claim if io.write_stdout returned _ {
    every orders.parse(_) returned read {
      is_refused = any answer in plan.answers_to(read, records) { answer.verdict is :refused(_, _) }

      result == if is_refused or records.rejections.size > 0 { 1 } else { 0 }
    }
  }

  input = io.read_stdin() catch e { return stop(:unreadable, "the orders can't be read: {e}") }
  ordered = orders.parse(input) catch e {
    return stop(:unreadable, "line {e.number} of the orders: {e.problem.message}")
  }

  answers = plan.answers_to(ordered, records)
  warn_of_skipped(folder, subfolders)
  io.write_stdout(report.plan_of(answers, records.rejections)) catch e {
    return stop(:output_lost, "the plan is incomplete: {e}")
  }

  is_clean = answers.all(answer => answer.verdict is :filled(_)) and records.rejections.is_empty()
  if is_clean { Outcome.all_placed.exit_code } else { Outcome.some_listed.exit_code }
}

// No record was rejected, and every circuit is on the sheet.
spec fn is_all_placed(read: Records) -> Bool {
  read.rejections.is_empty() and sheet.is_all_sound(read.holders)
}

// The record, as it was written, has this row's gateway and either network's numbers for its slot.
spec fn names_slot_of(record: Record, row: CrossConnect) -> Bool {
  slot = row.slot
  address = slot.address()
  record.gateway == row.circuit.gateway.bytes
    and (record.numbers == :sdh(address.vc4, address.k, address.l, address.m)
      or record.numbers == :sonet(slot.sts1, slot.group, slot.vt2))
}

// Every record that names the row's slot is spare or its own circuit's, be it accepted or rejected.
spec fn is_uncontested(row: CrossConnect) -> Bool {
  every Exports.next(_) returned answer {
    if answer is some(line) and line.content is :record(record) and names_slot_of(record, row) {
      record.circuit == row.circuit.name.bytes or record.circuit == "SPARE"
    }
  }
}

// No line that was read has another circuit in the slot, and none is so damaged that it might.
spec fn is_safe_for(name: Text, place: Place) -> Bool {
  row = CrossConnect { circuit: Circuit { gateway: place.gateway, name }, slot: place.slot }
  is_uncontested(row) and not is_in_doubt(place.gateway)
}

spec fn wants_plan() -> Bool {
  any cli.read<Options> returned options { options.assign }
}

fn main() -> u8 {
  // The only sheet that's printed is the one for all of the exports.
  claim never uses Stdout except [io.write_stdout, cli.read, cli.report]
  claim io.write_stdout.calls.size <= 1
  claim before io.write_stdout(printed) {
    wants_plan() or any read_exports(_) returned read {
      printed == report.text_of(Sheet.of(read.records.holders), read.records.rejections).bytes
    }
  }

  // An engineer is never sent to a slot that may carry another circuit.
  claim before io.write_stdout(_) {
    wants_plan() or every read_exports(_) returned read {
      every row in Sheet.of(read.records.holders).cross_connects { is_uncontested(row) }
    }
  }

  claim before report.plan_of(answers, _) {
    every answer in answers {
      every each in plan.assignments_of(answer) { is_safe_for(answer.circuit, each.place) }
    }
  }

  // Nor can one gateway pass for two, by a character that's invisible or looks like another.
  claim before io.write_stdout(_) {
    wants_plan() or every read_exports(_) returned read {
      every row in Sheet.of(read.records.holders).cross_connects {
        every byte in row.circuit.gateway.bytes { 0x20 <= byte <= 0x7e }
      }
    }
  }

  // These are README.md's exit codes, written out so that a slip in Outcome would show.
  claim if read_exports failed _ { result == 2 }
  claim if io.write_stdout failed _ { result == 3 }
  claim wants_plan() or not read_exports returned _ or io.write_stdout called
  claim cli.read failed _ or read_exports called
  claim if io.write_stdout returned _ and not wants_plan() {
    every read_exports(_) returned read {
      result == if is_all_placed(read.records) { 0 } else { 1 }
    }
  }

  // With --assign, the plan for all of the exports takes the sheet's place.
  claim before print_plan(planned, _, _) {
    wants_plan() and any read_exports(_) returned read { planned == read.records }
  }

  claim read_exports returned _ or io.write_stdout never called
  claim not wants_plan() or report.text_of never called
  claim not wants_plan()
    or not read_exports returned _
    or any print_plan(_, _, _) returned code { result == code }

  options = cli.read<Options>("slotmap") catch e { return cli.report(e) }
  folder = options.folder.text()
  Contents { records, subfolders } = read_exports(grants.readable(options.folder.path())) catch e {
    return stop(:unreadable, "{folder}: {e.message}")
  }

  if options.assign { return print_plan(records, folder, subfolders) }

  sheet = Sheet.of(records.holders)
  prove every row in sheet.cross_connects {
    any holder in records.holders { holder.circuit() == row.circuit }
  }

  prove every row in sheet.cross_connects { is_uncontested(row) }
  prove every row in sheet.cross_connects {
    every byte in row.circuit.gateway.bytes { 0x20 <= byte <= 0x7e }
  }

  warn_of_skipped(folder, subfolders)
  io.write_stdout(report.text_of(sheet, records.rejections)) catch e {
    return stop(:output_lost, "the sheet is incomplete: {e}")
  }

  is_clean =
    sheet.disagreements.is_empty() and sheet.clashes.is_empty() and records.rejections.is_empty()
  if is_clean { Outcome.all_placed.exit_code } else { Outcome.some_listed.exit_code }
}
