// slotmap FOLDER [--assign]
//
// Prints the cross-connect sheet for the slot exports in a folder, and lists what doesn't fit. With
// --assign, it prints a plan for the orders on standard input instead.
import cli
import grants
import io
import system
import ./exports { Exports, Record }
import ./folder { Contents, is_in_doubt, read_exports }
import ./jobs { Output, make_plan, make_sheet }
import ./plan
import ./records { Circuit, Records }
import ./report
import ./sheet { CrossConnect, Place, is_alone }
import ./syntax { is_gateway_name }

// Maps the circuits in a folder of SDH and SONET slot exports, and lists those that disagree.
data Options {
  folder: cli.File,  // where the element managers drop their exports
  assign: Bool,      // read orders from standard input, and print a plan in place of the sheet
}

Options is cli.Cli { folder as "FOLDER" }

table Outcome     | exit_code: u8 {
  clean           | 0
  needs_attention | 1
  bad_input       | 2
  output_lost     | 3
}

fn stop(outcome: Outcome, message: Str) -> u8 {
  io.report(outcome.exit_code, "slotmap: {system.unquoted_line(message)}")
}

// The output is made without whatever is in these subfolders, so the reader has to know of them.
fn warn_of_skipped(folder: Str, subfolders: [Text]) {
  for name in subfolders {
    path = "{folder}: {name}"
    Log.line("slotmap: {system.unquoted_line(path)}: skipped, since subfolders aren't read")
  }
}

// The record, as it was written, has this row's gateway and either network's numbers for its slot.
spec fn names_slot_of(record: Record, row: CrossConnect) -> Bool {
  slot = row.slot
  address = slot.address()
  record.gateway == row.circuit.gateway.bytes
    and (record.numbers == :sdh(address.vc4, address.k, address.l, address.m)
      or record.numbers == :sonet(slot.sts1, slot.group, slot.vt2))
}

// Every record that names the row's slot is spare or its own circuit's, be it accepted or rejected.
spec fn is_uncontested(row: CrossConnect) -> Bool {
  every Exports.next(_) returned answer {
    if answer is some(line) and line.content is :record(record) and names_slot_of(record, row) {
      record.circuit == row.circuit.name.bytes or record.circuit == "SPARE"
    }
  }
}

// No line that was read has another circuit in the slot, and none is so damaged that it might.
spec fn is_safe_for(name: Text, place: Place) -> Bool {
  row = CrossConnect { circuit: Circuit { gateway: place.gateway, name }, slot: place.slot }
  is_uncontested(row) and not is_in_doubt(place.gateway)
}

spec fn wants_plan() -> Bool {
  any cli.read<Options> returned options { options.assign }
}

spec fn are_all_exports(records: Records) -> Bool {
  any read_exports(_) returned read { records == read.records }
}

spec fn exit_code_for(output: Output) -> Int {
  if output.is_clean { 0 } else { 1 }
}

// jobs.stet says what's promised of each job's output.
fn main() -> u8 {
  // The job that's done is the one that was asked for, and it's given all of the exports.
  claim cli.read failed _ or read_exports called
  claim before make_sheet(given) { not wants_plan() and are_all_exports(given) }
  claim before make_plan(given) { wants_plan() and are_all_exports(given) }

  // The job's output is printed unless the input is bad, and it's all that's printed.
  claim io.write_stdout called == (read_exports returned _ and make_plan never failed)
  claim never uses Stdout except [io.write_stdout, cli.read, cli.report]
  claim io.write_stdout.calls.size <= 1
  claim before io.write_stdout(printed) {
    (any make_sheet(_) returned output { printed == output.text.bytes })
      or any make_plan(_) returned output { printed == output.text.bytes }
  }

  // These are README.md's exit codes, written out so that a slip in Outcome would show.
  claim if read_exports failed _ or make_plan failed _ { result == 2 }
  claim if io.write_stdout failed _ { result == 3 }
  claim if io.write_stdout returned _ {
    (every make_sheet(_) returned output { result == exit_code_for(output) })
      and every make_plan(_) returned output { result == exit_code_for(output) }
  }

  // Neither job sends an engineer to a slot that may carry another circuit.
  claim before report.text_of(sheet, _) {
    every row in sheet.cross_connects { is_uncontested(row) }
  }

  claim before report.plan_of(answers, _) {
    every answer in answers {
      every each in plan.assignments_of(answer) { is_safe_for(answer.circuit, each.place) }
    }
  }

  // Nor can one gateway pass for two, by a character that's invisible or looks like another.
  claim before report.text_of(sheet, _) {
    every row in sheet.cross_connects {
      every byte in row.circuit.gateway.bytes { 0x20 <= byte <= 0x7e }
    }
  }

  options = cli.read<Options>("slotmap") catch e { return cli.report(e) }
  folder = options.folder.text()
  Contents { records, subfolders } = read_exports(grants.readable(options.folder.path())) catch e {
    return stop(:bad_input, "{folder}: {e.message}")
  }

  // What's true of the records is true of the lines that they were read from.
  prove every holder in records.holders { is_gateway_name(holder.gateway.bytes) }
  prove every row: CrossConnect {
    if is_gateway_name(row.circuit.gateway.bytes)
        and is_alone(records.holders, row.circuit, row.slot) {
      is_uncontested(row)
    }
  }

  output = (if options.assign { make_plan(records) } else { make_sheet(records) }) catch e {
    return stop(:bad_input, e.message)
  }

  warn_of_skipped(folder, subfolders)
  io.write_stdout(output.text) catch e {
    job = if options.assign { "plan" } else { "sheet" }
    return stop(:output_lost, "the {job} is incomplete: {e}")
  }

  if output.is_clean { Outcome.clean.exit_code } else { Outcome.needs_attention.exit_code }
}
