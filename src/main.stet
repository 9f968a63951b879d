// slotmap FOLDER
//
// Prints the cross-connect sheet for the slot exports in a folder, and lists what doesn't fit.
import cli
import grants
import io
import system
import ./exports { Exports, Reader }
import ./records { Records }
import ./report
import ./sheet { Sheet }

// Maps the circuits in a folder of SDH and SONET slot exports, and lists those that disagree.
data Options {
  folder: cli.File,  // where the element managers drop their exports
}

Options is cli.Cli { folder as "FOLDER" }

table Outcome | exit_code: u8 {
  all_placed  | 0
  some_listed | 1
  unreadable  | 2
  output_lost | 3
}

type Unreadable { message: Text }

fn read_export(folder: grants.Readable, name: [u8], edit records: Records) {
  file = system.decode_file_name(name)
  {
    var reader = Reader.open(folder, name)
    while reader.next() is some(line) { records.add(file, line) }
  } catch e {
    fail Unreadable { message: "{file}: {e.message}" }
  }
}

// Fails unless every export is read to its end, since a missed record could hide a clash.
fn read_exports(folder: grants.Readable) -> Records {
  names = Exports.list(folder) catch e { fail Unreadable { message: e.message } }
  if names.is_empty() { fail Unreadable { message: "There are no exports here" } }

  var records = Records.new()
  for name in names.sorted() { read_export(folder, name, edit records) }
  records
}

fn stop(outcome: Outcome, message: Str) -> u8 {
  io.report(outcome.exit_code, "slotmap: {system.unquoted_line(message)}")
}

fn main() -> u8 {
  options = cli.read<Options>("slotmap") catch e { return cli.report(e) }
  records = read_exports(grants.readable(options.folder.path())) catch e {
    return stop(:unreadable, "{options.folder.text()}: {e.message}")
  }

  sheet = Sheet.of(records.ends)
  io.write_stdout(report.text_of(sheet, records.rejections)) catch e {
    return stop(:output_lost, "the sheet is incomplete: {e}")
  }

  is_clean =
    sheet.disagreements.is_empty() and sheet.clashes.is_empty() and records.rejections.is_empty()
  if is_clean { Outcome.all_placed.exit_code } else { Outcome.some_listed.exit_code }
}
