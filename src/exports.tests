// These tests call the real C module, in its sandbox.

fn open(name: Str) -> Reader { Reader.open(grants.readable("testdata/formats"), name) }

fn lines_of(name: Str) -> List<Line> {
  var reader = open(name), lines = List<Line>()
  while reader.next() is some(line) { lines.push(line) }
  lines
}

fn record(circuit: Str, numbers: Numbers) -> Content {
  :record(Record { circuit: copy circuit.bytes, gateway: copy "GW".bytes, numbers })
}

test "the exports are the folder's files, without subfolders or hidden files" {
  listing = Exports.list(grants.readable("testdata/formats"))
  names = listing.exports.map(name => name.utf8_lossy())
  expect names.sorted() == ["empty.csv", "faults.csv", "line_ends.csv", "records.csv"]
  expect listing.subfolders.map(name => name.utf8_lossy()) == ["archive"]
}

test "records are read as they were written, whatever their range" {
  expect lines_of("records.csv").map(line => (line.number, line.content)) == [
    (2, record("LON-NYC 1", :sdh(2, 3, 7, 1))),
    (4, record("LON-NYC 1", :sonet(6, 7, 1))),
    (5, record("wide", :sdh(0, 4, 8, Int.max_value()))),
  ]
}

test "a byte-order mark, any kind of line end and a missing last one are accepted" {
  expect lines_of("line_ends.csv").map(line => "{line.number} {line.text.utf8_lossy()}")
    == ["1 SDH,GW,a,1,1-1-1", "3 SDH,GW,b,1,1-1-2", "5 SDH,GW,c,1,1-1-3"]
}

test "a line that isn't a record comes with its fault" {
  expected = List.filled(2, Content.fault(:unknown_network))
    + List.filled(6, Content.fault(:bad_sdh_fields))
    + List.filled(3, Content.fault(:bad_sonet_fields))
    + List.filled(2, Content.fault(:number_too_large))
  expect lines_of("faults.csv").map(line => line.content) == expected
}

test "each reader keeps its own position" {
  var first = open("records.csv"), second = open("records.csv")
  expect first.next()?.number == 2 and first.next()?.number == 4
  expect second.next()?.number == 2 and first.next()?.number == 5
}

test "a reader stays at the end" {
  var reader = open("records.csv")
  while reader.next() is not none {}
  expect reader.next() is none and reader.next() is none
}

test "an export of zero bytes can't be read" {
  expect lines_of("empty.csv") fails glue.LibraryError { message: "The file is empty" }
}

test "only a plain file opens" {
  expect open("missing.csv") fails glue.LibraryError { message: "No such file or directory" }
  expect open("archive") fails glue.LibraryError { message: "Not a plain file" }
  expect open("records.csv\0.bak") fails glue.LibraryError { .. }
}

// The C module doesn't check the name, so it's the sandbox that refuses. A test's sandbox also has
// the temporary folder that its copy of the grant is in, so this goes up two levels.
test "what's outside the granted folder can't be opened" {
  expect open("../..") fails glue.LibraryError { message: "Permission denied" }
}
