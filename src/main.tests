// These tests run main with the real C module, on the folders in testdata/.
import glue
import system { FakeEnv, FakeLog, FakeStdin, FakeStdout }
import ./exports { Line, Listing, Record }

with Env = FakeEnv.new(), Log = FakeLog.new(), Stdin = FakeStdin.new(""), Stdout = FakeStdout.new()

fn run(folder: Str) -> u8 {
  Env.arguments = [folder]
  main()
}

test "the README's example" {
  expect run("testdata/example") == 1
  expect Stdout.out == """
    Cross-connects: 3

    NYC-1: VC-4 1 = STS-3c 1 (STS-1 1 to 3)
      K-L-M  STS-1  VT group  VT2  Circuit
      1-1-1      1         1    1  LON-NYC 001
      3-7-2      3         7    2  LON-NYC 002

    NYC-1: VC-4 2 = STS-3c 2 (STS-1 4 to 6)
      K-L-M  STS-1  VT group  VT2  Circuit
      2-4-3      5         4    3  PAR-CHI 001

    Circuits whose ends disagree: 1

    NYC-1: PAR-CHI 002: its ends are in different slots
      SDH has VC-4 2 TU-12 1-2-3 = STS-3c 2 STS-1 4 VT group 2 VT2 3 (sdh.csv:5)
      SONET has STS-3c 2 STS-1 4 VT group 3 VT2 2 = VC-4 2 TU-12 1-3-2 (sonet.csv:5)

    Slots named by more than one circuit: 0

    Rejected records: 1

    sdh.csv:6: L must be from 1 to 7
      SDH,BOS-1,ROM-BOS 001,2,1-8-1

    """
}

// The C parser never gives a negative number, so only a fake can.
test "a number that the C module gets wrong is listed, and the run goes on" {
  record = Record { circuit: copy "a".bytes, gateway: copy "GW".bytes, numbers: :sdh(1, -1, 1, 1) }
  Exports.next.answer_next(Line { number: 1, text: copy "x".bytes, content: :record(record) })
  expect run("testdata/example") == 1
  expect Stdout.out.starts_with("Cross-connects: 3\n")
  expect Stdout.out.contains("sdh.csv:1: K must be from 1 to 3\n")
}

test "no sheet is printed if an export can't be read to its end" {
  Exports.next.answer_next(glue.LibraryError { message: "Input/output error" })
  expect run("testdata/example") == 2 and Stdout.out == ""
  expect Log.lines == ["slotmap: testdata/example: sdh.csv: Input/output error"]
}

test "no sheet is printed if a later export fails partway" {
  line = Line { number: 1, text: copy "x".bytes, content: :fault(:unknown_network) }
  Exports.next.answer_next(none)
  Exports.next.answer_next(line)
  Exports.next.answer_next(glue.LibraryError { message: "Input/output error" })
  expect run("testdata/example") == 2 and Stdout.out == ""
  expect Log.lines == ["slotmap: testdata/example: sonet.csv: Input/output error"]
}

test "no sheet is printed if an export is gone by the time it's opened" {
  exports: List<List<u8>> = [copy "sdh.csv".bytes, copy "vanished.csv".bytes]
  Exports.list.answer_next(Listing { exports, subfolders: [] })
  expect run("testdata/example") == 2 and Stdout.out == ""
  expect Log.lines == ["slotmap: testdata/example: vanished.csv: No such file or directory"]
}

fn assign(input: Str) -> u8 {
  Env.arguments = ["testdata/example", "--assign"]
  Stdin.input = copy input.bytes
  main()
}

test "the README's plan" {
  input = """
    ORDER,LON-NYC 003,NYC-1,1,4
    ORDER,PAR-CHI 001,NYC-1,1,4
    ORDER,PAR-CHI 002,NYC-1,1,4
    ORDER,ROM-BOS 002,BOS-1,1,4
    """
  expect assign(input) == 1
  expect Stdout.out == """
    # LON-NYC 003: filled
    SDH,NYC-1,LON-NYC 003,1,1-1-2
    SONET,NYC-1,LON-NYC 003,1,1,2
    # PAR-CHI 001: filled
    # already in sdh.csv:4
    SDH,NYC-1,PAR-CHI 001,2,2-4-3
    # already in sonet.csv:4
    SONET,NYC-1,PAR-CHI 001,5,4,3
    # PAR-CHI 002: refused at NYC-1: its ends are in different slots
    # ROM-BOS 002: refused at BOS-1: a rejected record may hold any slot
    # Rejected records: 1
    # sdh.csv:6: L must be from 1 to 7

    """
}

test "no plan is printed if an export can't be read, and that's reported before a bad order" {
  Exports.next.answer_next(glue.LibraryError { message: "Input/output error" })
  expect assign(each("ORDER,a,NYC-1,1,1", "x")) == 2 and Stdout.out == ""
  expect Log.lines == ["slotmap: testdata/example: sdh.csv: Input/output error"]
}

test "a sheet doesn't wait for standard input" {
  Stdin.stays_open = true
  expect run("testdata/example") == 1
}
