// Reads the element managers' slot exports, using the C module in legacy/. exports.c answers the
// port, in a sandbox that has only the granted folder.
import glue
import grants

// An open export, which remembers how far it has been read.
pub foreign type Reader

// The numbers as they were written. They're plain Ints because an answer that broke a narrower
// type or a guarded claim would stop the run, and a record that's out of range has to be listed.
pub type Numbers = sdh(vc4: Int, k: Int, l: Int, m: Int) | sonet(sts1: Int, group: Int, vt2: Int)

pub data Record { circuit: List<u8>, gateway: List<u8>, numbers: Numbers }

pub type Fault = unknown_network | bad_sdh_fields | bad_sonet_fields | number_too_large
pub type Content = record(Record) | fault(Fault)

// A line that's neither blank nor a comment.
pub data Line { number: Int, text: List<u8>, content: Content } where number >= 1 and text.size > 0

// A comment that has U+2028, U+2029 or a control character other than a tab.
pub data BadComment { line: Int }

// The names that don't begin with a dot, in no set order. They're bytes, as they may not be UTF-8.
pub data Listing { exports: List<List<u8>>, subfolders: List<List<u8>> }

pub port Exports {
  list(folder: grants.Readable) readonly -> Listing fails glue.LibraryError

  Reader.open(folder: grants.Readable, name: [u8]) -> Reader fails glue.LibraryError

  // Returns none at the end of the export, or fails there if it has no bytes, or was written to
  // while it was open.
  Reader.next(edit self) -> Line? fails glue.LibraryError | BadComment
}
