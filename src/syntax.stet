// The rules for names, blanks and comments that exports and orders share. An order's names end up
// in a plan, which is read as an export, so the two have to agree.

// An element manager gives this as the circuit of a slot that's unused.
pub const spare_name = "SPARE"

// These are ignored around a field. The C module has them too, in `is_blank`.
pub const blanks = ascii_set(" \t")

// Lists the characters itself, so that it shares no test with `name_of`.
spec fn is_printable(char: Char) -> Bool {
  match Int(char) {
    0..=0x1f | 0x7f..=0x9f => false  // control characters
    0x2028 | 0x2029 => false  // line and paragraph separators
    0x61c | 0x200e | 0x200f | 0x202a..=0x202e | 0x2066..=0x2069 => false  // direction marks
    0x10fe80..=0x10feff => false  // Stet's stand-ins for bytes that aren't UTF-8
    else => true
  }
}

pub spec fn is_name(bytes: [u8]) -> Bool {
  bytes.size > 0
    and bytes.utf8() is some(text)
    and every char in text.chars.remaining() { is_printable(char) }
}

pub spec fn is_gateway_name(bytes: [u8]) -> Bool {
  is_name(bytes) and every byte in bytes { 0x20 <= byte <= 0x7e }
}

// Names go on the sheet as they are, so they have to be safe to print.
pub fn name_of(bytes: [u8]) -> Text? {
  claim (result is not none) == is_name(bytes)
  claim if result is some(name) { name.bytes == bytes }

  name = try bytes.utf8()
  if name.is_empty() or name.chars.any(char => char.is_unsafe_to_print()) { return none }
  name
}

// Outside ASCII, two names can look the same, and one gateway would pass for two.
pub fn gateway_name_of(bytes: [u8]) -> Text? {
  claim (result is not none) == is_gateway_name(bytes)
  claim if result is some(name) { name.bytes == bytes }

  if bytes.is_ascii() { name_of(bytes) } else { none }
}

pub const bad_comment_message =
  "a comment can't have U+2028, U+2029 or a control character other than a tab"

// Whatever wrote such a character may have meant it to end the line. This sees only the orders'
// comments, since the C module skips the exports'. So it has to agree with `is_bad_comment` in
// legacy/slot_export.c, and test/comments.py tries every character on both.
pub fn is_bad_comment(line: [u8]) -> Bool {
  line.starts_with("#") and line.utf8_lossy().chars.any(char => match Int(char) {
    0..=0x08 | 0x0a..=0x1f | 0x7f..=0x9f | 0x2028 | 0x2029 => true
    else => false
  })
}
