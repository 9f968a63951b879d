// Answers the port in exports.stet by calling the C module in legacy/.
// files: legacy
// cc: -Ilegacy legacy/slot_export.c
#include <stdlib.h>
#include <string.h>
#include "slot_export.h"
#include "stet.h"

// This makes a copy, since the reader reuses its buffer.
static Bytes bytes_of(struct sx_span span) { return stet_bytes(span.data, span.size); }

static Content record_of(const struct sx_line *line, Numbers numbers) {
  Record record = {.circuit = bytes_of(line->circuit), .gateway = bytes_of(line->gateway), .numbers = numbers};
  return (Content){.kind = Content_record, .record = record};
}

static Content fault_of(Fault fault) { return (Content){.kind = Content_fault, .fault = fault}; }

static Content content_of(const struct sx_line *line) {
  const int64_t *n = line->numbers;
  switch (line->kind) {
    case SX_SDH:
      return record_of(line, (Numbers){.kind = Numbers_sdh, .sdh = {.vc4 = n[0], .k = n[1], .l = n[2], .m = n[3]}});
    case SX_SONET:
      return record_of(line, (Numbers){.kind = Numbers_sonet, .sonet = {.sts1 = n[0], .group = n[1], .vt2 = n[2]}});
    case SX_UNKNOWN_NETWORK: return fault_of(Fault_unknown_network);
    case SX_BAD_SDH_FIELDS: return fault_of(Fault_bad_sdh_fields);
    case SX_BAD_SONET_FIELDS: return fault_of(Fault_bad_sonet_fields);
    case SX_NUMBER_TOO_LARGE: return fault_of(Fault_number_too_large);
  }
  abort();
}

// A granted path arrives as text, in which U+10FE00 + b stands for a byte b that isn't UTF-8, as in
// system.decode_file_name. This returns the bytes that the file system knows it by.
static const char *path_of(Text folder) {
  const unsigned char *from = (const unsigned char *)folder.data;
  char *path = stet_allocate(folder.size + 1), *to = path;
  while (*from != 0) {
    bool is_stand_in = from[0] == 0xf4 && from[1] == 0x8f && (from[2] == 0xba || from[2] == 0xbb);
    *to++ = (char)(is_stand_in ? (from[2] & 0x03) << 6 | (from[3] & 0x3f) : from[0]);
    from += is_stand_in ? 4 : 1;
  }
  *to = 0;
  return path;
}

static void add_name(const char *name, int is_subfolder, void *context) {
  Listing *listing = context;
  BytesList *names = is_subfolder ? &listing->subfolders : &listing->exports;
  stet_push(names, stet_bytes(name, strlen(name)));
}

static StetOutcome exports_list(Text folder, StetOutcome ok(Listing result)) {
  Listing listing = {0};
  int error = sx_list(path_of(folder), add_name, &listing);
  return error != 0 ? stet_fail("%s", sx_strerror(error)) : ok(listing);
}

static StetOutcome exports_Reader_open(Text folder, Bytes name, StetOutcome ok(Reader *result)) {
  char *terminated = stet_allocate(name.size + 1);
  if (name.size > 0) memcpy(terminated, name.data, name.size);
  if (strlen(terminated) != name.size) return stet_fail("a file's name can't have a zero byte");

  struct sx_reader *reader;
  int error = sx_open(path_of(folder), terminated, &reader);
  return error != 0 ? stet_fail("%s", sx_strerror(error)) : ok((Reader *)reader);
}

static StetOutcome exports_Reader_next(Reader *self, StetOutcome ok(LineOrNone result)) {
  struct sx_line line;
  int error = sx_next((struct sx_reader *)self, &line);
  if (error == SX_END) return ok((LineOrNone){.is_some = false});
  if (error == SX_BAD_COMMENT) return fail_with_BadComment((BadComment){.line = line.number});
  if (error != 0) return stet_fail("%s", sx_strerror(error));

  Line value = {.number = line.number, .text = bytes_of(line.text), .content = content_of(&line)};
  return ok((LineOrNone){.is_some = true, .value = value});
}

static void exports_free_Reader(Reader *self) { sx_close((struct sx_reader *)self); }
