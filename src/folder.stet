// Reads every export in the folder through the C module, and gathers their records.
import glue
import grants
import system
import ./exports { BadComment, Exports, Reader }
import ./records {
  Holder, Records, Rejection, casts_doubt_on, is_holder_of, is_rejection_of, is_spare_at,
}
import ./syntax

pub data Unreadable { message: Text }

// What was read from the folder, and the names of the subfolders that weren't.
pub data Contents { records: Records, subfolders: List<Text> }

// Some line that the C module has returned has this holder's names and numbers.
spec fn was_read(holder: Holder) -> Bool {
  any Exports.next(_) returned answer {
    answer is some(line) and is_holder_of(holder, holder.source.file, line)
  }
}

// Some line that the C module has returned is the one that this rejection quotes.
spec fn was_refused(rejection: Rejection) -> Bool {
  any Exports.next(_) returned answer {
    answer is some(line) and is_rejection_of(rejection, rejection.source.file, line)
  }
}

// Some line that the C module has returned is a spare record of this gateway.
spec fn has_spare_record(gateway: Str) -> Bool {
  any Exports.next(_) returned answer { answer is some(line) and is_spare_at(gateway, line) }
}

// Some line that the C module has returned may hold any of this gateway's slots.
pub spec fn is_in_doubt(gateway: Str) -> Bool {
  any Exports.next(_) returned answer { answer is some(line) and casts_doubt_on(gateway, line) }
}

fn read_export(folder: grants.Readable, name: [u8], edit records: Records) {
  claim before Exports.open(_, opened) { opened == name }
  claim before Records.add(_, file, _) { file == system.decode_file_name(name) }
  claim if succeeds { last Exports.next returned none }

  // It accounts for this export's lines, and keeps what came from the earlier ones.
  claim if succeeds {
    every Exports.next(_) returned answer {
      if answer is some(line) { records.accounts_for(system.decode_file_name(name), line) }
    }
  }

  claim every holder in old records.holders { records.holders.has(holder) }
  claim every rejection in old records.rejections { records.rejections.has(rejection) }
  claim if succeeds {
    every gateway: Text {
      records.spare_gateways.has(gateway)
        == ((old records.spare_gateways).has(gateway) or has_spare_record(gateway))
    }
  }

  claim if succeeds {
    every gateway: Text {
      records.doubtful_gateways.has(gateway)
        == ((old records.doubtful_gateways).has(gateway) or is_in_doubt(gateway))
    }
  }

  file = system.decode_file_name(name)
  {
    var reader = Reader.open(folder, name)
    while reader.next() is some(line) { records.add(file, line) }
  } catch e {
    message = match e {
      glue.LibraryError(error) => "{file}: {error.message}"
      BadComment(comment) => "{file}:{comment.line}: {syntax.bad_comment_message}"
    }

    fail Unreadable { message }
  }
}

// Fails unless every export is read to its end, since a missed record could hide a clash.
pub fn read_exports(folder: grants.Readable) -> Contents {
  claim if succeeds { Exports.open never failed and Exports.next never failed }
  claim if succeeds {
    any Exports.list(_) returned listing {
      listing.exports.size > 0
        and every listed in listing.exports { read_export(name: listed) returned _ }
    }
  }

  // No line is left off the holders or the rejections if it belongs there, and none is made up.
  claim if succeeds {
    every Exports.next(_) returned answer {
      if answer is some(line) {
        any file: Text { result.records.accounts_for(file, line) }
      }
    }
  }

  claim if succeeds {
    every holder in result.records.holders { was_read(holder) }
  }

  claim if succeeds {
    every rejection in result.records.rejections { was_refused(rejection) }
  }

  claim if succeeds {
    every gateway: Text {
      result.records.spare_gateways.has(gateway) == has_spare_record(gateway)
        and result.records.doubtful_gateways.has(gateway) == is_in_doubt(gateway)
    }
  }

  // It gives up only for an error from the C module, or a folder with no exports.
  claim if fails {
    Exports.list failed _
      or Exports.open failed _
      or Exports.next failed _
      or any Exports.list(_) returned listing { listing.exports.is_empty() }
  }

  found = Exports.list(folder) catch e { fail Unreadable { message: e.message } }
  if found.exports.is_empty() { fail Unreadable { message: "There are no exports here" } }

  var records = Records.new()
  in_order = found.exports.sorted()
  for at, name in in_order {
    invariant every done in in_order[..at] { read_export(name: done) returned _ }
    invariant every gateway: Text {
      records.spare_gateways.has(gateway) == has_spare_record(gateway)
        and records.doubtful_gateways.has(gateway) == is_in_doubt(gateway)
    }

    read_export(folder, name, edit records)
  }

  subfolders = found.subfolders.sorted().map(name => system.decode_file_name(name))
  Contents { records, subfolders }
}
