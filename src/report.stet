// Writes the cross-connect sheet with the lists of what was left off it, and the plan for orders.
import printf
import ./exports { Fault }
import ./plan { Answer, Assignment, Refusal }
import ./records { Field, Holder, Reason, Rejection, Source }
import ./sheet { Clash, CrossConnect, Difference, Disagreement, Place, Sheet }
import ./slots { Address, Slot, Vc4 }

table describe_difference(difference: Difference) -> Str {
  :no_sdh_end      => "it has no SDH end"
  :no_sonet_end    => "it has no SONET end"
  :different_slots => "its ends are in different slots"
}

table describe_range(field: Field) -> Str {
  :vc4   => "the VC-4 must be from 1 to 256"
  :k     => "K must be from 1 to 3"
  :l     => "L must be from 1 to 7"
  :m     => "M must be from 1 to 3"
  :sts1  => "the STS-1 must be from 1 to 768"
  :group => "the VT group must be from 1 to 7"
  :vt2   => "the VT2 must be from 1 to 3"
}

table describe_fault(fault: Fault) -> Str {
  :unknown_network  => "a record must begin with SDH or SONET"
  :bad_sdh_fields   => "expected SDH,gateway,circuit,VC-4,K-L-M"
  :bad_sonet_fields => "expected SONET,gateway,circuit,STS-1,VT group,VT2"
  :number_too_large => "a number is far too large"
}

fn describe_reason(reason: Reason) -> Str {
  match reason {
    :out_of_range(field) => describe_range(field)
    :bad_name => "the gateway and the circuit must each have a name in printable UTF-8"
    :gateway_not_ascii => "a gateway's name must be in ASCII"
    :unreadable(fault) => describe_fault(fault)
  }
}

fn describe_source(source: Source) -> Text {
  "{printf.replace_control_chars(source.file)}:{source.line}"
}

fn describe_rejection(rejection: Rejection) -> Text {
  "{describe_source(rejection.source)}: {describe_reason(rejection.reason)}"
}

fn klm(address: Address) -> Text { "{address.k}-{address.l}-{address.m}" }

fn describe_address(address: Address) -> Text { "VC-4 {address.vc4} TU-12 {klm(address)}" }

fn describe_slot(slot: Slot) -> Text {
  sts3c = slots.sts3c_of(slot.address().vc4)
  "STS-3c {sts3c} STS-1 {slot.sts1} VT group {slot.group} VT2 {slot.vt2}"
}

// Gives the holder's slot as its own network has it, and then as the other would.
fn describe_holder(holder: Holder) -> Text {
  position = match holder.position {
    :sdh(address) => "SDH has {describe_address(address)} = {describe_slot(address.slot())}"
    :sonet(slot) => "SONET has {describe_slot(slot)} = {describe_address(slot.address())}"
  }

  "{position} ({describe_source(holder.source)})"
}

fn slot_order(slot: Slot) -> (Int, Int, Int) { (slot.sts1, slot.group, slot.vt2) }

fn vc4_heading(gateway: Str, vc4: Vc4) -> Text {
  sts3c = slots.sts3c_of(vc4)
  (first, last) = slots.span_of(sts3c)
  "\n{gateway}: VC-4 {vc4} = STS-3c {sts3c} (STS-1 {first} to {last})\n"
    + "  K-L-M  STS-1  VT group  VT2  Circuit\n"
}

fn column(number: Int, width: Size) -> Text { "{number}".pad_start(width) }

fn add_cross_connects(edit out: Text, rows: [CrossConnect]) {
  out.add("Cross-connects: {rows.size}\n")
  sorted = rows.sorted_by(row => (row.circuit.gateway[..], slot_order(row.slot)))
  for in_vc4 in sorted.chunks_by(row => (row.circuit.gateway[..], row.slot.address().vc4)) {
    out.add(vc4_heading(in_vc4[0].circuit.gateway, in_vc4[0].slot.address().vc4))
    for row in in_vc4 {
      slot = row.slot
      columns = "{column(slot.sts1, 5)}  {column(slot.group, 8)}  {column(slot.vt2, 3)}"
      out.add("  {klm(slot.address())}  {columns}  {row.circuit.name}\n")
    }
  }
}

fn add_disagreements(edit out: Text, entries: [Disagreement]) {
  out.add("\nCircuits whose ends disagree: {entries.size}\n")
  for entry in entries.sorted_by(each => (each.circuit.gateway[..], each.circuit.name[..])) {
    circuit = entry.circuit
    out.add("\n{circuit.gateway}: {circuit.name}: {describe_difference(entry.difference)}\n")
    for end in entry.ends { out.add("  {describe_holder(end)}\n") }
  }
}

fn add_clashes(edit out: Text, clashes: [Clash]) {
  out.add("\nSlots named by more than one circuit: {clashes.size}\n")
  for clash in clashes.sorted_by(each => (each.place.gateway[..], slot_order(each.place.slot))) {
    out.add("\n{clash.place.gateway}: {describe_slot(clash.place.slot)}\n")
    for holder in clash.holders {
      name = holder.name else "(unnamed, rejected)"
      out.add("  {name}: {describe_holder(holder)}\n")
    }
  }
}

fn add_rejections(edit out: Text, rejections: [Rejection]) {
  out.add("\nRejected records: {rejections.size}\n")
  for rejection in rejections {
    out.add("\n{describe_rejection(rejection)}\n")
    out.add("  {printf.replace_control_chars(rejection.text)}\n")
  }
}

pub fn text_of(sheet: Sheet, rejections: [Rejection]) -> Text {
  var out = ""
  add_cross_connects(edit out, sheet.cross_connects)
  add_disagreements(edit out, sheet.disagreements)
  add_clashes(edit out, sheet.clashes)
  add_rejections(edit out, rejections)
  out
}

table describe_refusal(refusal: Refusal) -> Str {
  :unknown_gateway => "unknown gateway"
  :in_doubt        => "a rejected record may hold any slot"
  :different_slots => "its ends are in different slots"
  :shared_slot     => "its slot is shared"
  :outside_range   => "its slot is outside those VC-4s"
  :no_free_slot    => "no free slot"
}

fn add_record(edit out: Text, record: Str, already_in: Source?) {
  if already_in is some(source) { out.add("# already in {describe_source(source)}\n") }
  out.add("{record}\n")
}

// Records that the exports have are repeated, since this plan may replace the one that has them.
fn add_records(edit out: Text, circuit: Str, assignment: Assignment) {
  Place { gateway, slot } = assignment.place
  address = slot.address()
  sdh = "SDH,{gateway},{circuit},{address.vc4},{klm(address)}"
  sonet = "SONET,{gateway},{circuit},{slot.sts1},{slot.group},{slot.vt2}"
  add_record(edit out, sdh, assignment.sdh_source)
  add_record(edit out, sonet, assignment.sonet_source)
}

// A plan is itself an export, so every line that isn't a record has to be a comment.
pub fn plan_of(answers: [Answer], rejections: [Rejection]) -> Text {
  var out = ""
  for answer in answers {
    match answer.verdict {
      :filled(assignments) => {
        out.add("# {answer.circuit}: filled\n")
        for assignment in assignments { add_records(edit out, answer.circuit, assignment) }
      }
      :refused(gateway, refusal) => {
        out.add("# {answer.circuit}: refused at {gateway}: {describe_refusal(refusal)}\n")
      }
    }
  }

  out.add("# Rejected records: {rejections.size}\n")
  for rejection in rejections { out.add("# {describe_rejection(rejection)}\n") }
  out
}
