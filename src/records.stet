// Checks each record that comes from the C module, and keeps it as a slot's holder, as a
// rejection, or as both if all that's wrong is its circuit's name. A spare record is neither.
import ./exports { Content, Fault, Line, Numbers }
import ./slots { Address, K, L, M, Slot, Sts1, Vc4, Vt2, VtGroup }
import ./syntax { blanks, gateway_name_of, is_gateway_name, is_name, name_of, spare_name }

// A circuit is matched by name at each gateway that it crosses.
pub data Circuit { gateway: Text, name: Text }

// Where one network says that a circuit is, in that network's terms.
pub type Position = sdh(Address) | sonet(Slot)

pub data Source { file: Text, line: Int }

// A record that names a slot at a gateway, which no other circuit may then be placed in. It's
// one of a circuit's ends, unless it was rejected for its circuit's name, and then it has no name.
pub data Holder { gateway: Text, name: Text?, position: Position, source: Source }

pub fn Holder.circuit(self) -> Circuit? { Circuit { gateway: @gateway, name: try @name } }

pub type Reason = out_of_range(Field) | bad_name | gateway_not_ascii | unreadable(Fault)
pub type Field = vc4 | k | l | m | sts1 | group | vt2
pub data Rejection { reason: Reason, text: Text, source: Source }

pub type Records {
  pub readonly holders: List<Holder>,
  pub readonly rejections: List<Rejection>,
  pub readonly spare_gateways: Set<Text>,     // The gateways are all that's kept of spare records.
  pub readonly doubtful_gateways: Set<Text>,  // A rejected line may hold any of their slots.
}
  // Every row, disagreement and shared slot is made of holders, so none of them shows a spare.
  claim every holder in @holders { holder.name != "SPARE" }

// Restates the ranges without using the types that enforce them.
spec fn is_in_range(numbers: Numbers) -> Bool {
  match numbers {
    :sdh(vc4, k, l, m) => 1 <= vc4 <= 256 and 1 <= k <= 3 and 1 <= l <= 7 and 1 <= m <= 3
    :sonet(sts1, group, vt2) => 1 <= sts1 <= 768 and 1 <= group <= 7 and 1 <= vt2 <= 3
  }
}

spec fn numbers_of(position: Position) -> Numbers {
  match position {
    :sdh(address) => :sdh(address.vc4, address.k, address.l, address.m)
    :sonet(slot) => :sonet(slot.sts1, slot.group, slot.vt2)
  }
}

// Nothing is wrong with the line, except perhaps its circuit's name.
spec fn names_a_slot(content: Content) -> Bool {
  content is :record(record) and is_in_range(record.numbers) and is_gateway_name(record.gateway)
}

spec fn is_spare(content: Content) -> Bool {
  names_a_slot(content) and content is :record(record) and record.circuit == "SPARE"
}

spec fn holds_a_slot(content: Content) -> Bool { names_a_slot(content) and not is_spare(content) }

spec fn is_acceptable(content: Content) -> Bool {
  names_a_slot(content) and content is :record(record) and is_name(record.circuit)
}

// The record has this field, and its number is outside that field's range.
spec fn is_outside(numbers: Numbers, field: Field) -> Bool {
  match field {
    :vc4 => numbers is :sdh(vc4, _, _, _) and not (1 <= vc4 <= 256)
    :k => numbers is :sdh(_, k, _, _) and not (1 <= k <= 3)
    :l => numbers is :sdh(_, _, l, _) and not (1 <= l <= 7)
    :m => numbers is :sdh(_, _, _, m) and not (1 <= m <= 3)
    :sts1 => numbers is :sonet(sts1, _, _) and not (1 <= sts1 <= 768)
    :group => numbers is :sonet(_, group, _) and not (1 <= group <= 7)
    :vt2 => numbers is :sonet(_, _, vt2) and not (1 <= vt2 <= 3)
  }
}

// The reason is true of the line, and is the first that is: numbers from the left, then names, and
// last the gateway's characters.
spec fn is_reason_for(reason: Reason, content: Content) -> Bool {
  match reason {
    :unreadable(fault) => content == :fault(fault)
    :out_of_range(field) => content is :record(record)
      and is_outside(record.numbers, field)
      and every other: Field {
        if is_outside(record.numbers, other) { Int(field) <= Int(other) }
      }
    :bad_name => content is :record(record)
      and is_in_range(record.numbers)
      and not (is_name(record.gateway) and is_name(record.circuit))
    :gateway_not_ascii => content is :record(record)
      and is_in_range(record.numbers)
      and is_name(record.gateway)
      and is_name(record.circuit)
      and not is_gateway_name(record.gateway)
  }
}

// The holder has the line's names and numbers, and says where it came from.
pub spec fn is_holder_of(holder: Holder, file: Str, line: Line) -> Bool {
  holds_a_slot(line.content)
    and line.content is :record(record)
    and numbers_of(holder.position) == record.numbers
    and holder.gateway.bytes == record.gateway
    and (holder.name is not none) == is_name(record.circuit)
    and (if holder.name is some(name) { name.bytes == record.circuit })
    and holder.source.file == file
    and holder.source.line == line.number
}

// The rejection quotes the line, and says where it came from and what's wrong with it.
pub spec fn is_rejection_of(rejection: Rejection, file: Str, line: Line) -> Bool {
  is_reason_for(rejection.reason, line.content)
    and rejection.text == line.text.utf8_lossy()
    and rejection.source.file == file
    and rejection.source.line == line.number
}

pub spec fn is_spare_at(gateway: Str, line: Line) -> Bool {
  is_spare(line.content) and line.content is :record(record) and record.gateway == gateway.bytes
}

// The line is about this gateway, but its slot would be a guess.
pub spec fn casts_doubt_on(gateway: Str, line: Line) -> Bool {
  not names_a_slot(line.content) and second_field(line.text) == gateway.bytes
}

pub spec fn Records.accounts_for(self, file: Str, line: Line) -> Bool {
  is_held = any holder in @holders { is_holder_of(holder, file, line) }
  is_listed = any rejection in @rejections { is_rejection_of(rejection, file, line) }
  (is_held or not holds_a_slot(line.content)) and (is_listed or is_acceptable(line.content))
}

fn position_of(numbers: Numbers) -> Position {
  claim succeeds == is_in_range(numbers)
  claim if succeeds { numbers_of(result) == numbers }

  match numbers {
    :sdh(vc4, k, l, m) => :sdh(Address {
      vc4: Vc4.of(vc4) else fail Reason.out_of_range(:vc4),
      k: K.of(k) else fail Reason.out_of_range(:k),
      l: L.of(l) else fail Reason.out_of_range(:l),
      m: M.of(m) else fail Reason.out_of_range(:m),
    })
    :sonet(sts1, group, vt2) => :sonet(Slot {
      sts1: Sts1.of(sts1) else fail Reason.out_of_range(:sts1),
      group: VtGroup.of(group) else fail Reason.out_of_range(:group),
      vt2: Vt2.of(vt2) else fail Reason.out_of_range(:vt2),
    })
  }
}

// Returns what stands where a record has its gateway, whatever else is wrong with the line. It has
// to split the text again, since the C module gives no fields for a line that it couldn't parse.
fn second_field(text: [u8]) -> [u8]? {
  (field, _) = (try text.cut(',').1).cut(',')
  field.trim_chars(blanks)
}

fn holder_of(content: Content, source: Source) -> Holder {
  match content {
    :fault(fault) => fail Reason.unreadable(fault)
    :record(record) => {
      position = position_of(record.numbers)
      name = name_of(record.circuit)
      gateway = gateway_name_of(record.gateway) else {
        are_printable = name is not none and name_of(record.gateway) is not none
        fail if are_printable { Reason.gateway_not_ascii } else { Reason.bad_name }
      }

      Holder { gateway, name, position, source }
    }
  }
}

pub fn Records.new() -> Records {
  Records { holders: [], rejections: [], spare_gateways: Set(), doubtful_gateways: Set() }
}

fn Records.reject(edit self, reason: Reason, line: Line, source: Source) {
  @rejections.push(Rejection { reason, text: line.text.utf8_lossy(), source })
}

pub fn Records.add(edit self, file: Str, line: Line) {
  // A record whose slot is certain holds it unless it's spare, and no other line holds anything.
  claim if holds_a_slot(line.content) {
    @holders.last() is some(holder)
      and @holders == old @holders + [holder]
      and is_holder_of(holder, file, line)
  } else {
    @holders == old @holders
  }

  // Every line but a good record is listed, with the right reason.
  claim if is_acceptable(line.content) {
    @rejections == old @rejections
  } else {
    @rejections.last() is some(rejection)
      and @rejections == old @rejections + [rejection]
      and is_rejection_of(rejection, file, line)
  }

  claim every gateway: Text {
    @spare_gateways.has(gateway)
      == ((old @spare_gateways).has(gateway) or is_spare_at(gateway, line))
  }

  claim every gateway: Text {
    @doubtful_gateways.has(gateway)
      == ((old @doubtful_gateways).has(gateway) or casts_doubt_on(gateway, line))
  }

  // Whatever else is in it, a record that says SPARE neither takes a slot nor frees one.
  claim if line.content is :record(record) and record.circuit == "SPARE" {
    @holders == old @holders
  }

  source = Source { file, line: line.number }
  holder = holder_of(line.content, source) catch reason {
    @reject(reason, line, source)
    if second_field(line.text)?.utf8() is some(gateway) { @doubtful_gateways.add(gateway) }
    return
  }

  // This comes after the checks, since a faulty line is listed even if it says SPARE.
  if holder.name == spare_name {
    @spare_gateways.add(holder.gateway)
    return
  }

  if holder.name is none { @reject(:bad_name, line, source) }
  @holders.push(holder)
}

// An accepted record names the gateway, if only a spare one.
pub spec fn Records.knows(self, gateway: Text) -> Bool {
  @spare_gateways.has(gateway)
    or any holder in @holders { holder.gateway == gateway and holder.name is not none }
}

// `add` doesn't keep this set, since that would slow the sheet, which has no use for it.
pub fn Records.known_gateways(self) -> Set<Text> {
  claim every gateway: Text { result.has(gateway) == @knows(gateway) }

  var known = @spare_gateways
  for holder in @holders {
    if holder.name is not none { known.add(holder.gateway) }
  }

  known
}
