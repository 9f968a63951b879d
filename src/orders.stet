// Reads the orders for new circuits. Their names, numbers and lines follow the exports' rules.
import ./slots { Slot, Vc4 }
import ./syntax {
  blanks, gateway_name_of, is_bad_comment, is_gateway_name, is_name, name_of, spare_name,
}

// A gateway that an ordered circuit crosses, and the VC-4s that it may use there.
pub data Crossing { gateway: Text, first: Vc4, last: Vc4 }

pub spec fn Crossing.allows(self, slot: Slot) -> Bool { @first <= slot.address().vc4 <= @last }

pub data Order { circuit: Text, crossings: List<Crossing> }

pub table Problem  | message: Str {
  bad_fields       | "expected ORDER,circuit and then gateway,first VC-4,last VC-4 for each gateway"
  bad_comment      | syntax.bad_comment_message
  bad_circuit      | "the circuit must have a name in printable UTF-8"
  spare_circuit    | "a circuit can't be called SPARE, which marks an unused slot"
  bad_gateway      | "a gateway must have a name in printable ASCII"
  bad_vc4          | "a VC-4 must be a number from 1 to 256"
  backwards        | "the first VC-4 is above the last"
  repeated_gateway | "a gateway is named twice"
  repeated_circuit | "an earlier order has the same circuit"
}

pub data BadLine { number: Int, problem: Problem }

spec fn is_sound_crossing(crossing: Crossing) -> Bool {
  is_gateway_name(crossing.gateway.bytes) and crossing.first <= crossing.last
}

// An export would take the order's names for a circuit's, and it has one range for each gateway.
spec fn is_sound(order: Order) -> Bool {
  is_name(order.circuit.bytes)
    and order.circuit != "SPARE"
    and (every crossing in order.crossings { is_sound_crossing(crossing) })
    and no_gateway_is_repeated(order.crossings)
}

spec fn no_gateway_is_repeated(crossings: [Crossing]) -> Bool {
  every i, a in crossings {
    every j, b in crossings {
      if a.gateway == b.gateway { i == j }
    }
  }
}

pub spec fn are_sound(orders: [Order]) -> Bool {
  every i, a in orders {
    is_sound(a) and every j, b in orders {
      if a.circuit == b.circuit { i == j }
    }
  }
}

const line_ends = ascii_set("\r\n")

fn vc4_of(field: [u8]) -> Vc4? { Vc4.of(try field.parse_digits(10)) }

fn crossing_of(fields: [[u8]]) -> Crossing {
  claim if succeeds { is_sound_crossing(result) }

  [name, from, to] = fields else fail Problem.bad_fields
  gateway = gateway_name_of(name) else fail Problem.bad_gateway
  first = vc4_of(from) else fail Problem.bad_vc4
  last = vc4_of(to) else fail Problem.bad_vc4
  if first > last { fail Problem.backwards }
  Crossing { gateway, first, last }
}

fn order_of(line: [u8]) -> Order {
  claim if succeeds { is_sound(result) }

  fields = line.split(',').map(field => field.trim_chars(blanks))
  if fields.size < 5 or fields.size % 3 != 2 or fields[0] != "ORDER" { fail Problem.bad_fields }
  circuit = name_of(fields[1]) else fail Problem.bad_circuit

  // Its records would be spare, so saving its plan would neither place it nor reserve its slots.
  if circuit == spare_name { fail Problem.spare_circuit }

  var crossings = List<Crossing>(), gateways = Set<Text>()
  for three in fields[2..].chunks(3) {
    invariant every done in crossings { is_sound_crossing(done) and gateways.has(done.gateway) }

    crossing = crossing_of(three)
    if not gateways.add(crossing.gateway) { fail Problem.repeated_gateway }
    crossings.push(crossing)
  }

  Order { circuit, crossings }
}

// Fails with the first bad line.
pub fn parse(input: [u8]) -> List<Order> {
  claim if succeeds { are_sound(result) }

  text = (input.strip_prefix("\u{feff}") else input).replace("\r\n", "\n")
  var orders = List<Order>(), circuits = Set<Text>()
  for index, untrimmed in text.split_in(line_ends) {
    invariant every done in orders { circuits.has(done.circuit) }

    line = untrimmed.trim_chars(blanks)
    number = index + 1
    if is_bad_comment(line) { fail BadLine { number, problem: :bad_comment } }
    if line.is_empty() or line.starts_with("#") { continue }

    order = order_of(line) catch problem { fail BadLine { number, problem } }
    if not circuits.add(order.circuit) { fail BadLine { number, problem: :repeated_circuit } }
    orders.push(order)
  }

  orders
}
