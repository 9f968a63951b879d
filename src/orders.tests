fn order(circuit: Str, crossings: [(Str, Vc4, Vc4)]) -> Order {
  Order {
    circuit,
    crossings: crossings.map(((gateway, first, last)) => Crossing { gateway, first, last }),
  }
}

// Returns what's wrong with a line that follows a good one.
fn problem_of(line: [u8]) -> Problem? {
  _ = parse(concat(["ORDER,earlier,GW,1,1\n", line])) catch e {
    expect e.number == 2
    return e.problem
  }

  none
}

test "orders and their gateways stay as they were written" {
  expect parse("ORDER,b,NYC-1,1,256,BOS 1,7,7\nORDER,a,NYC-1,256,256\n")
    == [order("b", [("NYC-1", 1, 256), ("BOS 1", 7, 7)]), order("a", [("NYC-1", 256, 256)])]
}

test "there may be no orders" {
  expect parse(each("", "\u{feff}", "\n", " \t\r\n # ORDER,a,GW,1,1")).is_empty()
}

test "blanks around a field and leading zeros are ignored" {
  expect parse("\u{feff} ORDER , #Zürich 1 ,\tGW\t, 001 , {"0".repeat(30)}2 ")
    == [order("#Zürich 1", [("GW", 1, 2)])]
}

test "every line is counted, however it ends" {
  end = each("\n", "\r\n", "\r")
  expect parse("# a{end}{end}ORDER,a,GW,1,1{end}x{end}y") fails BadLine { number: 4, .. }
  expect parse("\r\r\n\n\rx") fails BadLine { number: 5, .. }
}

test "a comment needn't be UTF-8" { expect problem_of(concat(["# caf", [0xe9]])) is none }

test "a comment can't have a character that may have been meant to end it" {
  char = each("\0", "\x0b", "\x0c", "\x7f", "\u{85}", "\u{2028}", "\u{2029}")
  expect problem_of(concat([" # caf", [0xe9], char, "ORDER,a,GW,1,1"])) == :bad_comment
  expect problem_of(concat(["#\t\u{a0}\u{2026}\u{202e}", [0x85]])) is none
}

test "a line with the wrong fields is bad" {
  line = each("ORDER", "ORDER,a", "ORDER,a,GW,1", "ORDER,a,GW,1,1,", "ORDER,a,GW,1,1,far,1")
  expect problem_of(line) == :bad_fields
}

test "a line that doesn't begin with ORDER is bad" {
  expect problem_of("{each("", "order", "SDH", "\u{feff}ORDER")},a,GW,1,1") == :bad_fields
}

test "a name that's empty or unsafe to print is bad" {
  name = each(concat([" "]), concat(["a\tb"]), concat(["a\x0c"]), concat(["caf", [0xe9]]))
  expect problem_of(concat(["ORDER,", name, ",GW,1,1"])) == :bad_circuit
  expect problem_of(concat(["ORDER,a,GW,1,1,", name, ",1,1"])) == :bad_gateway
}

expect problem_of("ORDER,a,Zürich,1,1") == :bad_gateway

test "a circuit can't be called SPARE, though a gateway can" {
  expect problem_of("ORDER,{each("SPARE", " SPARE\t")},GW,1,1") == :spare_circuit
  expect problem_of("ORDER,{each("Spare", "SPARE 1", "SPAR")},SPARE,1,1") is none
}

test "a VC-4 is digits alone, from 1 to 256" {
  number = each("", "0", "257", "+1", "-1", "1.0", "1 0", "0x1", "\u{663}", "18446744073709551617")
  expect problem_of("ORDER,a,GW,{number},256") == :bad_vc4
  expect problem_of("ORDER,a,GW,1,{number}") == :bad_vc4
}

expect problem_of("ORDER,a,GW,2,1") == :backwards

test "a name can't be repeated, though one in another case is a different name" {
  expect problem_of("ORDER,a,GW,1,1,far,1,1, GW ,2,2") == :repeated_gateway
  expect problem_of("ORDER, earlier ,far,2,2") == :repeated_circuit
  expect problem_of("ORDER,Earlier,GW,1,1,gw,1,1") is none
}
