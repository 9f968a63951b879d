import ./exports { Record }

fn records_of(content: Content) -> Records {
  var records = Records.new()
  records.add("a.csv", Line { number: 7, text: copy "the line".bytes, content })
  records
}

fn record(numbers: Numbers, gateway: [u8] = "GW", circuit: [u8] = "a") -> Content {
  :record(Record { gateway, circuit, numbers })
}

fn is_listed(records: Records, reason: Reason) -> Bool {
  source = Source { file: "a.csv", line: 7 }
  records.rejections == [Rejection { reason, text: "the line", source }]
}

fn is_rejected(content: Content, reason: Reason) -> Bool {
  records = records_of(content)
  is_listed(records, reason) and records.holders.is_empty() and records.spare_gateways.is_empty()
}

fn is_rejected_but_holds_its_slot(circuit: [u8]) -> Bool {
  records = records_of(record(:sdh(1, 1, 1, 1), circuit: circuit))
  position = Position.sdh(Address { vc4: 1, k: 1, l: 1, m: 1 })
  source = Source { file: "a.csv", line: 7 }
  is_listed(records, :bad_name)
    and records.holders == [Holder { gateway: "GW", name: none, position, source }]
}

test "a record in range becomes an end" {
  records = records_of(record(:sdh(256, 3, 7, 3), "ZRH", "Zürich-NYC 1"))
  expect records.rejections.is_empty()
  expect records.holders == [
    Holder {
      gateway: "ZRH",
      name: "Zürich-NYC 1",
      position: :sdh(Address { vc4: 256, k: 3, l: 7, m: 3 }),
      source: Source { file: "a.csv", line: 7 },
    },
  ]

  expect records_of(record(:sonet(768, 7, 3))).holders.map(end => end.position)
    == [Position.sonet(Slot { sts1: 768, group: 7, vt2: 3 })]
}

fn outside(highest: Int) -> Int { each(Int.min_value(), -1, 0, highest + 1, Int.max_value()) }

test "a number out of range is rejected, and its field is named" {
  field = each(Field.all)
  numbers: Numbers = match field {
    :vc4 => :sdh(outside(256), 1, 1, 1)
    :k => :sdh(1, outside(3), 1, 1)
    :l => :sdh(1, 1, outside(7), 1)
    :m => :sdh(1, 1, 1, outside(3))
    :sts1 => :sonet(outside(768), 1, 1)
    :group => :sonet(1, outside(7), 1)
    :vt2 => :sonet(1, 1, outside(3))
  }

  expect is_rejected(record(numbers), :out_of_range(field))
}

test "a record with several faults is rejected once, for the first" {
  expect is_rejected(record(:sdh(1, 1, 8, 4), circuit: ""), :out_of_range(:l))
  expect is_rejected(record(:sonet(0, 0, 0), gateway: ""), :out_of_range(:sts1))
}

test "a name that's empty or unsafe to print is rejected" {
  name = each(concat([""]), concat(["a\x1b[2J"]), concat(["a\0b"]), concat(["caf", [0xe9]]))
  expect is_rejected(record(:sdh(1, 1, 1, 1), gateway: name), :bad_name)
  expect is_rejected_but_holds_its_slot(name)
}

test "a circuit's name may have any character that's printable" {
  name = each("~", "a b", "#1", `"a"`, "\u{a1}", "東京", "القاهرة", "\u{1f4de}")
  records = records_of(record(:sdh(1, 1, 1, 1), circuit: name))
  expect records.holders.filter_map(end => end.circuit()) == [Circuit { gateway: "GW", name }]
}

test "a gateway's name may have any character from space to ~" {
  gateway = "a{Char(u8(each(0x20..0x7f)))}b"
  records = records_of(record(:sdh(1, 1, 1, 1), gateway))
  expect records.holders.filter_map(end => end.circuit()) == [Circuit { gateway, name: "a" }]
}

test "a gateway's name that isn't ASCII is rejected, and that's checked last" {
  gateway = each("GW\u{a0}", "G\u{200b}W", "\u{a1}", "Zürich", "東京", "القاهرة", "\u{1f4de}")
  expect is_rejected(record(:sdh(1, 1, 1, 1), gateway), :gateway_not_ascii)
  expect is_rejected(record(:sdh(1, 1, 1, 1), gateway, circuit: ""), :bad_name)
  expect is_rejected(record(:sdh(1, 1, 8, 1), gateway), :out_of_range(:l))
}

test "a name that could break a row or turn it around is rejected" {
  name = each("a\tb", "a\x7f", "a\u{85}b", "a\u{9b}2J", "a\u{2028}b", "a\u{202e}b", "\u{2067}a")
  expect is_rejected(record(:sdh(1, 1, 1, 1), gateway: name), :bad_name)
  expect is_rejected_but_holds_its_slot(name)
}

test "a line that the C module couldn't parse is rejected" {
  fault = each(Fault.all)
  expect is_rejected(:fault(fault), :unreadable(fault))
}

test "a spare record holds no slot and isn't listed, but its gateway is kept" {
  numbers = each(Numbers.sdh(256, 3, 7, 3), Numbers.sonet(1, 1, 1))
  records = records_of(record(numbers, circuit: "SPARE"))
  expect records.holders.is_empty() and records.rejections.is_empty()
  expect records.spare_gateways.keys() == ["GW"]
}

test "a gateway is known from an accepted record, spare or not, and from no other" {
  numbers = Numbers.sdh(1, 1, 1, 1)
  expect records_of(record(numbers, circuit: each("a", "SPARE"))).known_gateways().keys() == ["GW"]
  expect records_of(record(numbers, circuit: "")).known_gateways().is_empty()
}

test "a name that's only like SPARE is a circuit's" {
  name = each("Spare", "spare", "SPARE 1", "SPAR", `"SPARE"`, "SPARE\u{a0}")
  records = records_of(record(:sdh(1, 1, 1, 1), "SPARE", name))
  expect records.holders.filter_map(end => end.circuit()) == [Circuit { gateway: "SPARE", name }]
}

test "a faulty record is rejected even if it says SPARE" {
  expect is_rejected(record(:sdh(1, 1, 8, 1), "GW", "SPARE"), :out_of_range(:l))
  expect is_rejected(record(:sonet(769, 1, 1), "GW", "SPARE"), :out_of_range(:sts1))
  expect is_rejected(record(:sdh(1, 1, 1, 1), "", "SPARE"), :bad_name)
  expect is_rejected(record(:sdh(1, 1, 1, 1), "Zürich", "SPARE"), :gateway_not_ascii)
}

test "the second field runs from the first comma to the next, or to the line's end" {
  line = each("SDH,GW 1,a,1,1-1-1", ",GW 1,", "sdh, \tGW 1\t ,a", "SONET,GW 1")
  expect second_field(line) == "GW 1".bytes
}

expect second_field("GW") is none
expect second_field("SDH,,GW") == "".bytes
expect second_field("SDH,\x0cGW,a") == "\x0cGW".bytes
