test "slots are found by VC-4, then K, L and M, until the range is full" {
  var gateway = Gateway.new()
  for vc4 in 255..=256 {
    for k in 1..=3 {
      for l in 1..=7 {
        for m in 1..=3 {
          address = Address { vc4, k, l, m }
          expect gateway.first_free(255, 256) == address
          gateway.occupy(address)
        }
      }
    }
  }

  expect gateway.first_free(255, 256) is none
  expect gateway.first_free(254, 256) == Address { vc4: 254, k: 1, l: 1, m: 1 }
}

test "the one gap in a VC-4 is found, however often the other slots are named" (gap: Address) {
  var gateway = Gateway.new()
  for n in 0..2 * 63 {
    address = Address { vc4: gap.vc4, k: n % 3 + 1, l: n / 3 % 7 + 1, m: n / 21 % 3 + 1 }
    if address != gap { gateway.occupy(address) }
  }

  expect gateway.first_free(gap.vc4, 256) == gap
  gateway.occupy(gap)
  expect gateway.first_free(gap.vc4, gap.vc4) is none
}
