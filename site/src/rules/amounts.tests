const asked = Amounts { first: 300, claimable: 200, recoverable: 100 }

test "a limit cuts the last stage first" {
  expect asked.limited_to(none) == asked
  expect asked.limited_to(600) == asked
  expect asked.limited_to(450) == Amounts { first: 300, claimable: 150 }
  expect asked.limited_to(0) == Amounts {}
}

test "a deductible that the first payment can't meet is finished off later, and not taken again" {
  expect asked.less(100) == Amounts { first: 200, claimable: 200, recoverable: 100 }
  expect asked.less(350) == Amounts { claimable: 150, recoverable: 100 }
  expect asked.less(601) == Amounts {}
}

expect share_cents(100, [100, 100, 100]) == [33, 33, 34]
expect share_cents(0, [0, 0]) == [0, 0]
expect share_out(Amounts {}, []) == []

test "a share is within a cent of its exact proportion" (sizes: List<u16>, percent: u8) {
  asks: List<Cents> = sizes.map(size => Cents(size))
  whole = asks.sum()
  paid = whole * min(Int(percent), 100) / 100
  for i, share in share_cents(paid, asks) {
    expect (share * whole - paid * asks[i]).abs() < max(whole, 1)
  }
}
