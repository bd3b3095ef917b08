const march = YearMonth { year: 2027, month: 3 }
const feed = Charge { id: 1, description: "Feed", amount: 500, from_month: march }
const canceled = Charge { ..feed, id: 2, is_canceled: true, taken: 100 }

fn outcome(charges: [Charge], balance: Euros) -> List<(Int, Euros, Euros)> {
  deduct(charges, march, balance).map(each => (each.charge_id, each.taken, each.owed))
}

test "a charge takes the least of what it owes, its installment and what's left" {
  expect outcome([Charge { ..feed, per_month: 200, taken: 499.99 }], 1000) == [(1, 0.01, 0)]
  expect outcome([Charge { ..feed, per_month: 200 }], 1000) == [(1, 200, 300)]
  expect outcome([Charge { ..feed, per_month: 200 }], 0.01) == [(1, 0.01, 499.99)]
}

test "nothing is taken from an empty statement, for a charge that's paid, or before its month" {
  expect outcome([], 1000).is_empty() and outcome([feed], each(0, -0.01)).is_empty()
  expect outcome([Charge { ..feed, taken: 500 }], 1000).is_empty()
  from_month = each(YearMonth { year: 2027, month: 4 }, YearMonth { year: 9999, month: 1 })
  expect outcome([Charge { ..feed, from_month }], 1000).is_empty()
}

test "a refund is whole, and goes toward a debt, and then toward even an earlier charge" {
  expect outcome([feed, canceled], -150) == [(2, -100, 0)]
  expect outcome([feed, canceled], -30) == [(1, 70, 430), (2, -100, 0)]
  expect outcome([Charge { ..canceled, per_month: 50 }], 0) == [(2, -100, 0)]
  expect outcome([Charge { ..canceled, taken: 0 }], 1000).is_empty()
}
