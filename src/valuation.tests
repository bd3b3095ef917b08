import time { Date }

const price = Price { protein_per_kg: 7, fat_per_kg: 4.5, charge_per_liter: 0.04 }
const day = Date { year: 2027, month: 3, day: 15 }
const untested = Collection { id: 1, farm_id: 1, day, liters: 1000 }
const tested = Collection { ..untested, id: 2, fat: 4.2, protein: 3.5 }

fn outcome(collection: Collection, history: [Collection] = [tested]) -> (Basis, Euros) {
  valuation = value_of(collection, history, price, [])
  (valuation.basis, valuation.value)
}

test "milk on a load that isn't rejected is paid, whatever its verdict" {
  passed: Bool? = each(none, some(true), some(false))
  expect outcome(Collection { ..tested, passed }) == (:tested, 407.02)
  expect outcome(Collection { ..untested, passed }) == (:estimated, 407.02)
  expect outcome(Collection { ..untested, passed }, []) == (:awaiting_test, 0)
}

test "on a rejected load, the farm's own sample decides" {
  lost = Collection { ..tested, is_load_rejected: true }
  expect outcome(Collection { ..lost, passed: true }) == (:tested, 407.02)
  expect outcome(Collection { ..lost, passed: true, fat: none, protein: none })
    == (:estimated, 407.02)
  expect outcome(Collection { ..lost, passed: false }) == (:rejected, 0)
  expect outcome(lost) == (:awaiting_verdict, 0)
}

test "a release stands in for a missing verdict, and not for a failed one" {
  released = Collection { ..tested, is_load_rejected: true, is_released: true }
  expect outcome(released) == (:tested, 407.02)
  expect outcome(Collection { ..released, passed: false }) == (:rejected, 0)
}

expect value_of(untested, [untested, tested], price, []).estimated_from == [2]
