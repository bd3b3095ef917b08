// What one collection is worth, by all that's known of it today.

import json { Json }
import sql { Row }
import ./estimates
import ./milk { Collection, has_distinct_ids }
import ./pricing { Euros, Liters, Percent, Price }

pub type Basis =
  | tested            // Paid on the lab's figures.
  | estimated         // Paid on the farm's average.
  | awaiting_test     // Not paid yet, since the farm has no test to estimate from.
  | awaiting_verdict  // Not paid yet, since its load was rejected and its sample has no verdict.
  | rejected          // Not paid, since its load was rejected and its own sample failed.
  | canceled          // Not paid, since it was recorded by mistake and has no milk.

pub Basis is Json
pub Basis is Row

// It has all that a farmer needs to check the value.
pub data Valuation {
  liters: Liters,
  basis: Basis,
  fat: Percent? = none,
  protein: Percent? = none,
  // The collections whose tests were averaged.
  estimated_from: List<Int> = [],
  price: Price,
  value: Euros = 0,
  levy: Euros = 0,
  vat: Euros = 0,
}

pub Valuation is Json { writes_null = true }
pub Valuation is Row

// `history` and `used_before` are for `estimates.estimate`.
pub fn value_of(
  collection: Collection,
  history: [Collection],
  price: Price,
  used_before: [Int],
) -> Valuation {
  claim result.liters == collection.liters and result.price == price and result.value >= 0

  claim result.levy == pricing.levy_on(collection.liters, result.value, price)
  claim if collection.registered_from is some(first_day) and first_day <= collection.day {
    result.vat == 0
  } else {
    result.vat == pricing.vat_on(result.value, price)
  }

  // Supplying milk never costs a farmer money, and milk that isn't paid for brings no VAT.
  claim 0 <= result.levy <= result.value and 0 <= result.vat <= result.value

  // Milk that's due payment is paid in full, on its own test if it has one.
  claim if is_due_payment(collection)
      and collection.fat is some(fat)
      and collection.protein is some(protein) {
    result.basis == :tested and result.fat == some(fat) and result.protein == some(protein)
  }

  claim if is_due_payment(collection) and (collection.fat is none or collection.protein is none) {
    has_test = history.any(other => estimates.has_real_test(other, collection.farm_id))
    result.basis == if has_test { :estimated } else { :awaiting_test }
  }

  claim if result.basis is :tested | :estimated {
    result.fat is some(fat)
      and result.protein is some(protein)
      and result.value == pricing.worth(collection.liters, pricing.Contents { fat, protein }, price)
  } else {
    result.value == 0
  }

  claim if not is_due_payment(collection) {
    result.basis is :awaiting_verdict | :rejected | :canceled
  }

  // A farmer is told that their milk was rejected only if their own sample failed.
  claim (result.basis == :rejected)
    == (collection.liters > 0 and collection.is_load_rejected and collection.passed == some(false))
  claim (result.basis == :canceled) == (collection.liters == 0)

  // An estimate's figures are those of `estimates.estimate`, which says what they're made from.
  claim if result.basis == :estimated {
    estimates.estimate(collection, history, used_before) is some(made)
      and result.fat == some(made.contents.fat)
      and result.protein == some(made.contents.protein)
  }

  // `estimated_from` names just the tests that were averaged, and those are the right ones.
  claim if result.basis == :estimated {
    own = estimates.own_tests(collection.farm_id, history)
    averaged = estimates.tests_to_use(own, collection.day, used_before)
    result.estimated_from == averaged.map(used => used.collection_id)
      and result.fat is some(fat)
      and result.protein is some(protein)
      and estimates.is_average(pricing.Contents { fat, protein }, averaged)
  } else {
    result.estimated_from.is_empty()
  }

  // It never names another farm's collection, an untested one or a failed sample.
  claim every id in result.estimated_from {
    any source in history {
      source.id == id and estimates.has_real_test(source, collection.farm_id)
    }
  }

  // Whatever it used before, it never rests on an old or a later test if there's a recent one.
  claim estimates.are_recent_if_possible(result.estimated_from, collection, history)

  liters = collection.liters
  if reason_not_to_pay(collection) is some(basis) { return Valuation { liters, basis, price } }
  if collection.tested_contents() is some(contents) {
    return paid(collection, :tested, contents, price, [])
  }

  made = estimates.estimate(collection, history, used_before)
    else return Valuation { liters, basis: :awaiting_test, price }
  paid(collection, :estimated, made.contents, price, made.tests.map(used => used.collection_id))
}

spec fn is_due_payment(collection: Collection) -> Bool {
  is_cleared =
    collection.passed == some(true) or (collection.is_released and collection.passed is none)
  collection.liters > 0 and (is_cleared or not collection.is_load_rejected)
}

fn reason_not_to_pay(collection: Collection) -> Basis? {
  if collection.liters == 0 { return :canceled }
  if not collection.is_load_rejected { return none }
  match collection.passed {
    some(true) => none
    some(false) => :rejected
    none => if collection.is_released { none } else { :awaiting_verdict }
  }
}

fn paid(
  collection: Collection,
  basis: Basis,
  contents: pricing.Contents,
  price: Price,
  take estimated_from: List<Int>,
) -> Valuation {
  liters = collection.liters
  value = pricing.worth(liters, contents, price)
  Valuation {
    liters,
    basis,
    fat: contents.fat,
    protein: contents.protein,
    estimated_from,
    price,
    value,
    levy: pricing.levy_on(liters, value, price),
    vat: if collection.gets_vat() { pricing.vat_on(value, price) } else { 0 },
  }
}

// A farm whose own sample passed loses nothing by a neighbor's milk.
pub proof fn a_rejection_costs_a_clean_farm_nothing(
  collection: Collection,
  history: [Collection],
  price: Price,
  used_before: [Int],
) {
  require collection.passed == some(true)
  claim value_of(Collection { ..collection, is_load_rejected: true }, history, price, used_before)
    == value_of(Collection { ..collection, is_load_rejected: false }, history, price, used_before)
}

// The next statement is given this valuation's `estimated_from`, and that alone changes nothing.
pub proof fn valuing_again_changes_nothing(
  collection: Collection,
  history: [Collection],
  price: Price,
  used_before: [Int],
) {
  require has_distinct_ids(history)

  spec first = value_of(collection, history, price, used_before)
  claim value_of(collection, history, price, first.estimated_from) == first

  estimates.the_choice_is_settled(collection, history, used_before)
}

// While a stated estimate has recent tests that stand, it's the same whatever becomes of other
// collections.
pub proof fn other_results_leave_an_estimate_alone(
  collection: Collection,
  history: [Collection],
  later_history: [Collection],
  price: Price,
  used_before: [Int],
) {
  spec kept =
    history.filter(each => used_before.has(each.id) and estimates.has_recent_test(each, collection))

  require not kept.is_empty()
  require kept == later_history.filter(
    each => used_before.has(each.id) and estimates.has_recent_test(each, collection)
  )

  claim value_of(collection, history, price, used_before)
    == value_of(collection, later_history, price, used_before)

  estimates.only_the_kept_tests_matter(collection, history, used_before)
  estimates.only_the_kept_tests_matter(collection, later_history, used_before)
}

// An estimate that has no recent test left is only a stand-in, and is chosen as a new one is.
pub proof fn a_stand_in_is_chosen_afresh(
  collection: Collection,
  history: [Collection],
  price: Price,
  used_before: [Int],
) {
  require not history.any(
    each => used_before.has(each.id) and estimates.has_recent_test(each, collection)
  )
  claim value_of(collection, history, price, used_before)
    == value_of(collection, history, price, [])
}

pub proof fn only_the_chosen_tests_matter(
  collection: Collection,
  history: [Collection],
  other_history: [Collection],
  price: Price,
  used_before: [Int],
) {
  spec tests = estimates.own_tests(collection.farm_id, history)
  spec other_tests = estimates.own_tests(collection.farm_id, other_history)

  require estimates.tests_to_use(tests, collection.day, used_before)
    == estimates.tests_to_use(other_tests, collection.day, used_before)

  claim value_of(collection, history, price, used_before)
    == value_of(collection, other_history, price, used_before)
}
