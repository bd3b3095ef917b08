// Lemmas for valuation.stet's proofs that an estimate stays as it was stated.
part of estimates

// Asking for the tests that were chosen gives just those again.
pub proof fn the_choice_is_settled(
  untested: Collection,
  history: [Collection],
  used_before: [Int],
) {
  require has_distinct_ids(history)

  spec tests = own_tests(untested.farm_id, history)
  spec chosen = tests_to_use(tests, untested.day, used_before)
  claim tests_to_use(tests, untested.day, chosen.map(used => used.collection_id)) == chosen

  prove every one in tests {
    every other in tests {
      if one.collection_id == other.collection_id { one == other }
    }
  }

  prove every each in tests {
    chosen.map(used => used.collection_id).has(each.collection_id) == chosen.has(each)
  }

  prove tests.filter(each => chosen.has(each)) == chosen by {
    chosen_in_order(tests, untested.day, used_before)
  }
}

pub proof fn chosen_in_order(tests: [Test], day: Date, used_before: [Int]) {
  spec chosen = tests_to_use(tests, day, used_before)
  claim tests.filter(each => chosen.has(each)) == chosen
  claim chosen.is_empty() == tests.is_empty()

  if not tests.is_empty() { one_is_nearest(tests, day) }
}

proof fn kept_tests_are_recent(tests: [Test], day: Date, used_before: [Int]) {
  claim tests.filter(each => is_kept(each, day, used_before))
    == tests
      .filter(each => is_recent(each, day))
      .filter(each => used_before.has(each.collection_id))

  if not tests.is_empty() {
    kept_tests_are_recent(tests[..tests.size - 1], day, used_before)
  }
}

proof fn one_is_nearest(tests: [Test], day: Date) {
  require not tests.is_empty()
  claim any each in tests { is_nearest(each, day, tests) }

  if tests.min_by(each => distance(each, day)) is some(nearest) {
    prove is_nearest(nearest, day, tests)
  }
}

pub proof fn only_the_kept_tests_matter(
  untested: Collection,
  history: [Collection],
  used_before: [Int],
) {
  spec kept = history.filter(each => used_before.has(each.id) and has_recent_test(each, untested))

  require not kept.is_empty()

  spec tests = own_tests(untested.farm_id, history)
  claim tests_to_use(tests, untested.day, used_before) == own_tests(untested.farm_id, kept)

  picking_by_id_commutes(untested, history, used_before)
}

proof fn picking_by_id_commutes(untested: Collection, history: [Collection], ids: [Int]) {
  spec kept = history.filter(each => ids.has(each.id) and has_recent_test(each, untested))
  claim own_tests(untested.farm_id, history).filter(each => is_kept(each, untested.day, ids))
    == own_tests(untested.farm_id, kept)

  if not history.is_empty() {
    picking_by_id_commutes(untested, history[..history.size - 1], ids)
  }
}
