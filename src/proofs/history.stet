// Lemmas for the proof that the index leaves out no test that an estimate would use.
part of history

proof fn a_span_is_a_slice(tested: [Collection], start: Int, end: Int, first: Int, last: Int) {
  require 0 <= start and end <= tested.size
  require every at in 0..tested.size {
    (start <= at < end) == (first <= time.epoch_day(tested[at].day) <= last)
  }

  claim if start <= end {
    tested[start..end] == tested.filter(each => first <= time.epoch_day(each.day) <= last)
  }
}

proof fn each_test_is_a_collection(farm_id: Int, collections: [Collection]) {
  spec tested = collections.filter(each => has_real_test(each, farm_id))
  spec tests = own_tests(farm_id, collections)
  claim every used in tests {
    any each in tested { each.id == used.collection_id and each.day == used.day }
  }

  claim every each in tested {
    any used in tests { each.id == used.collection_id and each.day == used.day }
  }
}

spec fn between(tests: [Test], first: Int, last: Int) -> [Test] {
  tests.filter(each => first <= time.epoch_day(each.day) <= last)
}

proof fn picking_by_day_commutes(farm_id: Int, collections: [Collection], first: Int, last: Int) {
  spec tested = collections.filter(each => has_real_test(each, farm_id))
  claim own_tests(farm_id, tested.filter(each => first <= time.epoch_day(each.day) <= last))
    == between(own_tests(farm_id, collections), first, last)

  if not collections.is_empty() {
    picking_by_day_commutes(farm_id, collections[..collections.size - 1], first, last)
  }
}

proof fn other_days_dont_matter(
  tests: [Test],
  day: time.Date,
  used_before: [Int],
  first: Int,
  last: Int,
) {
  require every used in tests {
    if estimates.is_recent(used, day) or estimates.is_nearest(used, day, tests) {
      first <= time.epoch_day(used.day) <= last
    }
  }

  spec fewer = between(tests, first, last)
  claim tests_to_use(fewer, day, used_before) == tests_to_use(tests, day, used_before)

  if tests.any(each => estimates.is_kept(each, day, used_before)) {
    a_filter_keeps_to_its_days(
      tests,
      first,
      last,
      each => estimates.is_kept(each, day, used_before),
    )
  } else if tests.any(each => estimates.is_recent(each, day)) {
    a_filter_keeps_to_its_days(tests, first, last, each => estimates.is_recent(each, day))
  } else {
    estimates.chosen_in_order(tests, day, used_before)
    a_filter_keeps_to_its_days(tests, first, last, each => estimates.is_nearest(each, day, tests))
    if tests_to_use(tests, day, used_before).first() is some(nearest) {
      prove fewer.has(nearest) and estimates.is_nearest(nearest, day, tests)
    }

    filter_same(
      fewer,
      each => estimates.is_nearest(each, day, tests),
      each => estimates.is_nearest(each, day, fewer),
    )
  }
}

proof fn a_filter_keeps_to_its_days(
  tests: [Test],
  first: Int,
  last: Int,
  is_used: fn(Test) -> Bool,
) {
  require every each in tests {
    if is_used(each) { first <= time.epoch_day(each.day) <= last }
  }

  claim between(tests, first, last).filter(is_used) == tests.filter(is_used)

  if not tests.is_empty() {
    a_filter_keeps_to_its_days(tests[..tests.size - 1], first, last, is_used)
  }
}
