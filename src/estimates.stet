// Fills in a missing test from the farm's own real ones.
part proofs/estimates

import time { Date }
import ./milk { Collection, has_distinct_ids }
import ./pricing { Contents, Hundredths, Percent }

pub const recent_days = 30

pub data Test { collection_id: Int, day: Date, contents: Contents }
pub data Estimate { contents: Contents, tests: List<Test> }

// `history` may be in any order. `used_before` has the collections whose tests made this one's last
// estimate. The recent ones are kept, so that another collection's late result doesn't change what
// this one has been paid. If there are none, that was only a stand-in, and the choice is made
// afresh. Returns none if the farm has no real test.
pub fn estimate(untested: Collection, history: [Collection], used_before: [Int]) -> Estimate? {
  claim (result is not none) == history.any(other => has_real_test(other, untested.farm_id))
  claim if result is some(made) {
    every used in made.tests { is_real_test(used, untested.farm_id, history) }
  }

  claim if result is some(made) { is_average(made.contents, made.tests) }
  claim if result is some(made) {
    made.tests == tests_to_use(own_tests(untested.farm_id, history), untested.day, used_before)
  }

  tests = real_tests(untested.farm_id, history)
  if tests.is_empty() { return none }
  chosen = choose(tests, untested.day, used_before)
  Estimate { contents: average(chosen), tests: chosen }
}

pub spec fn has_real_test(collection: Collection, farm_id: Int) -> Bool {
  collection.farm_id == farm_id
    and collection.fat is not none
    and collection.protein is not none
    and collection.passed != some(false)
}

pub spec fn is_real_test(used: Test, farm_id: Int, history: [Collection]) -> Bool {
  any source in history {
    source.id == used.collection_id
      and source.day == used.day
      and has_real_test(source, farm_id)
      and source.fat == some(used.contents.fat)
      and source.protein == some(used.contents.protein)
  }
}

pub spec fn own_tests(farm_id: Int, history: [Collection]) -> [Test] {
  history.filter_map(source => own_test(source, farm_id))
}

spec fn own_test(source: Collection, farm_id: Int) -> Test? {
  if not has_real_test(source, farm_id) { return none }
  contents = Contents { fat: try source.fat, protein: try source.protein }
  Test { collection_id: source.id, day: source.day, contents }
}

// The recent ones that were used before, or else all the recent ones, or else those that no other
// is nearer than.
pub spec fn tests_to_use(tests: [Test], day: Date, used_before: [Int]) -> [Test] {
  if tests.any(each => is_kept(each, day, used_before)) {
    tests.filter(each => is_kept(each, day, used_before))
  } else if tests.any(each => is_recent(each, day)) {
    tests.filter(each => is_recent(each, day))
  } else {
    tests.filter(each => is_nearest(each, day, tests))
  }
}

// If the farm has a real test from the 30 days that end on `untested`'s day, these are all such.
pub spec fn are_recent_if_possible(
  ids: [Int],
  untested: Collection,
  history: [Collection],
) -> Bool {
  if not history.any(source => has_recent_test(source, untested)) { return true }
  every id in ids {
    any source in history { source.id == id and has_recent_test(source, untested) }
  }
}

pub spec fn has_recent_test(source: Collection, untested: Collection) -> Bool {
  has_real_test(source, untested.farm_id)
    and 0 <= time.epoch_day(untested.day) - time.epoch_day(source.day) < 30
}

pub spec fn is_kept(used: Test, day: Date, used_before: [Int]) -> Bool {
  is_recent(used, day) and used_before.has(used.collection_id)
}

pub spec fn is_recent(used: Test, day: Date) -> Bool { 0 <= age(used, day) <= 29 }
spec fn age(used: Test, day: Date) -> Int { time.epoch_day(day) - time.epoch_day(used.day) }
spec fn distance(used: Test, day: Date) -> Int { max(age(used, day), -age(used, day)) }

pub spec fn is_nearest(used: Test, day: Date, tests: [Test]) -> Bool {
  every other in tests { distance(used, day) <= distance(other, day) }
}

// To the nearest hundredth.
pub spec fn is_average(contents: Contents, tests: [Test]) -> Bool {
  fat_error = contents.fat.units * tests.size - tests.sum(each => each.contents.fat.units)
  protein_error =
    contents.protein.units * tests.size - tests.sum(each => each.contents.protein.units)
  -tests.size < 2 * fat_error <= tests.size and -tests.size < 2 * protein_error <= tests.size
}

// A sample that failed may be watered or spoiled, so it says little about the farm's other milk.
fn real_tests(farm_id: Int, history: [Collection]) -> List<Test> {
  claim result == own_tests(farm_id, history)

  history.filter_map(source => {
    if source.farm_id != farm_id or source.passed == some(false) { return none }
    Test { collection_id: source.id, day: source.day, contents: try source.tested_contents() }
  })
}

fn choose(tests: [Test], day: Date, used_before: [Int]) -> List<Test> {
  require not tests.is_empty()
  claim not result.is_empty() and every chosen in result { tests.has(chosen) }
  claim result == tests_to_use(tests, day, used_before)

  recent = recent_tests(tests, day)
  kept = recent.filter(each => used_before.has(each.collection_id))
  proof kept_tests_are_recent(tests, day, used_before)
  if not kept.is_empty() { return kept }
  if not recent.is_empty() { return recent }

  nearest = tests.min_by(each => days_apart(each.day, day)) else panic("there's a test")
  tests.filter(each => days_apart(each.day, day) == days_apart(nearest.day, day))
}

fn recent_tests(tests: [Test], day: Date) -> List<Test> {
  claim result == tests.filter(each => is_recent(each, day))

  tests.filter(each => 0 <= time.days_between(each.day, day) < recent_days)
}

fn days_apart(a: Date, b: Date) -> Int { time.days_between(a, b).abs() }

fn average(tests: [Test]) -> Contents {
  require not tests.is_empty()
  claim is_average(result, tests)

  Contents {
    fat: mean(tests.sum(each => each.contents.fat.units), tests.size),
    protein: mean(tests.sum(each => each.contents.protein.units), tests.size),
  }
}

fn mean(hundredths: Int, count: Int) -> Percent {
  Hundredths.units((2 * hundredths + count) / (2 * count))
}
