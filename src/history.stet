// One farm's collections, with an index of their tests. Without it, each estimate would read them
// all, and a statement's work would grow with the square of their number.
part proofs/history

import time
import ./estimates { Test, has_real_test, own_tests, tests_to_use }
import ./milk { Collection }

pub type History {
  pub readonly farm_id: Int,
  pub readonly collections: List<Collection>,
  tested: List<Collection>,
}
  claim every each in @collections { each.farm_id == @farm_id }
  claim @tested == @collections.filter(each => has_real_test(each, @farm_id))
  claim is_in_order(@tested)

spec fn is_in_order(collections: [Collection]) -> Bool {
  every later in 0..collections.size {
    every earlier in 0..later { day_of(collections[earlier]) <= day_of(collections[later]) }
  }
}

// `collections` have to be in the order of their days.
pub fn History.new(farm_id: Int, take collections: List<Collection>) -> History {
  require collections.all(each => each.farm_id == farm_id)
  require collections.is_sorted_by(day_of)
  claim result.farm_id == farm_id and result.collections == collections

  tested =
    collections.filter(each => each.tested_contents() is not none and each.passed != some(false))
  History { farm_id, collections, tested }
}

// Returns the few collections that matter to an estimate for `untested`, whatever it used before.
pub fn History.near(self, untested: Collection) -> [Collection] {
  require untested.farm_id == @farm_id

  spec tests = own_tests(@farm_id, @collections)
  claim every used_before: [Int] {
    tests_to_use(own_tests(@farm_id, result), untested.day, used_before)
      == tests_to_use(tests, untested.day, used_before)
  }

  (first, last) = @days_needed(untested)
  proof picking_by_day_commutes(@farm_id, @collections, first, last)
  prove every used_before: [Int] {
    tests_to_use(between(tests, first, last), untested.day, used_before)
      == tests_to_use(tests, untested.day, used_before)
  } by {
    other_days_dont_matter(tests, untested.day, used_before, first, last)
  }

  @tested_between(first, last)
}

fn History.tested_between(self, first: Int, last: Int) -> [Collection] {
  claim result == @tested.filter(each => first <= time.epoch_day(each.day) <= last)

  start = @tested.partition_point(each => day_of(each) < first)
  end = @tested.partition_point(each => day_of(each) <= last)
  proof a_span_is_a_slice(@tested, start, end, first, last)
  @tested[start..end]
}

// They span the recent days, and a test on either side.
fn History.days_needed(self, untested: Collection) -> (Int, Int) {
  spec tests = own_tests(@farm_id, @collections)
  claim every used in tests {
    if estimates.is_recent(used, untested.day) or estimates.is_nearest(used, untested.day, tests) {
      result.0 <= time.epoch_day(used.day) <= result.1
    }
  }

  proof each_test_is_a_collection(@farm_id, @collections)
  day = day_of(untested)
  next = @tested.partition_point(each => day_of(each) <= day)
  before = if next > 0 { day_of(@tested[next - 1]) } else { day }
  after = if next < @tested.size { day_of(@tested[next]) } else { day }

  // Any test further out has one of those two between it and the day.
  prove every used in tests {
    if estimates.is_nearest(used, untested.day, tests) {
      before <= time.epoch_day(used.day) <= after
    }
  }

  (min(before, day - estimates.recent_days), after)
}

const epoch = time.Date { year: 1970, month: 1, day: 1 }

fn day_of(collection: Collection) -> Int {
  claim result == time.epoch_day(collection.day)

  time.days_between(epoch, collection.day)
}
