const our_farm = 1

// Day 0 is the untested collection's.
fn on_day(offset: Int) -> Date {
  Date { year: 2027, month: 3, day: 15 }.plus_days(offset) else panic("that's a date")
}

fn sampled(id: Int, offset: Int, fat: Percent, protein: Percent = 3.5) -> Collection {
  Collection { id, farm_id: our_farm, day: on_day(offset), liters: 1000, fat, protein }
}

fn untested_on(offset: Int) -> Collection {
  Collection { id: 99, farm_id: our_farm, day: on_day(offset), liters: 1000 }
}

fn fat_from(history: [Collection], used_before: [Int] = []) -> Percent? {
  estimate(untested_on(0), history, used_before)?.contents.fat
}

test "it's the average of the 30 days that end on the collection's" {
  history = [sampled(1, 1, 9), sampled(2, -29, 4, 3), sampled(3, -30, 9), sampled(4, 0, 4.25, 3.4)]
  made = estimate(untested_on(0), history, []) else panic("there are tests")
  expect made.contents == Contents { fat: 4.13, protein: 3.2 }
  expect made.tests.map(each => each.collection_id) == [2, 4]
}

test "with no recent test, it's the nearest day's, before or after" {
  expect fat_from([sampled(1, -400, 5), sampled(2, -31, 4)]) == some(4)
  expect fat_from([sampled(1, -31, 5), sampled(2, 2, 4), sampled(3, 4, 3)]) == some(4)
  expect fat_from([sampled(1, -40, 5), sampled(2, 40, 4)]) == some(4.5)
}

test "another farm's test, a failed sample and a missing test aren't used" {
  unusable = [
    Collection { ..sampled(1, -1, 6), farm_id: 2 },
    Collection { ..sampled(2, -1, 2), passed: false },
    Collection { ..untested_on(-1), id: 3, passed: true },
  ]
  expect fat_from([]) is none and fat_from(unusable, [1, 2, 3]) is none
  expect fat_from(unusable + [sampled(4, -90, 4)], [1, 2, 3]) == some(4)
}

test "an estimate keeps its tests when another result comes, but follows a correction to one" {
  expect fat_from([sampled(1, -4, 4), sampled(2, -2, 5)], used_before: [1]) == some(4)
  expect fat_from([sampled(1, -4, 4.4), sampled(2, -2, 5)], used_before: [1]) == some(4.4)
}

test "an estimate keeps only its recent tests, and is otherwise chosen afresh" {
  history = [sampled(1, -30, 6), sampled(2, -29, 5), sampled(3, 0, 4), sampled(4, 1, 3)]
  expect fat_from(history, used_before: [1, 2, 4]) == some(5)
  expect fat_from(history, used_before: [each(1, 4)]) == some(4.5)
  expect fat_from([sampled(1, -40, 6), sampled(2, 40, 4)], used_before: [1]) == some(5)
}
