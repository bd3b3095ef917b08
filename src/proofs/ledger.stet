// What's proved of a farm's lines from one statement to the next.
part of ledger

// While the tests that milk was paid on are recent and stand, a hold costs it nothing. Once it's
// due payment again, it has the very valuation that it had, whatever other results have come.
pub proof fn a_hold_costs_no_estimate(before: Ledger, after: Ledger, paid: Collection) {
  spec first = before.value_now(paid)
  spec kept = before.history.collections.filter(
    each => first.estimated_from.has(each.id) and estimates.has_recent_test(each, paid)
  )

  require has_distinct_ids(before.history.collections) and identical(after.prices, before.prices)
  require not kept.is_empty()
  require kept == after.history.collections.filter(
    each => first.estimated_from.has(each.id) and estimates.has_recent_test(each, paid)
  )

  require after.stated.get(paid.id) is some(last) and last.basis is :awaiting_verdict | :rejected
  require after.tests_before_hold.get(paid.id) == some(first.estimated_from)

  claim after.value_now(Collection { ..paid, is_load_rejected: true, passed: true }) == first
  claim if paid.passed is none {
    after.value_now(Collection { ..paid, is_load_rejected: true, is_released: true }) == first
  }

  valuation.valuing_again_changes_nothing(
    paid,
    before.history.collections,
    first.price,
    before.used_before(paid.id),
  )
  valuation.other_results_leave_an_estimate_alone(
    paid, before.history.collections, after.history.collections, first.price, first.estimated_from,
  )
}

// Once a statement's lines have been saved, there's nothing more to say until a fact changes.
pub proof fn no_change_means_no_lines(before: Ledger, after: Ledger, last_day: Date) {
  require has_distinct_ids(before.history.collections)
  require after.history.collections == before.history.collections
    and identical(after.prices, before.prices)

  spec saved = before.lines_through(last_day)

  require every line in saved { after.stated.get(line.collection_id) == some(line.valuation) }
  require every each in before.history.collections {
    saved.any(line => line.collection_id == each.id)
      or (after.stated.get(each.id) == before.stated.get(each.id)
        and after.tests_before_hold.get(each.id) == before.tests_before_hold.get(each.id))
  }

  // `lines_through` makes these calls itself, so this only leaves out a run that panics.
  require every each in before.history.collections {
    if each.day <= last_day {
      before.value_now(each) returns _ and after.value_now(each) returns _
    }
  }

  claim after.lines_through(last_day).is_empty()

  prove every each in before.history.collections {
    if each.day <= last_day { not after.has_news(each) }
  } by {
    if saved.first_where(line => line.collection_id == each.id) is some(line) {
      prove line.valuation == before.value_now(each)
      valuation.valuing_again_changes_nothing(
        each,
        before.history.collections,
        line.valuation.price,
        before.used_before(each.id),
      )
      prove after.value_now(each) == line.valuation
    } else {
      prove not saved.map(line => line.collection_id).has(each.id)
      prove not before.has_news(each)
      prove after.value_now(each) == before.value_now(each)
    }
  }

  prove after.with_news(after.history.collections, last_day).is_empty()
}

// After a close, no estimate rests on a test that isn't recent if the farm has a recent one. That
// goes for the statement's lines, and for each earlier line that it leaves as it was.
pub proof fn a_close_leaves_no_stale_estimate(ledger: Ledger, last_day: Date, due: Collection) {
  spec collections = ledger.history.collections

  require has_distinct_ids(collections) and collections.has(due) and due.day <= last_day

  // `lines_through` calls `value_now` itself, so this only leaves out a run that panics.
  require ledger.lines_through(last_day) returns _ and ledger.value_now(due) returns _

  spec lines = ledger.lines_through(last_day)
  claim every line in lines {
    if line.collection_id == due.id {
      estimates.are_recent_if_possible(line.valuation.estimated_from, due, collections)
    }
  }

  claim lines.any(line => line.collection_id == due.id)
    or (ledger.stated.get(due.id) is some(earlier)
      and estimates.are_recent_if_possible(earlier.estimated_from, due, collections))

  if not lines.any(line => line.collection_id == due.id) {
    prove not lines.map(line => line.collection_id).has(due.id)
    prove not ledger.has_news(due)  // So its last line names the tests that it would have now.
  }
}
