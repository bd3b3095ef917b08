// Two farms have the same milk and results, and a recent test that stands throughout, but only
// farm 1 has loads rejected. Comparing them needs no model of the rules.
import json
import keys { KeyChecks }
import server/scenarios
import ./pricing { Contents, Euros }
import ./scene { admin, close_month, new_load, reject, send_result, taxed_price, with_cooperative }

with scenarios, Keys, KeyChecks = scene.fake_keys()

const months: List<Text> = ["2026-11", "2026-12", "2027-01", "2027-02"]

type EarlyDay = Int where 1 <= it <= 8
type LaterMonth = Int where 1 <= it <= 3

// An untested collection from the first month. Its load may be rejected in a later month, and its
// result come in another.
data Twinned { day: EarlyDay, rejected_in: LaterMonth?, tested_in: LaterMonth?, tested: Contents }

fn send_test(sample: Str, tested: Contents) {
  send_result(sample, tested.fat, protein: tested.protein)
}

data Earned is json.Json { collections: Euros, corrections: Euros }
data Listed is json.Json { totals: Earned }

fn earnings(farm: Int) -> Euros {
  json.decode<List<Listed>>(admin().get("/statements?farm_id={farm}").json_at("items"))
    .sum(statement => statement.totals.collections + statement.totals.corrections)
}

test "once its samples pass, a farm has earned what its twin has" (
  first: Contents,
  drawn: [Twinned; 6],
) {
  set_time_limit(10m)
  with_cooperative(() => {
    _ = new_load("2026-11-01", [(1, "FIRST-1"), (2, "FIRST-2")])
    for farm in 1..=2 { send_test("FIRST-{farm}", first) }
    var load_ids = List<Int>()
    for at, milk in drawn {
      load_ids.push(new_load("2026-11-0{milk.day}", [(1, "S{at}-1")]))
      _ = new_load("2026-11-0{milk.day}", [(2, "S{at}-2")])
    }

    for nth, month in months {
      for at, milk in drawn {
        if milk.rejected_in == some(nth) { reject(load_ids[at]) }
        for farm in 1..=2 {
          if milk.tested_in == some(nth) { send_test("S{at}-{farm}", milk.tested) }
          if nth == months.size - 1 { send_result("S{at}-{farm}", passed: true) }
        }
      }

      close_month(month, taxed_price)
    }

    expect earnings(1) == earnings(2)
  })
}
