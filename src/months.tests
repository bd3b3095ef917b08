import keys { KeyChecks }
import time { YearMonth }
import server/scenarios
import ./pricing { Price }
import ./scene {
  admin, close_month, column, new_load, new_user, post_close, post_collection, taxed_price,
  with_cooperative,
}

with scenarios, Keys, KeyChecks = scene.fake_keys()

test "a manager sets a month's price, which farmers can read" {
  with_cooperative(() => {
    for month in ["2027-01", "2027-02"] { scene.set_price(month) }
    scene.set_price("2027-01", Price { ..scene.fat_only_price, fat_per_kg: 4.5123 })
    aoife = new_user("aoife", :farmer, 1)
    expect column(aoife.get("/months"), "id") == ["2027-02", "2027-01"]
    expect aoife.get("/months/2027-01").json_at("price.fat_per_kg") == "4.5123"
    expect aoife.get("/months/2027-03").status() == 404

    negative = `{"protein_per_kg":7,"fat_per_kg":-1,"charge_per_liter":0}`
    expect admin().put("/months/2027-01/price", negative).text_at("field") == "fat_per_kg"
  })
}

// `more` has any fields to send after the three that a price needs.
fn put_price(month: Str, more: Str) -> scenarios.Reply {
  body = `{"protein_per_kg":7,"fat_per_kg":4.5,"charge_per_liter":0.04` + more + `}`
  admin().put("/months/{month}/price", body)
}

fn rates_after(month: Str, more: Str) -> Text {
  reply = put_price(month, more)
  "{reply.json_at("price.levy_per_liter")} {reply.json_at("price.vat_percent")}"
}

test "a levy or a VAT rate that's left out keeps that month's figure, which is 0 at first" {
  with_cooperative(() => {
    expect rates_after("2027-01", `,"levy_per_liter":0.00351`) == "0.00351 0.00"
    expect rates_after("2027-01", `,"vat_percent":4.5`) == "0.00351 4.50"
    expect rates_after("2027-01", "") == "0.00351 4.50"
    expect rates_after("2027-02", "") == "0.00000 0.00"
    expect rates_after("2027-01", `,"levy_per_liter":0`) == "0.00000 4.50"
  })
}

test "a levy is from €0 to €1 with five places, and VAT from 0% to 30% with two" {
  with_cooperative(() => {
    expect rates_after("2027-01", `,"levy_per_liter":1,"vat_percent":30`) == "1.00000 30.00"
    for levy in ["-0.00001", "1.00001", "0.000001", "null"] {
      expect put_price("2027-01", `,"levy_per_liter":` + levy).status() == 400
    }

    for vat in ["-0.01", "30.01", "4.505", "null"] {
      expect put_price("2027-01", `,"vat_percent":` + vat).status() == 400
    }
  })
}

fn answer_to_close(month: Str) -> Text { scene.answer_of(post_close(month)) }

test "months close once each, in order, after they've been priced and have ended" {
  with_cooperative(() => {
    _ = new_load("2026-12-31", [(1, "S1")])
    expect answer_to_close("2026-12") == "no_price"
    for month in ["2026-11", "2027-01", "2027-02", "2027-03"] { scene.set_price(month) }
    expect answer_to_close("2027-01") == "out_of_order"

    close_month("2026-12")
    expect answer_to_close("2026-12") == "already_closed"
    expect answer_to_close("2026-11") == "out_of_order"
    expect answer_to_close("2027-02") == "out_of_order"
    expect post_close("2027-01").int_at("farms_waiting") == 3
    expect answer_to_close("2027-02") == "still_issuing"
    expect answer_to_close("2027-03") == "not_ended"
  })
}

test "milk from before the first closed month is refused, since it could never be paid" {
  with_cooperative(() => {
    _ = new_load("2027-02-28", [(2, "S2")])
    close_month("2027-02")
    refused = post_collection(admin(), new_load("2027-01-31", []), 1, 1000, "S1")
    expect refused.text_at("code") == "before_first_month"
    _ = new_load("2027-02-01", [(1, "S1")])
  })
}

fn closed_months() -> List<Text> {
  scene.rows_at(admin().get("/months"), "items", "id is_closed")
    .filter_map(row => Text(try row.strip_suffix(" true")))
}

test "the first close is of the month of the earliest collection" {
  with_cooperative(() => {
    for month in ["2016-10", "2026-09", "2026-10", "2026-11", "2026-12"] {
      scene.set_price(month, taxed_price)
    }

    expect answer_to_close("2016-10") == "out_of_order"
    scene.collect_standard("2026-10-03")
    for month in ["2016-10", "2026-09", "2026-11"] {
      expect answer_to_close(month) == "out_of_order"
    }

    expect closed_months().is_empty()
    close_month("2026-10", taxed_price)
    expect scene.totals_of(1, "2026-10", "payment") == "397.08"
    close_month("2026-11", taxed_price)
    expect not scene.has_statement(1, "2026-11")
  })
}

test "a first close is refused for its price or its end before it is for its order" {
  with_cooperative(() => {
    scene.collect_standard("2026-01-10")
    for month in ["2026-02", "2999-01"] { scene.set_price(month, taxed_price) }
    expect answer_to_close("2025-12") == "no_price"
    expect answer_to_close("2999-01") == "not_ended"
    expect answer_to_close("2026-02") == "out_of_order"
  })
}

// It counts from October 2026.
type Nth = Int where 0 <= it <= 4
data Round { month: Nth, is_on_last_day: Bool, is_canceled: Bool }
type Rounds = List<Round> where it.size <= 3

fn nth_month(nth: Nth) -> YearMonth {
  YearMonth { year: 2026, month: 10 }.plus_months(nth) else panic("that's a month")
}

test "whatever a manager tries, the closed months run from the first that has milk" (
  rounds: Rounds,
  tries: [Nth; 6],
) {
  set_time_limit(10m)
  with_cooperative(() => {
    for nth in 0..=4 { scene.set_price("{nth_month(nth)}") }
    for at, round in rounds {
      month = nth_month(round.month)
      day = if round.is_on_last_day { month.last_day() } else { month.first_day() }
      _ = new_load("{day}", [(at + 1, "S{at}")])
      if round.is_canceled {
        expect admin().delete("/collections/{at + 1}").status() == 204
      }
    }

    first = rounds.filter(round => not round.is_canceled).map(round => round.month).min()
    var closed = List<Text>()
    for nth in tries {
      month: Text = "{nth_month(nth)}"
      if first is some(earliest) and nth == earliest + closed.size {
        close_month(month)
        closed.push(month)
      } else {
        expect answer_to_close(month)
          == if closed.has(month) { "already_closed" } else { "out_of_order" }
      }

      expect closed_months().reversed() == closed
    }
  })
}
