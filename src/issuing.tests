import keys { KeyChecks }
import tasks
import server/scenarios { move_clock, wait }
import server/test_db
import ./scene {
  admin, await_statements, close_month, lines_of, new_load, post_close, post_collection,
  send_result, set_price, with_cooperative,
}

with scenarios, Keys, KeyChecks = scene.fake_keys()

test "whatever fails while a month is closed, each farm gets one statement" {
  set_time_limit(10m)
  with_cooperative(() => {
    _ = new_load("2027-01-10", [(1, "S1"), (2, "S2")])
    for sample in ["S1", "S2"] { send_result(sample, 4) }
    _ = scene.post_charge("A", 300, per_month: 100)
    set_price("2027-01")
    simulate(() => {
      _ = post_close("2027-01")
      wait(1s)
    })

    // The manager may have had no reply, and tries again.
    was_closed = admin().get("/months/2027-01").json_at("is_closed") == "true"
    expect post_close("2027-01").status() == if was_closed { 409 } else { 202 }
    await_statements("2027-01")
    expect admin().get("/statements").int_at("items.size") == 2
    expect admin().get("/charges/1").json_at("taken") == "100.00"
    expect admin().get("/months/2027-01/payments").json_at("total") == "724.00"
    for farm in 1..=2 {
      expect lines_of(farm, "2027-01") == ["collection {farm} tested 412.00"]
    }
  })
}

test "results and dockets that race with a close are each paid once" {
  set_time_limit(10m)
  delay = each(0ms, 250ms, 500ms, 1s)
  with_cooperative(() => {
    load_id = new_load("2027-01-10", [(1, "S1"), (1, "S2")])
    send_result("S1", 4)
    set_price("2027-01")
    statuses = tasks.map_index(4, task => {
      if task < 2 { return post_close("2027-01").status() }
      wait(delay)
      if task == 2 {
        return post_collection(admin(), load_id, 1, 1000, "S3").status()
      }

      admin().post("/results", `{"sample":"S2","fat":5,"protein":3.5}`).status()
    })

    expect statuses.sorted() == [200, 201, 202, 409]

    await_statements("2027-01")
    send_result("S3", 3)
    close_month("2027-02")
    paid = test_db.rows("""
      select sample || ' ' || count(*) filter (where kind = 'collection') || ' ' || sum(amount)
      from statement_line join collection on collection.id = collection_id
      group by sample order by sample
      """)
    expect paid.filter_map(row => row[0]) == ["S1 1 412.00", "S2 1 515.00", "S3 1 309.00"]
  })
}

// If both were saved, that milk's month could never be closed, and it would have no price.
test "the first close and a docket from an earlier month never both succeed" {
  set_time_limit(10m)
  with_cooperative(() => {
    load_id = new_load("2026-12-31", [])
    _ = new_load("2027-01-01", [(2, "S2")])
    set_price("2027-01")
    simulate(only: [], () => {
      statuses = tasks.map_index(2, task => {
        if task == 0 { return post_close("2027-01").status() }
        post_collection(admin(), load_id, 1, 1000, "S1").status()
      })

      expect statuses == [202, 409] or statuses == [409, 201]
    })
  })
}

test "a month ends at midnight in Ireland" {
  with_cooperative(() => {
    _ = new_load("2027-03-01", [(1, "S1")])
    set_price("2027-03")
    move_clock((time.parse("2027-03-31T22:59:00Z") else panic("that's a time")) - Clock.now())
    expect post_close("2027-03").text_at("code") == "not_ended"
    move_clock(2m)
    expect post_close("2027-03").status() == 202
  })
}
