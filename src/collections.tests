import keys { KeyChecks }
import tasks
import server/scenarios { TestClient, kill, move_clock, start }
import server/test_db
import ./scene {
  accept, admin, answer_of, change_barcode, close_month, column, lines_of, new_farm, new_load,
  new_tanker, new_user, post_collection, post_load, send_result, taxed_price, untaxed_price,
  with_cooperative, with_server,
}

with scenarios, Keys, KeyChecks = scene.fake_keys()

test "a load's collections add up beside the creamery's figure, whichever comes first" {
  with_server(() => {
    dara = new_user("dara", :driver)
    load_id = post_load(dara, new_tanker("T1"), "2027-03-01").int_at("id")
    expect post_collection(dara, load_id, new_farm("101"), 1200, "S1").status() == 201
    accept(load_id, 1990)
    expect post_collection(dara, load_id, new_farm("102"), 800, "S2").status() == 201

    load = dara.get("/loads/{load_id}")
    expect load.int_at("tanker_liters") == 2000 and load.int_at("creamery_liters") == 1990
    expect dara.get("/loads/{load_id}/collections").text_at("items.1.sample") == "S2"
  })
}

test "a collection needs the driver's own load, a farm, some milk and a barcode" {
  with_server(() => {
    (dara, eoin, farm_id) = (new_user("dara", :driver), new_user("eoin", :driver), new_farm("101"))
    load_id = post_load(dara, new_tanker("T1"), "2027-03-01").int_at("id")
    expect post_collection(eoin, load_id, farm_id, 1200, "S1").status() == 404
    expect eoin.get("/loads/{load_id}/collections").status() == 404
    expect post_collection(dara, load_id, farm_id + 1, 1200, "S1").text_at("field") == "farm_id"
    for liters in [-1, 0, 100_001] {
      expect post_collection(dara, load_id, farm_id, liters, "S1").text_at("field") == "liters"
    }

    expect post_collection(dara, load_id, farm_id, 1200, "s 1").text_at("field") == "sample"
  })
}

test "a docket that's sent twice at once is recorded once" {
  with_server(() => {
    farm_id = new_farm("101")
    load_id = post_load(admin(), new_tanker("T1"), "2027-03-01").int_at("id")
    statuses =
      tasks.map_index(2, _ => post_collection(admin(), load_id, farm_id, 1200, "S1").status())
    expect statuses.sorted() == [201, 409]
    expect admin().get("/loads/{load_id}").int_at("tanker_liters") == 1200
  })
}

test "mended liters and barcodes are corrected on the next statement" {
  with_cooperative(() => {
    _ = new_load("2027-01-10", [(1, "S1"), (2, "TYPO")])
    for sample in ["S1", "S2"] { send_result(sample, 4) }
    close_month("2027-01")
    expect lines_of(2, "2027-01") == ["collection 2 awaiting_test 0.00"]

    expect admin().patch("/collections/1", `{"liters":1500}`).text_at("sample") == "S1"
    expect admin().patch("/collections/2", `{"sample":"S1"}`).text_at("code") == "sample_taken"
    expect admin().patch("/collections/2", `{"sample":"S2"}`).int_at("liters") == 1000
    close_month("2027-02")
    expect lines_of(1, "2027-02") == ["correction 1 tested 206.00"]
    expect lines_of(2, "2027-02") == ["correction 2 tested 412.00"]
  })
}

test "a docket for the wrong farm is canceled, and recorded again for the right one" {
  with_cooperative(() => {
    load_id = new_load("2027-01-10", [(1, "S1"), (1, "S2")])
    send_result("S1", 4)
    expect admin().delete("/collections/2").status() == 204
    expect admin().delete("/collections/2").status() == 404
    close_month("2027-01")
    expect lines_of(1, "2027-01") == ["collection 1 tested 412.00"]

    expect admin().delete("/collections/1").status() == 204
    expect admin().patch("/collections/1", `{"liters":5}`).text_at("code") == "canceled"
    expect post_collection(admin(), load_id, 2, 1000, "S1").status() == 201
    expect column(admin().get("/reports/untested"), "sample").is_empty()
    close_month("2027-02")
    expect lines_of(1, "2027-02") == ["correction 1 canceled -412.00"]
    expect lines_of(2, "2027-02") == ["collection 3 tested 412.00"]
  })
}

test "an estimate follows its test's collection to another barcode" {
  with_cooperative(() => {
    for (day, sample) in [("2026-01-10", "A"), ("2026-01-12", "B")] {
      _ = new_load(day, [(1, sample)])
    }

    send_result("A", 4, protein: 3.3)
    close_month("2026-01", taxed_price)
    expect scene.totals_of(1, "2026-01", "payment") == "794.16"

    send_result("C", 4.4, protein: 3.3)
    expect change_barcode(1, "C").status() == 200
    close_month("2026-02", taxed_price)
    expect lines_of(1, "2026-02") == ["correction 1 tested 18.54", "correction 2 estimated 18.54"]
    expect scene.statement_of(1, "2026-02").json_at("lines.1.valuation.estimated_from") == "[1]"
    expect scene.totals_of(1, "2026-02", "payment") == "38.74"
    expect column(admin().get("/reports/unmatched-results"), "sample") == ["A"]
  })
}

test "a collection is taken back once, however often it's canceled" {
  with_cooperative(() => {
    scene.collect_standard("2026-01-10")
    close_month("2026-01", taxed_price)
    bank_list = admin().get("/months/2026-01/payments")
    expect bank_list.json_at("total") == "397.08"

    for _ in 0..2 { expect admin().delete("/collections/1").status() == 204 }
    close_month("2026-02", taxed_price)
    expect lines_of(1, "2026-02") == ["correction 1 canceled -383.33"]

    expect admin().delete("/collections/1").status() == 204
    close_month("2026-03", taxed_price)
    expect not scene.has_statement(1, "2026-03")
    expect admin().get("/months/2026-01/payments").body == bank_list.body
  })
}

test "a driver can't flood a farm with dockets" {
  with_cooperative(() => {
    dara = new_user("dara", :driver)
    load_id = post_load(dara, 1, "2027-01-10").int_at("id")
    for at in 0..10 {
      expect post_collection(dara, load_id, 1, 100_000, "S{at}").status() == 201
    }

    expect post_collection(dara, load_id, 1, 1, "S10").status() == 409
    expect dara.get("/loads/{load_id}").int_at("tanker_liters") == 1_000_000

    // A handheld that sends one again is still told that it has been recorded.
    expect post_collection(dara, load_id, 1, 100_000, "S9").text_at("code") == "sample_taken"
  })
}

test "a farm has ten collections a day at most, whoever records them and however they overlap" {
  with_cooperative(() => {
    drivers = [new_user("dara", :driver), new_user("eoin", :driver), admin()]
    load_ids = drivers.map(driver => post_load(driver, 1, "2027-01-10").int_at("id"))
    _ = new_load("2027-01-09", [(1, "EARLIER")])
    _ = new_load("2027-01-10", [(2, "NEIGHBOR")])
    _ = new_load("2027-01-11", [(1, "LATER")])
    replies = tasks.map_index(
      12,
      at => post_collection(drivers[at % 3], load_ids[at % 3], 1, 1000, "S{at}"),
    )
    recorded = replies.filter(reply => reply.status() == 201)
    expect recorded.size == 10
    expect replies.count(reply => reply.contains("too_many_collections")) == 2

    // One that's canceled makes room, even if it's kept for its statement.
    close_month("2027-01")
    expect admin().delete("/collections/{recorded[0].int_at("id")}").status() == 204
    _ = new_load("2027-01-10", [(1, "AGAIN")])
  })
}

// The driver has recorded collection 1, which is farm 1's, on load 1.
fn with_docket(sample: Str, scene: fn(TestClient)) {
  with_cooperative(() => {
    dara = new_user("dara", :driver)
    expect post_load(dara, 1, "2026-01-10").int_at("id") == 1
    expect post_collection(dara, 1, 1, 1000, sample).int_at("id") == 1
    scene(dara)
  })
}

test "a resent docket is refused for every barcode that its collection has had" {
  with_docket("A1", dara => {
    expect change_barcode(1, "A2").status() == 200
    send_result("A2", 4, protein: 3.3)
    expect answer_of(post_collection(dara, 1, 1, 1000, "A1")) == "docket_withdrawn"
    close_month("2026-01", untaxed_price)
    expect lines_of(1, "2026-01") == ["collection 1 tested 383.33"]

    expect change_barcode(1, "A3").status() == 200
    kill()
    start([])
    expect answer_of(post_collection(dara, 1, 1, 1000, "A1")) == "docket_withdrawn"
    expect answer_of(post_collection(dara, 1, 1, 1000, "A2")) == "docket_withdrawn"
    expect answer_of(post_collection(dara, 1, 1, 1000, "A3")) == "sample_taken"
  })
}

test "a canceled docket can't be resent with any liters, but a manager may record it" {
  with_docket("B1", dara => {
    expect admin().delete("/collections/1").status() == 204
    expect answer_of(post_collection(dara, 1, 1, 900, "B1")) == "docket_withdrawn"
    expect post_collection(admin(), 1, 1, 900, "B1").status() == 201
  })
}

test "a resent docket whose barcode has gone to the right farm is told that it's taken" {
  with_docket("C1", dara => {
    expect admin().delete("/collections/1").status() == 204
    expect post_collection(dara, 1, 2, 1000, "C1").status() == 201
    expect answer_of(post_collection(dara, 1, 1, 1000, "C1")) == "sample_taken"
  })
}

test "a docket that's canceled after its statement can't be resent, except on another load" {
  with_docket("D1", dara => {
    close_month("2026-01", untaxed_price)
    expect admin().delete("/collections/1").status() == 204
    expect answer_of(post_collection(dara, 1, 1, 1000, "D1")) == "docket_withdrawn"
    other_load_id = post_load(dara, 1, "2026-01-10").int_at("id")
    expect post_collection(dara, other_load_id, 1, 1000, "D1").status() == 201
  })
}

test "a repeated key gets its first reply, and once it has expired the docket is still refused" {
  with_cooperative(() => {
    dara = new_user("dara", :driver).with_header("idempotency-key", "load")
    load_id = post_load(dara, 1, "2026-01-10").int_at("id")
    handheld = dara.with_header("idempotency-key", "docket")
    first = post_collection(handheld, load_id, 1, 1000, "A1")
    expect change_barcode(1, "A2").status() == 200
    expect post_collection(handheld, load_id, 1, 1000, "A1").body == first.body
    move_clock(400 * 24h)
    expect answer_of(post_collection(handheld, load_id, 1, 1000, "A1")) == "docket_withdrawn"
    expect column(admin().get("/collections"), "sample") == ["A2"]
  })
}

test "a resent docket is told that it's withdrawn, even if its day is full or can't be priced" {
  is_day_full = each(true, false)
  with_docket("A1", dara => {
    expect admin().delete("/collections/1").status() == 204
    if is_day_full {
      for at in 0..10 {
        expect post_collection(dara, 1, 1, 1000, "S{at}").status() == 201
      }
    } else {
      _ = new_load("2026-02-01", [(2, "FEBRUARY")])
      close_month("2026-02")
    }

    expect answer_of(post_collection(dara, 1, 1, 1000, "A1")) == "docket_withdrawn"
    expect answer_of(post_collection(dara, 1, 1, 1000, "NEW"))
      == if is_day_full { "too_many_collections" } else { "before_first_month" }
  })
}

// With so few loads, farms and barcodes, a generated history often comes back to the same docket.
type OneOrTwo = Int where 1 <= it <= 2
type Barcode = Int where 1 <= it <= 3
type Which = Int where 0 <= it < 4
data Paper { load_id: OneOrTwo, farm_id: OneOrTwo, barcode: Barcode }

type Step =
  | send(Paper, Measured, by_manager: Bool)
  | resend(Which, Measured, by_manager: Bool)
  | mend(Which, Barcode?, Measured)
  | cancel(Which)
  | close

type Steps = List<Step> where it.size <= 20
data Held { id: Int, paper: Paper, liters: Int }

// `ever` has each load, farm and barcode that any collection has had.
data Office { held: List<Held> = [], ever: List<Paper> = [], months_closed: Int = 0 }

fn Office.send(edit self, sender: TestClient, paper: Paper, liters: Int) {
  reply = post_collection(sender, paper.load_id, paper.farm_id, liters, "S{paper.barcode}")
  if @held.any(it => it.paper.barcode == paper.barcode) {
    expect answer_of(reply) == "sample_taken"
  } else if @ever.has(paper) and sender.name != "admin" {
    expect answer_of(reply) == "docket_withdrawn"
  } else {
    @held.push(Held { id: reply.int_at("id"), paper, liters })
    @ever.push_unique(paper)
  }
}

fn Office.mend(edit self, at: Int, barcode: Barcode?, liters: Int) {
  Held { id, paper, liters: _ } = copy @held[at]
  var body = json.object().put("liters", liters)
  if barcode is some(given) { body = body.put("sample", "S{given}") }
  reply = admin().patch("/collections/{id}", body.finish())
  mended = Paper { ..paper, barcode: barcode else paper.barcode }
  if @held.any(it => it.id != id and it.paper.barcode == mended.barcode) {
    expect answer_of(reply) == "sample_taken"
  } else {
    expect reply.status() == 200
    @held[at] = Held { id, paper: mended, liters }
    @ever.push_unique(mended)
  }
}

fn Office.take_step(edit self, driver: TestClient, step: Step) {
  match step {
    :send(paper, liters, by_manager) =>
      @send(if by_manager { admin() } else { driver }, paper, liters)
    :resend(which, liters, by_manager) => if not @ever.is_empty() {
      @send(if by_manager { admin() } else { driver }, @ever[which % @ever.size], liters)
    }
    :mend(which, barcode, liters) => if not @held.is_empty() {
      @mend(which % @held.size, barcode, liters)
    }
    :cancel(which) => if not @held.is_empty() {
      expect admin().delete("/collections/{@held.remove(which % @held.size).id}").status() == 204
    }
    :close => if @months_closed == 0 and @held.is_empty() {
      scene.set_price("2025-01")
      expect answer_of(scene.post_close("2025-01")) == "out_of_order"
    } else {
      close_month("{2025 + @months_closed / 12}-{(@months_closed % 12 + 1).zero_pad(2)}")
      @months_closed += 1
    }
  }
}

test "a driver records each docket once at most, whatever a manager does with it" (
  first: Paper,
  steps: Steps,
) {
  set_time_limit(10m)
  with_cooperative(() => {
    dara = new_user("dara", :driver)
    for id in 1..=2 {
      expect post_load(dara, 1, "2025-01-1{id}").int_at("id") == id
    }

    var office = Office {}
    office.send(dara, first, 1000)
    for step in steps { office.take_step(dara, step) }
    for paper in copy office.ever { office.send(dara, paper, 1000) }

    milk = test_db.rows("""
      select concat_ws(' ', load_id, farm_id, sample, liters) from collection
      where liters > 0 order by id
      """)
    expect milk.filter_map(row => row[0]) == office.held.map(
      it => "{it.paper.load_id} {it.paper.farm_id} S{it.paper.barcode} {it.liters}"
    )
  })
}
