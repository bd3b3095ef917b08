// Runs generated histories on both the server and a plain model, and compares every statement. The
// model is written from SPEC.md and NOTES.md, and calls none of the server's code.
import json
import keys { KeyChecks }
import time { Date, YearMonth }
import server/scenarios { Reply, TestClient, kill, start }
import ./pricing { Euros }
import ./scene {
  accept, admin, await_statements, new_user, post_collection, post_load, reject, with_cooperative,
}

with scenarios, Keys, KeyChecks = scene.fake_keys()

// ## What's generated

// The model counts months and days from 2026-11-01. The four months have all ended.
const first_day = Date { year: 2026, month: 11, day: 1 }
const month_ends = [30, 61, 92, 120]

type Farm = Int where 1 <= it <= 2
type Day = Int where 0 <= it < 120
type Which = Int where 0 <= it < 8
type Liters = Int where 1 <= it <= 100_000
type Hundredths = Int where 1 <= it <= 2000
type Cents = Int where 0 <= it <= 10_000
type Millicents = Int where 0 <= it <= 100_000
type VatHundredths = Int where 0 <= it <= 3000
type BillCents = Int where 1 <= it <= 100_000_000
type FirstMonth = Int where -1 <= it <= 4
type Two = Decimal(2)
type Five = Decimal(5)

data Tested { fat: Hundredths, protein: Hundredths }
data Prices { protein: Cents, fat: Cents, charge: Cents, levy: Millicents, vat: VatHundredths }
data Stop { farm: Farm, liters: Liters, tested: Tested? }
data Bill { farm: Farm, cents: BillCents, from_month: FirstMonth, per_month: BillCents? }

// A new amount is often within a cent of what's been taken, since a lower one is refused.
type Nudge = Int where -1 <= it <= 1
type NewAmount = exactly(BillCents) | taken_plus(Nudge)
data Mend { amount: NewAmount? = none, per_month: BillCents?? = none, wording: Which? = none }

type Event =
  | load(Day, Stop, Stop)
  | test(Which, Tested)
  | verdict(Which, Bool)
  | withdraw(Which)
  | intake(Which, is_rejected: Bool)
  | release(Which)
  | mend_docket(Which, Liters)
  | cancel(Which)
  | reprice(Which, Prices)
  | register(Farm, Day?)
  | charge(Bill)
  | mend_charge(Which, Mend)
  | cancel_charge(Which)
  | crash

type Events = List<Event> where it.size <= 11

// ## The model
// Its sums of money are in cents.

// What a line tells a farmer of one collection. `averaged` is in the order of ids.
data Told {
  liters: Int,
  basis: Text,
  contents: Tested? = none,
  averaged: List<Int> = [],
  cents: Int = 0,
  levy: Int = 0,
  vat: Int = 0,
}

data Milk {
  id: Int,
  sample: Text,
  load_id: Int,
  farm: Int,
  day: Int,
  liters: Int,
  tested: Tested? = none,
  passed: Bool? = none,
  is_rejected: Bool = false,
  is_released: Bool = false,
  // It's none before its first statement.
  told: Told? = none,
  // The tests that the last line which paid it named, and whether a later one held or rejected it.
  paid_on: List<Int> = [],
  was_held: Bool = false,
  // A statement has had an estimate from its test.
  is_named: Bool = false,
}

fn Milk.is_deleted(self) -> Bool { @liters == 0 and @told is none and not @is_named }

data Charge {
  id: Int,
  bill: Bill,
  description: Text,
  owed: Int,
  taken: Int = 0,
  is_canceled: Bool = false,
}

data Model {
  milk: List<Milk> = [],
  prices: List<Prices>,
  charges: List<Charge> = [],
  // These two go by the farm's id.
  debts: List<Int> = [0, 0, 0],
  registered_from: List<Day?> = [none, none, none],
}

fn Model.tests_for(self, milk: Milk) -> List<Milk> {
  own = @milk.filter(
    it => it.farm == milk.farm and it.tested is not none and it.passed != some(false)
  )
  recent = own.filter(it => milk.day - 29 <= it.day <= milk.day)
  kept = recent.filter(
    it => (milk.told is some(told) and told.averaged.has(it.id))
      or (milk.was_held and milk.paid_on.has(it.id))
  )
  if not kept.is_empty() { return kept }
  if not recent.is_empty() { return recent }
  own.filter(it => own.all(other => (it.day - milk.day).abs() <= (other.day - milk.day).abs()))
}

fn rounded(top: Int, bottom: Int) -> Int {
  top / bottom + if top % bottom * 2 >= bottom { 1 } else { 0 }
}

fn Model.worth(self, milk: Milk) -> Told {
  liters = milk.liters
  if liters == 0 { return Told { liters, basis: "canceled" } }
  if milk.is_rejected and not (milk.passed else milk.is_released) {
    return Told { liters, basis: if milk.passed is none { "awaiting_verdict" } else { "rejected" } }
  }

  sources = if milk.tested is none { @tests_for(milk) } else { [copy milk] }
  tests = sources.filter_map(it => it.tested)
  if tests.is_empty() { return Told { liters, basis: "awaiting_test" } }

  fat = rounded(tests.sum(it => it.fat), tests.size)
  protein = rounded(tests.sum(it => it.protein), tests.size)
  price = @prices[month_ends.count(end => end <= milk.day)]
  millionths =
    milk.liters * (103 * (fat * price.fat + protein * price.protein) - 1_000_000 * price.charge)
  cents = rounded(max(millionths, 0), 1_000_000)
  is_registered = @registered_from[milk.farm] is some(day) and milk.day >= day
  Told {
    liters,
    basis: if milk.tested is none { "estimated" } else { "tested" },
    contents: Tested { fat, protein },
    averaged: if milk.tested is none { sources.map(it => it.id) } else { [] },
    cents,
    levy: min(rounded(liters * price.levy, 1000), cents),
    vat: if is_registered { 0 } else { rounded(cents * price.vat, 10_000) },
  }
}

// What a line adds to its collection's value, levy and VAT, and what it tells the farmer.
data Line { collection_id: Int, cents: Int, levy: Int, vat: Int, told: Told }

// `taken` is negative for a refund.
data Charged { charge_id: Int, taken: Int, owed: Int, description: Text }

data Totals {
  brought_forward: Int,
  collections: Int,
  corrections: Int,
  vat: Int,
  levies: Int,
  charges: Int,
  payment: Int,
  carried_forward: Int,
}

// What a farm's statement says. Its lines are in the order of their collections' ids.
data Said { new: List<Line>, corrections: List<Line>, charges: List<Charged>, totals: Totals }

// Returns none if the farm gets no statement.
fn Model.close(edit self, farm: Int, month: Int) -> Said? {
  (new, corrections) = @state_milk(farm, month)
  refunds = @refund_charges(farm)
  lines = new + corrections
  if lines.is_empty() and refunds.is_empty() { return none }

  brought_forward = -@debts[farm]
  earned = lines.sum(line => line.cents + line.vat - line.levy)
  available = brought_forward + earned - refunds.sum(refund => refund.taken)
  taken = @take_charges(farm, month, available)
  balance = available - taken.sum(charged => charged.taken)
  @debts[farm] = max(-balance, 0)

  charges = refunds + taken
  totals = Totals {
    brought_forward,
    collections: new.sum(line => line.cents),
    corrections: corrections.sum(line => line.cents),
    vat: lines.sum(line => line.vat),
    levies: lines.sum(line => line.levy),
    charges: charges.sum(charged => charged.taken),
    payment: max(balance, 0),
    carried_forward: min(balance, 0),
  }

  Said { new, corrections, charges, totals }
}

// Returns the lines for new collections, and the corrections.
fn Model.state_milk(edit self, farm: Int, month: Int) -> (List<Line>, List<Line>) {
  var new = List<Line>(), corrections = List<Line>()
  for at in 0..@milk.size {
    milk = copy @milk[at]
    if milk.farm != farm or milk.day >= month_ends[month] or milk.is_deleted() { continue }
    now = @worth(milk)
    if milk.told is none {
      new.push(milk.line_for(now))
    } else if milk.told != some(now) {
      corrections.push(milk.line_for(now))
    }

    @milk[at].remember(now)
    for edit source in @milk {
      if now.averaged.has(source.id) { source.is_named = true }
    }
  }

  (new, corrections)
}

fn Milk.line_for(self, now: Told) -> Line {
  Line {
    collection_id: @id,
    cents: now.cents - (@told?.cents else 0),
    levy: now.levy - (@told?.levy else 0),
    vat: now.vat - (@told?.vat else 0),
    told: now,
  }
}

fn Milk.remember(edit self, now: Told) {
  if now.basis is "tested" | "estimated" {
    @paid_on = now.averaged
    @was_held = false
  }

  if now.basis is "awaiting_verdict" | "rejected" { @was_held = true }
  @told = now
}

fn Model.refund_charges(edit self, farm: Int) -> List<Charged> {
  var refunds = List<Charged>()
  for edit charge in @charges {
    if charge.bill.farm != farm or not charge.is_canceled or charge.taken == 0 { continue }
    refunds.push(charge.shown(-charge.taken))
    charge.taken = 0
  }

  refunds
}

fn Model.take_charges(edit self, farm: Int, month: Int, available: Int) -> List<Charged> {
  var charged = List<Charged>(), left = available
  for from_month in -1..=month {
    for edit charge in @charges {
      if charge.bill.farm != farm or charge.bill.from_month != from_month { continue }
      if left <= 0 or charge.owed == 0 { continue }
      taken = min(min(charge.owed, left), charge.bill.per_month else left)
      charge.taken += taken
      charge.owed -= taken
      left -= taken
      charged.push(charge.shown(taken))
    }
  }

  charged
}

fn Charge.shown(self, taken: Int) -> Charged {
  Charged { charge_id: @id, taken, owed: @owed, description: @description }
}

// ## Events, which each happen to both the server and the model

fn date_of(day: Int) -> Date { first_day.plus_days(day) else panic("that's a date") }

fn month_name(month: Int) -> YearMonth {
  first_day.year_month().plus_months(month) else panic("that's a month")
}

fn send_price(month: Int, price: Prices) {
  body = json.object()
    .put("protein_per_kg", Two.units(price.protein))
    .put("fat_per_kg", Two.units(price.fat))
    .put("charge_per_liter", Two.units(price.charge))
    .put("levy_per_liter", Five.units(price.levy))
    .put("vat_percent", Two.units(price.vat))
  expect admin().put("/months/{month_name(month)}/price", body.finish()).status() == 200
}

fn Model.apply(edit self, event: Event) {
  match event {
    :load(day, first, second) => @load(day, [first, second])
    :test(which, tested) => if @live_milk(which) is some(at) { @milk[at].take_test(tested) }
    :verdict(which, passed) => if @live_milk(which) is some(at) { @milk[at].take_verdict(passed) }
    :withdraw(which) => if @live_milk(which) is some(at) { @milk[at].withdraw_result() }
    :intake(which, is_rejected) => if @live_milk(which) is some(at) {
      @take_in(@milk[at].load_id, is_rejected)
    }
    :release(which) => if @live_milk(which) is some(at) { @milk[at].release() }
    :mend_docket(which, liters) => if @live_milk(which) is some(at) { @milk[at].mend(liters) }
    :cancel(which) => if @live_milk(which) is some(at) { @milk[at].cancel() }
    :reprice(which, price) => @reprice(which % 4, price)
    :register(farm, day) => @register(farm, day)
    :charge(bill) => @charge(bill)
    :mend_charge(which, mend) => if @any_charge(which) is some(at) { @charges[at].mend(mend) }
    :cancel_charge(which) => if @any_charge(which) is some(at) { @charges[at].cancel() }
    :crash => {
      kill()
      start([])
    }
  }
}

// Returns the position of a collection that isn't canceled, if there is one.
fn Model.live_milk(self, which: Which) -> Int? {
  live = List.filled_by(@milk.size, at => at).filter(at => @milk[at].liters > 0)
  if live.is_empty() { none } else { live[which % live.size] }
}

fn Model.any_charge(self, which: Which) -> Int? {
  if @charges.is_empty() { none } else { which % @charges.size }
}

fn Model.load(edit self, day: Day, stops: [Stop]) {
  load_id = post_load(admin(), 1, "{date_of(day)}").int_at("id")
  for stop in stops {
    sample: Text = "S{@milk.size}"
    reply = post_collection(admin(), load_id, stop.farm, stop.liters, sample)
    if @milk.count(it => it.farm == stop.farm and it.day == day and it.liters > 0) == 10 {
      expect reply.text_at("code") == "too_many_collections"
      continue
    }

    var milk = Milk {
      id: reply.int_at("id"),
      sample,
      load_id,
      farm: stop.farm,
      day,
      liters: stop.liters,
    }

    if stop.tested is some(tested) { milk.take_test(tested) }
    @milk.push(milk)
  }
}

fn Model.take_in(edit self, load_id: Int, is_rejected: Bool) {
  if is_rejected { reject(load_id) } else { accept(load_id, 5000) }
  for edit milk in @milk {
    if milk.load_id == load_id { milk.is_rejected = is_rejected }
  }
}

fn Model.reprice(edit self, month: Int, price: Prices) {
  send_price(month, price)
  @prices[month] = price
}

fn Model.register(edit self, farm: Farm, day: Day?) {
  date: Text = if day is some(first) { json.quote("{date_of(first)}") } else { "null" }
  expect admin().put("/farms/{farm}/vat", `{"registered_from":` + date + `}`).status() == 200
  @registered_from[farm] = day
}

fn Model.charge(edit self, bill: Bill) {
  reply = scene.post_charge(
    "C{@charges.size}",
    Euros.units(bill.cents),
    "{month_name(bill.from_month)}",
    bill.per_month.map(cents => Euros.units(cents)),
    bill.farm,
  )
  description = "Feed C{@charges.size}"
  @charges.push(Charge { id: reply.int_at("id"), bill, description, owed: bill.cents })
}

data MendBody is json.Json { amount: Two?, per_month: Two??, description: Text? }

fn Charge.mend(edit self, mend: Mend) {
  cents: BillCents? = match mend.amount {
    none => none
    some(:exactly(sum)) => some(sum)
    some(:taken_plus(nudge)) => BillCents.of(@taken + nudge)
  }

  body = MendBody {
    amount: cents.map(it => Two.units(it)),
    per_month: if mend.per_month is some(sent) {
      some(sent.map(it => Two.units(it)))
    } else {
      none
    },
    description: mend.wording.map(it => "Wording {it}"),
  }

  answer = scene.answer_of(admin().patch("/charges/{@id}", json.encode(body)))
  if @is_canceled {
    expect answer == "canceled"
  } else if cents is some(whole) and whole < @taken {
    expect answer == "below_taken"
  } else {
    expect answer == "200"
    if cents is some(whole) {
      @owed += whole - @bill.cents
      @bill.cents = whole
    }

    if mend.per_month is some(installment) { @bill.per_month = installment }
    if body.description is some(text) { @description = text }
  }
}

fn Charge.cancel(edit self) {
  expect admin().delete("/charges/{@id}").status() == 204
  @is_canceled = true
  @owed = 0
}

fn Milk.take_test(edit self, tested: Tested) {
  (fat, protein) = (pricing.Hundredths.units(tested.fat), pricing.Hundredths.units(tested.protein))
  scene.send_result(@sample, fat, protein: protein)
  @tested = tested
}

fn Milk.take_verdict(edit self, passed: Bool) {
  scene.send_result(@sample, passed: passed)
  @passed = passed
}

fn Milk.withdraw_result(edit self) {
  has_result = @tested is not none or @passed is not none
  expect admin().delete("/results/{@sample}").status() == if has_result { 204 } else { 404 }
  @tested = none
  @passed = none
}

fn Milk.release(edit self) {
  is_held = @is_rejected and @passed is none
  expect admin().post("/collections/{@id}/release", "").status() == if is_held { 200 } else { 409 }
  if is_held { @is_released = true }
}

fn Milk.mend(edit self, liters: Liters) {
  body = json.object().put("liters", liters).finish()
  expect admin().patch("/collections/{@id}", body).status() == 200
  @liters = liters
}

fn Milk.cancel(edit self) {
  expect admin().delete("/collections/{@id}").status() == 204
  @liters = 0
  @tested = none
}

// ## Reading what the server said

fn hundredths_at(reply: Reply, path: Str) -> Int {
  (Two.read(reply.json_at(path)) else panic("that's a number")).units
}

fn told_at(statement: Reply, path: Str) -> Told {
  var told = Told {
    liters: statement.int_at("{path}.liters"),
    basis: statement.text_at("{path}.basis"),
    averaged: json.decode<List<Int>>(statement.json_at("{path}.estimated_from")).sorted(),
    cents: hundredths_at(statement, "{path}.value"),
    levy: hundredths_at(statement, "{path}.levy"),
    vat: hundredths_at(statement, "{path}.vat"),
  }

  if statement.json_at("{path}.fat") != "null" {
    told.contents = Tested {
      fat: hundredths_at(statement, "{path}.fat"),
      protein: hundredths_at(statement, "{path}.protein"),
    }
  }

  told
}

fn line_at(statement: Reply, path: Str) -> Line {
  Line {
    collection_id: statement.int_at("{path}.collection_id"),
    cents: hundredths_at(statement, "{path}.amount"),
    levy: hundredths_at(statement, "{path}.levy"),
    vat: hundredths_at(statement, "{path}.vat"),
    told: told_at(statement, "{path}.valuation"),
  }
}

fn lines_in(statement: Reply, kind: Str) -> List<Line> {
  List
    .filled_by(statement.int_at("lines.size"), at => Text("lines.{at}"))
    .filter(path => statement.text_at("{path}.kind") == kind)
    .map(path => line_at(statement, path))
    .sorted_by(line => line.collection_id)
}

fn charges_at(reply: Reply, path: Str, id_field: Str) -> List<Charged> {
  List.filled_by(reply.int_at("{path}.size"), at => Charged {
    charge_id: reply.int_at("{path}.{at}.{id_field}"),
    taken: hundredths_at(reply, "{path}.{at}.taken"),
    owed: hundredths_at(reply, "{path}.{at}.owed"),
    description: reply.text_at("{path}.{at}.description"),
  })
}

fn totals_in(statement: Reply) -> Totals {
  Totals {
    brought_forward: hundredths_at(statement, "totals.brought_forward"),
    collections: hundredths_at(statement, "totals.collections"),
    corrections: hundredths_at(statement, "totals.corrections"),
    vat: hundredths_at(statement, "totals.vat"),
    levies: hundredths_at(statement, "totals.levies"),
    charges: hundredths_at(statement, "totals.charges"),
    payment: hundredths_at(statement, "totals.payment"),
    carried_forward: hundredths_at(statement, "totals.carried_forward"),
  }
}

fn said_to(farmer: TestClient, month: Int) -> Said? {
  listed = farmer.get("/statements?month={month_name(month)}")
  if listed.int_at("items.size") == 0 { return none }
  expect listed.int_at("items.size") == 1
  statement = farmer.get("/statements/{listed.int_at("items.0.id")}")
  said = Said {
    new: lines_in(statement, "collection"),
    corrections: lines_in(statement, "correction"),
    charges: charges_at(statement, "charges", "charge_id"),
    totals: totals_in(statement),
  }

  expect said.new.size + said.corrections.size == statement.int_at("lines.size")
  said
}

// ## The tests

fn compare_with_model(loads: [(Day, Stop, Stop)], months: [Events], bills: [Bill] = []) {
  with_cooperative(() => {
    farmers = [new_user("aoife", :farmer, 1), new_user("brid", :farmer, 2)]
    var model = Model {
      prices: List.filled_by(4, at => Prices {
        protein: 700 + at,
        fat: 450,
        charge: 4,
        levy: 350 + at,
        vat: 450 + at,
      }),
    }

    for month, price in model.prices { send_price(month, price) }

    // The first close needs milk in its month, and this farm is no part of the model.
    _ = scene.new_load("{first_day}", [(3, "FIRST")])
    for (day, first, second) in loads { model.apply(:load(day / 2, first, second)) }
    for bill in bills { model.apply(:charge(bill)) }
    var issued = List<(Int, Int, Said?)>()
    for month, events in months {
      for event in events { model.apply(event) }
      expect scene.post_close("{month_name(month)}").status() == 202
      await_statements("{month_name(month)}")
      for farm in 1..=2 {
        said = model.close(farm, month)
        expect said_to(farmers[farm - 1], month) == said
        issued.push((farm, month, said))
        expect charges_at(farmers[farm - 1].get("/charges"), "items", "id")
          == model.charges
            .filter(charge => charge.bill.farm == farm)
            .map(charge => charge.shown(charge.taken))
      }
    }

    // Nothing that came later has changed a statement.
    for (farm, month, said) in issued { expect said_to(farmers[farm - 1], month) == said }

    // All that a statement has or names can still be looked up.
    for milk in model.milk {
      expect farmers[milk.farm - 1].get("/collections/{milk.id}").status()
        == if milk.is_deleted() { 404 } else { 200 }
    }
  })
}

test "every statement agrees with a plain model" (
  loads: [(Day, Stop, Stop); 3],
  months: [Events; 4],
  bills: [Bill; 3],
) {
  set_time_limit(10m)
  compare_with_model(loads, months, bills)
}

// A generated history seldom comes back to one estimate month after month.
test "an estimate follows its tests as they're corrected, failed, withdrawn or canceled" {
  (thin, rich) = (Tested { fat: 401, protein: 330 }, Tested { fat: 450, protein: 361 })
  untested = Stop { farm: 1, liters: 1000, tested: none }
  second_is_lost: Event = each(:verdict(1, false), :withdraw(1), :cancel(1))
  compare_with_model(
    [],
    [
      [
        :load(5, Stop { ..untested, tested: thin }, Stop { ..untested, tested: rich }),
        :load(7, untested, untested),
      ],
      [:test(0, rich), :test(2, thin)],
      [second_is_lost],
      [:withdraw(0)],
    ],
  )
}

test "a stand-in follows the nearest test, and a recent one, as each comes and goes" {
  untested = Stop { farm: 1, liters: 1000, tested: none }
  other = Stop { ..untested, farm: 2 }
  (thin, rich) = (Tested { fat: 401, protein: 330 }, Tested { fat: 450, protein: 361 })
  recent_is_lost: Event = each(:verdict(0, false), :withdraw(0), :cancel(0))
  compare_with_model(
    [],
    [
      [
        :load(3, untested, other),
        :load(5, untested, other),
        :load(6, untested, other),
        :load(20, Stop { ..untested, tested: rich }, other),
      ],
      [:test(4, thin)],
      [:test(0, rich)],
      [recent_is_lost],
    ],
  )
}

test "a collection that only an old estimate names is kept, until and after its own month" {
  untested = Stop { farm: 1, liters: 1000, tested: none }
  tested = Stop { ..untested, tested: Tested { fat: 401, protein: 330 } }
  var months: List<Events> = [
    [:load(5, untested, Stop { ..untested, farm: 2 }), :load(each(35, 95), tested, tested)],
    [:test(0, Tested { fat: 450, protein: 361 })],
    [],
    [],
  ]
  months[each(1..4)].push(:cancel(2))
  compare_with_model([], months)
}

// The last collection is paid on the first's test, which goes, and comes back with another.
test "an estimate that lost all of its tests gets them back only if its milk was withheld" {
  untested = Stop { farm: 1, liters: 1000, tested: none }
  (thin, rich) = (Tested { fat: 401, protein: 330 }, Tested { fat: 450, protein: 361 })
  (goes, held, cleared) = (Event.withdraw(0), Event.intake(3, true), Event.verdict(3, true))
  between: List<Events> = each(
    [[goes], []],
    [[goes], [held]],
    [[held], [goes, cleared]],
    [[held], [:verdict(3, false)]],
    [[held], [:test(3, rich), cleared]],
  )
  compare_with_model(
    [],
    [
      [:load(5, Stop { ..untested, tested: thin }, untested), :load(7, untested, untested)],
      between[0],
      between[1],
      [:test(0, thin), :test(1, rich), :withdraw(3), cleared],
    ],
  )
}

test "a hold no longer counts once its milk has been paid again" {
  untested = Stop { farm: 1, liters: 1000, tested: none }
  (thin, rich) = (Tested { fat: 401, protein: 330 }, Tested { fat: 450, protein: 361 })
  compare_with_model(
    [],
    [
      [
        :load(5, Stop { ..untested, tested: thin }, untested),
        :load(7, untested, untested),
        :intake(3, true),
      ],
      [:verdict(3, true)],
      [:withdraw(0)],
      [:test(0, thin), :test(1, rich)],
    ],
  )
}

test "a docket over a farm's daily limit is on no statement, however late it comes" {
  stop = Stop { farm: 1, liters: 1, tested: none }
  late: Event = :load(0, stop, stop)
  compare_with_model([(0, stop, stop); 3], [[], [late], [late, late], []])
}

test "a refund that's less than a debt, or more, pays that before another charge" {
  stop = Stop { farm: 1, liters: 1000, tested: Tested { fat: 400, protein: 330 } }
  bill = Bill { farm: 1, cents: each(10_000, 60_000), from_month: 0, per_month: none }
  compare_with_model(
    [(0, stop, stop)],
    [[], [:cancel(0)], [:cancel_charge(0)], [:register(1, 0), :cancel_charge(1)]],
    [bill, Bill { ..bill, cents: 100_000 }],
  )
}

test "a charge is mended to about what it has taken, raised again, and then canceled" {
  stop = Stop { farm: 1, liters: 1000, tested: Tested { fat: 400, protein: 330 } }
  bill = Bill { farm: 1, cents: 200_000, from_month: 0, per_month: 30_000 }
  lowered = Mend { amount: :taken_plus(each(-1, 0, 1)), wording: 1 }
  raised = Mend { amount: :exactly(100_000), per_month: some(none), wording: 2 }
  compare_with_model(
    [(0, stop, stop)],
    [
      [],
      [:load(35, stop, stop), :mend_charge(0, lowered)],
      [:load(65, stop, stop), :mend_charge(0, raised)],
      [:cancel_charge(0), :mend_charge(0, lowered)],
    ],
    [bill, bill],
  )
}
