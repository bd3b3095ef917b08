// Helpers for the tests that run the real server beside an empty database, on a simulated network
// and clock. The clock starts on 2027-03-01.
import json
import keys { FakeKeys }
import server/db { Schema }
import server/scenarios { Reply, TestClient, as_user, becomes_true }
import server/test_db
import ./access { Role }
import ./database
import ./main
import ./pricing { Euros, Percent, Price }

const admin_token: Str = "the admin's token for tests"

// The test database accepts any client, so its password is empty.
pub fn fake_keys() -> FakeKeys {
  FakeKeys.with_keys([("DATABASE_URL", "".bytes), ("ADMIN_TOKEN", admin_token.bytes)])
}

pub fn with_server(scene: fn()) { test_db.run(main.main, database.Migrations.steps, scene) }

pub fn with_token(name: Str, token: Str) -> TestClient {
  as_user(name).with_header("authorization", "Bearer {token}")
}

pub fn admin() -> TestClient { with_token("admin", admin_token) }

pub fn new_farm(number: Str) -> Int {
  body = json.object().put("supplier_number", number).put("name", "Farm {number}").finish()
  admin().post("/farms", body).int_at("id")
}

data NewAccount is json.Json { name: Text, role: Role, farm_id: Int? }

pub fn new_user(name: Str, role: Role, farm_id: Int? = none) -> TestClient {
  id = admin().post("/accounts", json.encode(NewAccount { name, role, farm_id })).int_at("id")
  with_token(name, admin().post("/accounts/{id}/token", "").text_at("token"))
}

pub fn new_tanker(registration: Str) -> Int {
  admin().post("/tankers", json.object().put("registration", registration).finish()).int_at("id")
}

pub fn post_load(driver: TestClient, tanker_id: Int, day: Str) -> Reply {
  driver.post("/loads", json.object().put("tanker_id", tanker_id).put("day", day).finish())
}

pub fn accept(load_id: Int, liters: Int) {
  body = json.object().put("outcome", "accepted").put("liters", liters).finish()
  expect admin().put("/loads/{load_id}/intake", body).status() == 200
}

pub fn reject(load_id: Int) {
  expect admin().put("/loads/{load_id}/intake", `{"outcome":"rejected"}`).status() == 200
}

pub fn post_collection(
  driver: TestClient,
  load_id: Int,
  farm_id: Int,
  liters: Int,
  sample: Str,
) -> Reply {
  body = json.object().put("farm_id", farm_id).put("liters", liters).put("sample", sample).finish()
  driver.post("/loads/{load_id}/collections", body)
}

// Returns the code of a 409, or else the status.
pub fn answer_of(reply: Reply) -> Text {
  if reply.status() == 409 { reply.text_at("code") } else { "{reply.status()}" }
}

pub fn change_barcode(collection_id: Int, sample: Str) -> Reply {
  admin().patch("/collections/{collection_id}", json.object().put("sample", sample).finish())
}

data Report is json.Json { sample: Text, passed: Bool?, fat: Percent?, protein: Percent? }

pub fn send_result(
  sample: Str,
  fat: Percent? = none,
  passed: Bool? = none,
  protein: Percent = 3.5,
) {
  report = Report { sample, passed, fat, protein: if fat is none { none } else { some(protein) } }
  expect admin().post("/results", json.encode(report)).status() == 200
}

// Records a load that has 1,000 liters for each farm and sample, and returns its id.
pub fn new_load(day: Str, stops: [(Int, Str)], tanker_id: Int = 1) -> Int {
  load_id = post_load(admin(), tanker_id, day).int_at("id")
  for (farm_id, sample) in stops {
    expect post_collection(admin(), load_id, farm_id, 1000, sample).status() == 201
  }

  load_id
}

// Starts with one tanker, and the farms 1 to 3.
pub fn with_cooperative(scene: fn()) {
  with_server(() => {
    expect new_tanker("T1") == 1
    for id in 1..=3 { expect new_farm("10{id}") == id }
    scene()
  })
}

// Returns one field from each of a page's items.
pub fn column(page: Reply, field: Str) -> List<Text> {
  List.filled_by(page.int_at("items.size"), at => page.text_at("items.{at}.{field}"))
}

// Each point of fat in 1,000 liters is worth €103, and nothing else counts.
pub const fat_only_price = Price { protein_per_kg: 0, fat_per_kg: 10, charge_per_liter: 0 }

// 1,000 liters with 4% fat and 3.3% protein are worth €383.33, and bring just that.
pub const untaxed_price = Price { protein_per_kg: 7, fat_per_kg: 4.5, charge_per_liter: 0.04 }

// Those liters also have €17.25 of VAT and a levy of €3.50, so they bring €397.08.
pub const taxed_price = Price { ..untaxed_price, levy_per_liter: 0.0035, vat_percent: 4.5 }

pub fn set_price(month: Str, price: Price = fat_only_price) {
  expect admin().put("/months/{month}/price", json.encode(price)).status() == 200
}

pub fn post_close(month: Str) -> Reply { admin().post("/months/{month}/close", "") }

pub fn await_statements(month: Str) {
  expect becomes_true(5m, () => admin().get("/months/{month}").int_at("farms_waiting") == 0)
}

// Prices the month, closes it, and waits for its statements.
pub fn close_month(month: Str, price: Price = fat_only_price) {
  set_price(month, price)
  expect post_close(month).status() == 202
  await_statements(month)
}

// Records 1,000 liters with 4% fat and 3.3% protein, on a load of their own.
pub fn collect_standard(day: Str, farm_id: Int = 1) {
  sample: Text = "{farm_id}-{day}"
  _ = new_load(day, [(farm_id, sample)])
  send_result(sample, 4, protein: 3.3)
}

pub fn has_statement(farm_id: Int, month: Str) -> Bool {
  admin().get("/statements?farm_id={farm_id}&month={month}").int_at("items.size") > 0
}

pub fn statement_of(farm_id: Int, month: Str) -> Reply {
  id = admin().get("/statements?farm_id={farm_id}&month={month}").int_at("items.0.id")
  admin().get("/statements/{id}")
}

// Returns the named fields of the object at `path`, with spaces between them.
pub fn fields_at(reply: Reply, path: Str, fields: Str) -> Text {
  fields.words().map(field => reply.json_at("{path}.{field}").replace(`"`, "")).join(" ")
}

// Returns the same for each object in a list.
pub fn rows_at(reply: Reply, path: Str, fields: Str) -> List<Text> {
  List.filled_by(reply.int_at("{path}.size"), at => fields_at(reply, "{path}.{at}", fields))
}

pub fn totals_of(farm_id: Int, month: Str, fields: Str) -> Text {
  fields_at(statement_of(farm_id, month), "totals", fields)
}

pub const line_summary: Str = "kind collection_id valuation.basis amount"

pub fn lines_of(farm_id: Int, month: Str, fields: Str = line_summary) -> List<Text> {
  rows_at(statement_of(farm_id, month), "lines", fields)
}

data NewCharge is json.Json {
  reference: Text,
  description: Text,
  amount: Euros,
  from_month: Text,
  per_month: Euros?,
}

pub fn post_charge(
  reference: Str,
  amount: Euros,
  from_month: Str = "2026-01",
  per_month: Euros? = none,
  farm_id: Int = 1,
) -> Reply {
  charge = NewCharge { reference, description: "Feed {reference}", amount, from_month, per_month }
  admin().post("/farms/{farm_id}/charges", json.encode(charge))
}
