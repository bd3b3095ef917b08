// Who is calling, and which rows they may reach. A statement can only take a table from one of
// these functions, so a handler can't forget the rule.

import error
import json { Json }
import keys
import sql { Everyone, Row, Rows, Writable }
import time { Date, YearMonth }
import server/auth
import server/db { Tx }
import server/http { SignedIn }
import server/jobs_sql
import server/row
import server/row_ids { Id }
import server/tables
import server/verbs
import ./loads
import ./pricing { Euros, Percent }

// ## Callers

pub type Role = farmer | driver | creamery | lab | manager
pub Role is Json
pub Role is Row

data Account is Row { id: Int, role: Role, farm_id: Int? }

// The migration that creates the accounts adds this one, which is a manager.
pub const admin_id = 1

// The token that a request came with. The admin's is a setting. Every other is stored, as its hash.
pub type Bearer { account_id: Int, token_hash: [u8; 32]? }

fn Bearer.account_name(self) -> Text { "{@account_id}" }

pub fn sign_in(request: http.SignInRequest, admin_token: keys.Key) -> auth.SignIn<Bearer> {
  proof = auth.verify_key("ADMIN_TOKEN", request.bearer(), admin_token) catch e {
    return auth.key_unavailable(e)
  }

  if proof is not none {
    return auth.by_proof_lookup_with_id(
      proof,
      _ => :found(Bearer { account_id: admin_id, token_hash: none }, Int(Role.manager)),
      Bearer.account_name,
    )
  }

  auth.by_hash_with_id(request.bearer(), find_bearer, Bearer.account_name)
}

fn find_bearer(take token_hash: [u8; 32]) -> auth.LookupResult<Bearer> {
  owner = Accounts.whole().find_by_token<Account>("token_hash", token_hash) else return :unknown
  :found(Bearer { account_id: owner.id, token_hash }, Int(owner.role))
}

// Anyone who has an account. What they see depends on their role.
pub check User { pub readonly id: Int, role: Role, farm_id: Int? }

pub User is verbs.Caller<Bearer> {
  checks = ["account"]
  fn admit(take by: SignedIn<Bearer>, _: (), edit tx: Tx) -> User {
    admit_any_of(edit tx, by, Role.all)
  }
}

pub check Manager { pub readonly user: User }

pub Manager is verbs.Caller<Bearer> {
  checks = ["manager"]
  fn admit(take by: SignedIn<Bearer>, _: (), edit tx: Tx) -> Manager {
    Manager { user: admit_any_of(edit tx, by, [:manager]) }
  }
}

// A manager may do the work of each of these roles too, as when a docket comes in on paper.
pub check Driver { pub readonly user: User }

pub Driver is verbs.Caller<Bearer> {
  checks = ["driver or manager"]
  fn admit(take by: SignedIn<Bearer>, _: (), edit tx: Tx) -> Driver {
    Driver { user: admit_any_of(edit tx, by, [:driver, :manager]) }
  }
}

pub check Creamery { pub readonly user: User }

pub Creamery is verbs.Caller<Bearer> {
  checks = ["creamery or manager"]
  fn admit(take by: SignedIn<Bearer>, _: (), edit tx: Tx) -> Creamery {
    Creamery { user: admit_any_of(edit tx, by, [:creamery, :manager]) }
  }
}

pub check Lab {}

pub Lab is verbs.Caller<Bearer> {
  checks = ["lab or manager"]
  fn admit(take by: SignedIn<Bearer>, _: (), edit tx: Tx) -> Lab {
    _ = admit_any_of(edit tx, by, [:lab, :manager])
    Lab {}
  }
}

// A token can end after `sign_in` has found it, so this looks again in the request's transaction.
fn admit_any_of(edit tx: Tx, by: SignedIn<Bearer>, roles: [Role]) -> User {
  var holders = Accounts.rows()
  if by.id.token_hash is some(hash) { holders = holders.where("token_hash = {hash}") }
  account =
    tx.find<Account>(holders, by.id.account_id) else fail error.new(401, code: "token_ended")
  if not roles.has(account.role) { fail error.forbidden() }
  User { id: account.id, role: account.role, farm_id: account.farm_id }
}

// Who may see a farm's results, charges and statements.
pub spec fn may_see(user: User, farm_id: Int) -> Bool {
  user.role == :manager or (user.role == :farmer and user.farm_id == some(farm_id))
}

// A proof can't see which rows a query returns, so a handler checks each before it replies. It
// panics, since only a bug in the query could bring another farm's row here.
pub fn confirm_visible(user: User, farm_id: Int) {
  claim may_see(user, farm_id)

  match user.role {
    :manager => {}
    :farmer if user.farm_id == some(farm_id) => {}
    else => panic("a query returned a row that its caller may not see")
  }
}

// ## Accounts

pub type Accounts {}

Accounts is tables.Shared {
  name = "account"
  fixed = ["role", "farm_id"]
}

pub Accounts is row_ids.Table {
  Key = Int
  fn column() -> row_ids.Column { Accounts.whole().ids_in("id") }
}

pub fn editable_accounts(_: Manager) -> Writable<Accounts, Everyone> { Accounts.rows() }

// ## Farms

pub type Farms {}
Farms is tables.Shared { name = "farm" }

pub Farms is row_ids.Table {
  Key = Int
  fn column() -> row_ids.Column { Farms.whole().ids_in("id") }
}

pub fn editable_farms(_: Manager) -> Writable<Farms, Everyone> { Farms.rows() }

pub fn visible_farms(user: User) -> Rows<Farms> {
  match user.role {
    :manager | :driver | :creamery => Farms.rows().read_only()
    :farmer => Farms.rows().where("id = {user.farm_id}").read_only()
    :lab => fail error.forbidden()
  }
}

// ## Tankers and their loads

// Only those who handle tankers see them.
fn check_handles_loads(user: User) {
  match user.role {
    :manager | :driver | :creamery => {}
    :farmer | :lab => fail error.forbidden()
  }
}

pub type Tankers {}
Tankers is tables.Shared { name = "tanker" }

pub Tankers is row_ids.Table {
  Key = Int
  fn column() -> row_ids.Column { Tankers.whole().ids_in("id") }
}

pub fn editable_tankers(_: Manager) -> Writable<Tankers, Everyone> { Tankers.rows() }

pub fn visible_tankers(user: User) -> Rows<Tankers> {
  check_handles_loads(user)
  Tankers.rows().read_only()
}

pub type Loads {}

Loads is tables.Shared {
  name = "load"
  fixed = ["day"]
}

fn loads_of(user: User) -> Writable<Loads, Everyone> {
  check_handles_loads(user)
  if user.role == :driver { Loads.rows().where("driver_id = {user.id}") } else { Loads.rows() }
}

pub fn editable_loads(driver: Driver) -> Writable<Loads, Everyone> { loads_of(driver.user) }
pub fn visible_loads(user: User) -> Rows<Loads> { loads_of(user).read_only() }

pub type Intakes {}
Intakes is tables.Shared { name = "intake" }

pub fn editable_intakes(_: Creamery) -> Writable<Intakes, Everyone> { Intakes.rows() }

pub fn visible_intakes(user: User) -> Rows<Intakes> {
  check_handles_loads(user)
  Intakes.rows().read_only()
}

// ## Collections

pub type Collections {}

Collections is tables.Shared {
  name = "collection"
  fixed = ["load_id", "farm_id"]
}

pub Collections is row_ids.Table {
  Key = Int
  fn column() -> row_ids.Column { Collections.whole().ids_in("id") }
}

fn collections_carried_for(user: User) -> Writable<Collections, Everyone> {
  check_handles_loads(user)
  if user.role != :driver { return Collections.rows() }
  Collections.rows().where("load_id in (select load.id from {loads_of(user)})")
}

pub fn collections_editable_by_driver(driver: Driver) -> Writable<Collections, Everyone> {
  collections_carried_for(driver.user)
}

pub fn collections_editable_by_manager(_: Manager) -> Writable<Collections, Everyone> {
  Collections.rows()
}

// These are what the drivers recorded, without the lab's results.
pub fn collections_on_loads(user: User) -> Rows<Collections> {
  collections_carried_for(user).read_only()
}

// It counts those on every driver's loads, apart from any that are canceled.
pub fn count_collections(_: Driver, edit tx: Tx, farm_id: Int, day: Date) -> Int {
  row.required(tx.one<Int>("""
    select count(*) from {Collections.rows()} join {Loads.rows()} on load.id = collection.load_id
    where collection.farm_id = {farm_id} and load.day = {day} and collection.liters > 0
    """))
}

pub fn is_sample_held(_: Driver, edit tx: Tx, sample: Str) -> Bool {
  tx.one<Int>("select id from {Collections.rows()} where sample = {sample}") is not none
}

// Each row is a load, a farm and a barcode that a collection had, until a manager canceled it or
// changed its barcode.
pub type WithdrawnDockets {}
WithdrawnDockets is tables.Shared { name = "withdrawn_docket" }

pub fn editable_withdrawn_dockets(_: Manager) -> Writable<WithdrawnDockets, Everyone> {
  WithdrawnDockets.rows()
}

// Whether a driver is sending a docket that has been recorded before. A manager is free to.
//
// It looks at the collections too, since their unique index isn't enough. That goes by the latest
// rows, so it would let in a docket that was withdrawn after this transaction began.
pub fn is_resent(driver: Driver, edit tx: Tx, load_id: Int, farm_id: Int, sample: Str) -> Bool {
  if driver.user.role == :manager { return false }
  row.required(tx.one<Bool>("""
    select exists (
      select 1 from (
        select load_id, farm_id, sample from {Collections.rows()}
        union all select load_id, farm_id, sample from {WithdrawnDockets.rows()}) docket
      where docket.load_id = {load_id} and docket.farm_id = {farm_id} and docket.sample = {sample})
    """))
}

// ## Lab results

pub type Results {}

Results is tables.Shared {
  name = "lab_result"
  fixed = ["sample"]
}

pub Results is row_ids.Table {
  Key = Int
  fn column() -> row_ids.Column { Results.whole().ids_in("id") }
}

pub fn editable_results(_: Lab) -> Writable<Results, Everyone> { Results.rows() }

// The lab knows a sample only by its barcode, and not by its farm.
pub fn unmatched_results(_: Lab) -> Rows<Results> {
  Results.rows()
    .where(
      "not exists (select 1 from {Collections.rows()} where collection.sample = lab_result.sample)"
    )
    .read_only()
}

// ## Collections that are matched to their intakes and results

pub data Matched {
  id: Id<Collections>,
  farm_id: Int,
  load_id: Int,
  day: Date,
  liters: Int,
  sample: Text?,
  load_status: loads.Status,
  is_released: Bool,
  passed: Bool?,
  fat: Percent?,
  protein: Percent?,
}

pub Matched is Json { writes_null = true }
pub Matched is Row

fn all_matched() -> Rows<Matched> {
  """
    select collection.*, load.day, coalesce(intake.outcome, 'awaiting_intake') as load_status,
      lab_result.passed, lab_result.fat, lab_result.protein
    from {Collections.rows()}
    join {Loads.rows()} on load.id = collection.load_id
    left join {Intakes.rows()} on intake.load_id = collection.load_id
    left join {Results.rows()} on lab_result.sample = collection.sample
    """
}

pub fn visible_matches(user: User) -> Rows<Matched> {
  claim succeeds == (user.role is :farmer | :manager)

  match user.role {
    :manager => all_matched()
    :farmer => all_matched().where("farm_id = {user.farm_id}")
    :driver | :creamery | :lab => fail error.forbidden()
  }
}

// ## Months

pub type Months {}
Months is tables.Shared { name = "month" }

pub fn editable_months(_: Manager) -> Writable<Months, Everyone> { Months.rows() }

// The prices are no secret within the cooperative.
pub fn months() -> Rows<Months> { Months.rows().read_only() }

// ## Charges

pub type Charges {}

Charges is tables.Shared {
  name = "charge"
  fixed = ["farm_id", "reference", "from_month"]
}

pub Charges is row_ids.Table {
  Key = Int
  fn column() -> row_ids.Column { Charges.whole().ids_in("id") }
}

pub fn editable_charges(_: Manager) -> Writable<Charges, Everyone> { Charges.rows() }

// `taken` is what statements have taken for it, less refunds.
pub data ChargeBalance {
  id: Id<Charges>,
  farm_id: Int,
  reference: Text,
  description: Text,
  amount: Euros,
  from_month: YearMonth,
  per_month: Euros?,
  is_canceled: Bool,
  taken: Euros,
  owed: Euros,
}

pub ChargeBalance is Json { writes_null = true }
pub ChargeBalance is Row

fn all_charges() -> Rows<ChargeBalance> {
  """
    select charge.*, so_far.taken,
      case when charge.is_canceled then 0 else charge.amount - so_far.taken end as owed
    from {Charges.rows()}, lateral (
      select coalesce(sum(deduction.taken), 0) as taken from {Deductions.rows()}
      where deduction.charge_id = charge.id) so_far
    """
}

pub fn visible_charges(user: User) -> Rows<ChargeBalance> {
  claim succeeds == (user.role is :farmer | :manager)

  match user.role {
    :manager => all_charges()
    :farmer => all_charges().where("farm_id = {user.farm_id}")
    :driver | :creamery | :lab => fail error.forbidden()
  }
}

// ## Statements

// Each row is a farm whose statement for a closed month hasn't been issued yet.
pub type DueStatements {}
DueStatements is tables.Shared { name = "due_statement" }

pub fn due_statements() -> Rows<DueStatements> { DueStatements.rows().read_only() }

pub fn editable_due_statements(_: Manager) -> Writable<DueStatements, Everyone> {
  DueStatements.rows()
}

pub type Statements {}
Statements is tables.Shared { name = "statement" }

pub type Lines {}
Lines is tables.Shared { name = "statement_line" }

pub type Deductions {}
Deductions is tables.Shared { name = "deduction" }

pub fn visible_statements(user: User) -> Rows<Statements> {
  claim succeeds == (user.role is :farmer | :manager)

  match user.role {
    :manager => Statements.rows().read_only()
    :farmer => Statements.rows().where("farm_id = {user.farm_id}").read_only()
    :driver | :creamery | :lab => fail error.forbidden()
  }
}

pub fn visible_lines(user: User) -> Rows<Lines> {
  claim succeeds == (user.role is :farmer | :manager)

  Lines.rows()
    .where("statement_id in (select statement.id from {visible_statements(user)})")
    .read_only()
}

pub fn visible_deductions(user: User) -> Rows<Deductions> {
  claim succeeds == (user.role is :farmer | :manager)

  Deductions.rows()
    .where("statement_id in (select statement.id from {visible_statements(user)})")
    .read_only()
}

// ## The job that issues statements
// It has no caller, so package.stet lets only issuing.stet use these.

pub fn due_times() -> jobs_sql.Times<DueStatements, tables.Nobody> {
  jobs_sql.times(DueStatements.whole(), "due_at", key: "id")
}

// One farm's rows.
pub data Books {
  farm: Writable<Farms, Everyone>,
  due: Writable<DueStatements, Everyone>,
  matches: Rows<Matched>,
  charges: Rows<ChargeBalance>,
  statements: Writable<Statements, Everyone>,
  lines: Writable<Lines, Everyone>,
  deductions: Writable<Deductions, Everyone>,
}

pub fn books_of(farm_id: Int) -> Books {
  Books {
    farm: Farms.rows().where("id = {farm_id}"),
    due: DueStatements.rows().where("farm_id = {farm_id}"),
    matches: all_matched().where("farm_id = {farm_id}"),
    charges: all_charges().where("farm_id = {farm_id}"),
    statements: Statements.rows().where("farm_id = {farm_id}"),
    lines: Lines.rows().where("farm_id = {farm_id}"),
    deductions: Deductions.rows().where("farm_id = {farm_id}"),
  }
}
