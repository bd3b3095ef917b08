// The tables, and the rules that the database keeps about them, whichever route, job or program
// writes. The steps below are a history, so some of them make a rule that a later one drops. Each
// of those is marked "Dropped", with what replaced it.
//
// These are the rules in force, apart from the keys and checks in each table's own definition. A
// star marks one that a trigger now checks, under the name of the rule that it replaced.
//
// Closing a month
//   month_begins_open                   A month is closed only by an update.
//   month_stays_closed                  It's never reopened or renamed.
//   closed_month_is_kept                Nor is it deleted.
//   close_lists_every_farm              Closing it lists every farm as due.
//   due_farm_stays_listed               An entry on that list keeps its farm and its month.
//   farm_with_milk_gets_a_statement *   A farm stays listed until its milk is on a statement.
//   canceled_charge_is_refunded         It also stays until it has its refunds.
//
// A statement
//   statement_is_for_a_closed_month
//   statements_come_in_order            It comes after its farm's last one.
//   debt_is_brought_forward             It brings forward what that one carried forward.
//   no_collection_is_missed *           It leaves out no milk from its month or before.
//   statement_adds_up                   Its collections and corrections are its lines' sums.
//   levies_and_vat_add_up               So are its levies and its VAT.
//   charges_add_up                      Its charges are the sum of its deductions.
//   payment_adds_up                     Its payment and its debt follow from those totals.
//   charges_cause_no_debt               It takes for no charge if it carries a debt forward.
//   statement_never_changes, statement_is_kept
//
// A line
//   line_has_a_known_kind               It's a collection or a correction.
//   collection_is_stated_once           No collection is introduced twice.
//   line_adds_each_difference           A collection's lines sum to its value, levy and VAT.
//   milk_has_its_own_months_rates *     It has its docket's day and liters, and that month's rates.
//   line_follows_its_own_sample *       Its basis and any test are those of its load and sample.
//   estimate_averages_own_tests *       An estimate averages the farm's own tests that it names.
//   levy_and_vat_follow_the_rates       Those follow its rates and the farm's VAT registration.
//   line_comes_with_its_statement, line_never_changes, line_is_kept
//
// A charge, and a deduction, which is what one statement took for it or refunded
//   charge_keeps_its_place              It keeps its id, farm, reference and first month.
//   amount_covers_what_was_taken        Its amount is never lowered below what's been taken.
//   canceled_charge_is_final, charge_is_kept
//   deduction_fits_its_charge           It's within the amount and the installment, and isn't
//                                       early. For a canceled charge, it's a whole refund.
//   deduction_comes_with_its_statement, deduction_is_final, deduction_is_kept
//
// A collection
//   changed_barcode_is_withdrawn        It gives up a barcode only if its docket is remembered.
//   deleted_docket_is_withdrawn         The same goes for deleting it.
//   named_collection_is_kept            It isn't deleted if an estimate names it.
//
// An account
//   admin_has_no_stored_token

import server/db
import server/db_rules
import server/idempotency_sql
import server/jobs_sql

pub type Migrations {}

// At startup the server runs any of these that it hasn't run before. To change a table, add a step
// at the end, and never edit or move one that has run.
pub Migrations is db.Schema {
  steps = [
    db.app_id("8a3d41f8552fd9a2"),
    idempotency_sql.create_table,
    db.step(
      "create_farm",
      """
        create table farm (
          id bigserial primary key,
          supplier_number text not null unique,
          name text not null)
        """,
    ),
    db.step(
      "create_account",
      """
        create table account (
          id bigserial primary key,
          name text not null,
          role text not null,
          farm_id bigint references farm,
          token_hash bytea unique,
          constraint only_farmers_have_farms check ((role = 'farmer') = (farm_id is not null)));
        insert into account (name, role) values ('admin', 'manager')
        """,
    ),
    db.step(
      "create_tanker_and_load",
      """
        create table tanker (id bigserial primary key, registration text not null unique);
        create table load (
          id bigserial primary key,
          tanker_id bigint not null references tanker,
          driver_id bigint not null references account,
          day date not null);
        create index load_by_tanker on load (tanker_id, day, id);
        create index load_by_driver on load (driver_id, day, id);
        create index load_by_day on load (day, id);
        create table intake (
          load_id bigint primary key references load,
          outcome text not null,
          liters bigint check (liters > 0),
          constraint accepted_is_measured check (outcome = 'rejected' or liters is not null))
        """,
    ),
    db.step(
      "create_collection",
      """
        create table collection (
          id bigserial primary key,
          load_id bigint not null references load,
          farm_id bigint not null references farm,
          liters bigint not null check (liters between 0 and 100000),
          sample text unique,
          constraint milk_has_a_sample check ((liters > 0) = (sample is not null)));
        create index collection_by_load on collection (load_id, id);
        create index collection_by_farm on collection (farm_id, id)
        """,
    ),
    // A result has no foreign key to its collection, since it may be the first of the two to come.
    db.step(
      "create_lab_result",
      """
        create table lab_result (
          id bigserial primary key,
          sample text not null unique,
          passed boolean,
          fat numeric(4, 2) check (fat between 0.01 and 20),
          protein numeric(4, 2) check (protein between 0.01 and 20),
          constraint tested_together check ((fat is null) = (protein is null)))
        """,
    ),
    db.step(
      "add_release",
      """
        alter table collection add column is_released boolean not null default false
        """,
    ),
    db.step(
      "create_month",
      """
        create table month (
          id text primary key check (id ~ '^[0-9][0-9][0-9][0-9]-[0-9][0-9]$'),
          protein_per_kg numeric(7, 4) not null check (protein_per_kg between 0 and 100),
          fat_per_kg numeric(7, 4) not null check (fat_per_kg between 0 and 100),
          charge_per_liter numeric(7, 4) not null check (charge_per_liter between 0 and 100))
        """,
    ),
    jobs_sql.create_calls_table,
    db.step(
      "create_statement",
      """
        alter table month add column is_closed boolean not null default false;
        create table due_statement (
          id bigserial primary key,
          farm_id bigint not null unique references farm,
          month text not null references month,
          due_at timestamptz not null default now());
        create index on due_statement (due_at, id);
        create table statement (
          id bigserial primary key,
          farm_id bigint not null references farm,
          month text not null references month,
          issued_at timestamptz not null default now(),
          brought_forward numeric(18, 2) not null,
          collections numeric(18, 2) not null,
          corrections numeric(18, 2) not null,
          payment numeric(18, 2) not null,
          carried_forward numeric(18, 2) not null,
          unique (farm_id, month),
          unique (id, farm_id));
        create index statement_by_month on statement (month, id);
        alter table collection add unique (id, farm_id);
        create table statement_line (
          statement_id bigint not null,
          collection_id bigint not null,
          farm_id bigint not null,
          kind text not null,
          day date not null,
          amount numeric(18, 2) not null,
          liters bigint not null,
          basis text not null,
          fat numeric(4, 2),
          protein numeric(4, 2),
          estimated_from bigint[] not null,
          protein_per_kg numeric(7, 4) not null,
          fat_per_kg numeric(7, 4) not null,
          charge_per_liter numeric(7, 4) not null,
          value numeric(18, 2) not null,
          primary key (statement_id, collection_id),
          foreign key (statement_id, farm_id) references statement (id, farm_id),
          foreign key (collection_id, farm_id) references collection (id, farm_id));
        create index line_by_collection on statement_line (collection_id, statement_id);
        create index line_by_farm on statement_line (farm_id)
        """,
    ),
    // `payment_adds_up` has since gained more totals. Today's is in `add_statement_charges`.
    db.step(
      "constrain_statements",
      """
        create unique index collection_is_stated_once on statement_line (collection_id)
          where kind = 'collection';
        alter table statement add constraint payment_adds_up check (
          payment = greatest(brought_forward + collections + corrections, 0)
          and carried_forward = least(brought_forward + collections + corrections, 0))
        """,
    ),
    // Dropped. The trigger in `check_statements_by_trigger` checks the same.
    db_rules.on_insert(
      "no_collection_is_missed",
      "statement",
      """
        not exists (
          select 1 from collection join load on load.id = collection.load_id
          where collection.farm_id = new.farm_id
            and to_char(load.day, 'YYYY-MM') <= new.month
            and not exists (
              select 1 from statement_line line
              where line.collection_id = collection.id and line.kind = 'collection'))
        """,
    ),
    // Dropped for `line_adds_each_difference`, which also covers the levy and VAT.
    db_rules.on_insert(
      "line_adds_the_difference",
      "statement_line",
      """
        new.value = (
          select sum(line.amount) from statement_line line
          where line.collection_id = new.collection_id and line.statement_id <= new.statement_id)
        """,
    ),
    // Dropped for `estimate_averages_own_tests`, which also checks the average, and is now in
    // `check_statements_by_trigger`.
    db_rules.on_insert(
      "estimate_uses_own_tests",
      "statement_line",
      """
        (new.basis = 'estimated') = (cardinality(new.estimated_from) > 0)
        and cardinality(new.estimated_from) = (
          select count(*) from collection join lab_result on lab_result.sample = collection.sample
          where collection.id = any(new.estimated_from)
            and collection.farm_id = new.farm_id
            and lab_result.fat is not null)
        """,
    ),
    db_rules.always(
      "statement_adds_up",
      "statement",
      """
        collections = (
          select coalesce(sum(amount), 0) from statement_line
          where statement_id = statement.id and kind = 'collection')
        and corrections = (
          select coalesce(sum(amount), 0) from statement_line
          where statement_id = statement.id and kind = 'correction')
        """,
    ),
    db_rules.on_update("statement_never_changes", "statement", "false"),
    db_rules.on_delete("statement_is_kept", "statement", "false"),
    db_rules.on_update("line_never_changes", "statement_line", "false"),
    db_rules.on_delete("line_is_kept", "statement_line", "false"),
    // In Postgres, now() is when the transaction began. So no later one can add a line.
    db_rules.on_insert(
      "line_comes_with_its_statement",
      "statement_line",
      "(select issued_at from statement where id = new.statement_id) = now()",
    ),
    // The rules about closing a month give each farm that has milk a statement for it. A single
    // `always` can't say that, since milk that's recorded afterward rightly waits for the next.
    db_rules.on_insert("month_begins_open", "month", "not new.is_closed"),
    db_rules.on_update(
      "month_stays_closed",
      "month",
      """
        not old.is_closed or (new.is_closed and new.id = old.id)
        """,
    ),
    db_rules.on_delete("closed_month_is_kept", "month", "not old.is_closed"),
    db_rules.on_update(
      "close_lists_every_farm",
      "month",
      """
        old.is_closed or not new.is_closed or not exists (
          select 1 from farm where not exists (
            select 1 from due_statement due where due.farm_id = farm.id and due.month = new.id))
        """,
    ),
    db_rules.on_update(
      "due_farm_stays_listed",
      "due_statement",
      """
        new.farm_id = old.farm_id and new.month = old.month
        """,
    ),
    // Dropped. The trigger in `check_due_farms_by_trigger` checks the same.
    db_rules.on_delete(
      "farm_with_milk_gets_a_statement",
      "due_statement",
      """
        exists (select 1 from statement where farm_id = old.farm_id and month = old.month)
        or not exists (
          select 1 from collection join load on load.id = collection.load_id
          where collection.farm_id = old.farm_id
            and to_char(load.day, 'YYYY-MM') <= old.month
            and not exists (
              select 1 from statement_line line
              where line.collection_id = collection.id and line.kind = 'collection'))
        """,
    ),
    db_rules.always(
      "debt_is_brought_forward",
      "statement",
      """
        brought_forward = coalesce(
          (select earlier.carried_forward from statement earlier
            where earlier.farm_id = statement.farm_id and earlier.month < statement.month
            order by earlier.month desc limit 1),
          0)
        """,
    ),
    // A debt is passed on in the order of months, and a collection's lines are added up in the
    // order of ids. So a new statement has to be its farm's latest by both.
    db_rules.on_insert(
      "statements_come_in_order",
      "statement",
      """
        not exists (
          select 1 from statement other
          where other.farm_id = new.farm_id and (other.id > new.id or other.month > new.month))
        """,
    ),
    db_rules.on_insert(
      "statement_is_for_a_closed_month",
      "statement",
      "(select is_closed from month where id = new.month)",
    ),
    // Dropped. The trigger in `check_statements_by_trigger` checks the same.
    db_rules.on_insert(
      "estimate_averages_own_tests",
      "statement_line",
      """
        case when new.basis <> 'estimated' then cardinality(new.estimated_from) = 0 else (
          select count(*) = cardinality(new.estimated_from)
            and round(avg(lab_result.fat), 2) = new.fat
            and round(avg(lab_result.protein), 2) = new.protein
          from collection join lab_result on lab_result.sample = collection.sample
          where collection.id = any(new.estimated_from)
            and collection.farm_id = new.farm_id
            and lab_result.fat is not null
            and lab_result.passed is not false) end
        """,
    ),
    db_rules.drop("estimate_uses_own_tests"),
    // Dropped for `milk_has_its_own_months_rates`, which also covers the levy and VAT, and is now
    // in `check_statements_by_trigger`.
    db_rules.on_insert(
      "milk_has_its_own_months_price",
      "statement_line",
      """
        exists (
          select 1 from collection
          join load on load.id = collection.load_id
          join month on month.id = to_char(new.day, 'YYYY-MM')
          where collection.id = new.collection_id
            and collection.liters = new.liters
            and load.day = new.day
            and month.is_closed
            and month.protein_per_kg = new.protein_per_kg
            and month.fat_per_kg = new.fat_per_kg
            and month.charge_per_liter = new.charge_per_liter)
        """,
    ),
    // Dropped. The trigger in `check_statements_by_trigger` checks the same.
    db_rules.on_insert(
      "line_follows_its_own_sample",
      "statement_line",
      """
        (select case
            when collection.liters = 0 then new.basis = 'canceled'
            when intake.outcome = 'rejected' and not lab_result.passed then new.basis = 'rejected'
            when intake.outcome = 'rejected' and lab_result.passed is null
              and not collection.is_released then new.basis = 'awaiting_verdict'
            when lab_result.fat is null then new.basis in ('estimated', 'awaiting_test')
            else new.basis = 'tested' and new.fat = lab_result.fat
              and new.protein = lab_result.protein
          end
        from collection
        left join intake on intake.load_id = collection.load_id
        left join lab_result on lab_result.sample = collection.sample
        where collection.id = new.collection_id)
        """,
    ),
    // A line of any other kind would be in neither of its statement's totals.
    db.step(
      "constrain_line_kinds",
      """
        alter table statement_line add constraint line_has_a_known_kind
          check (kind in ('collection', 'correction')) not valid
        """,
    ),
    // So changing ADMIN_TOKEN ends all access to the admin's account.
    db.step(
      "admin_has_no_stored_token",
      """
        update account set token_hash = null where id = 1;
        alter table account add constraint admin_has_no_stored_token
          check (id <> 1 or token_hash is null)
        """,
    ).ignorable(),
    db.step(
      "create_withdrawn_docket",
      """
        create table withdrawn_docket (
          load_id bigint not null references load,
          farm_id bigint not null references farm,
          sample text not null,
          primary key (load_id, farm_id, sample))
        """,
    ),
    // So no route can free a barcode in a way that lets its docket come back.
    db_rules.on_update(
      "changed_barcode_is_withdrawn",
      "collection",
      """
        old.sample is null or old.sample is not distinct from new.sample or exists (
          select 1 from withdrawn_docket
          where load_id = old.load_id and farm_id = old.farm_id and sample = old.sample)
        """,
    ),
    db_rules.on_delete(
      "deleted_docket_is_withdrawn",
      "collection",
      """
        old.sample is null or exists (
          select 1 from withdrawn_docket
          where load_id = old.load_id and farm_id = old.farm_id and sample = old.sample)
        """,
    ),
    // An older build would leave levies and VAT off its statements, so it must not start.
    db.step(
      "add_month_levy_and_vat",
      """
        alter table month
          add column levy_per_liter numeric(6, 5) not null default 0
            check (levy_per_liter between 0 and 1),
          add column vat_percent numeric(4, 2) not null default 0
            check (vat_percent between 0 and 30)
        """,
    ).block_rollback(),
    db.step(
      "add_line_rates",
      """
        alter table statement_line
          add column levy_per_liter numeric(6, 5) not null default 0,
          add column vat_percent numeric(4, 2) not null default 0
        """,
    ),
    db.step(
      "add_line_levy_and_vat",
      """
        alter table statement_line
          add column levy numeric(18, 2) not null default 0,
          add column vat numeric(18, 2) not null default 0,
          add column levy_added numeric(18, 2) not null default 0,
          add column vat_added numeric(18, 2) not null default 0
        """,
    ),
    db.step(
      "add_statement_levies_and_vat",
      """
        alter table statement
          add column vat numeric(18, 2) not null default 0,
          add column levies numeric(18, 2) not null default 0,
          drop constraint payment_adds_up,
          add constraint payment_adds_up check (
            payment = greatest(brought_forward + collections + corrections + vat - levies, 0)
            and carried_forward
              = least(brought_forward + collections + corrections + vat - levies, 0))
        """,
    ),
    db.step("add_vat_registration", "alter table farm add column registered_from date"),
    // A rule about lines costs a query for every line, so this one covers all three sums.
    db_rules.on_insert(
      "line_adds_each_difference",
      "statement_line",
      """
        (select sum(line.amount) = new.value
            and sum(line.levy_added) = new.levy
            and sum(line.vat_added) = new.vat
          from statement_line line
          where line.collection_id = new.collection_id and line.statement_id <= new.statement_id)
        """,
    ),
    db_rules.drop("line_adds_the_difference"),
    // Dropped. The trigger in `check_statements_by_trigger` checks the same.
    db_rules.on_insert(
      "milk_has_its_own_months_rates",
      "statement_line",
      """
        exists (
          select 1 from collection
          join load on load.id = collection.load_id
          join month on month.id = to_char(new.day, 'YYYY-MM')
          where collection.id = new.collection_id
            and collection.liters = new.liters
            and load.day = new.day
            and month.is_closed
            and month.protein_per_kg = new.protein_per_kg
            and month.fat_per_kg = new.fat_per_kg
            and month.charge_per_liter = new.charge_per_liter
            and month.levy_per_liter = new.levy_per_liter
            and month.vat_percent = new.vat_percent)
        """,
    ),
    db_rules.drop("milk_has_its_own_months_price"),
    // These two run once for each statement, since its lines all come with it and never change.
    db_rules.on_insert(
      "levy_and_vat_follow_the_rates",
      "statement",
      """
        not exists (
          select 1 from statement_line where statement_id = new.id and (
            levy <> least(round(liters * levy_per_liter, 2), value)
            or vat <> case
              when day >= (select registered_from from farm where id = new.farm_id) then 0
              else round(value * vat_percent / 100, 2) end))
        """,
    ),
    db_rules.on_insert(
      "levies_and_vat_add_up",
      "statement",
      """
        (select coalesce(sum(levy_added), 0) = new.levies and coalesce(sum(vat_added), 0) = new.vat
          from statement_line where statement_id = new.id)
        """,
    ),
    db.step(
      "create_charge",
      """
        create table charge (
          id bigserial primary key,
          farm_id bigint not null references farm,
          reference text not null unique,
          description text not null,
          amount numeric(18, 2) not null check (amount between 0.01 and 1000000),
          from_month text not null check (from_month ~ '^[0-9][0-9][0-9][0-9]-(0[1-9]|1[0-2])$'),
          per_month numeric(18, 2) check (per_month between 0.01 and 1000000),
          is_canceled boolean not null default false,
          unique (farm_id, id))
        """,
    ),
    // Each row is what one statement took for one charge, or refunded.
    db.step(
      "create_deduction",
      """
        create table deduction (
          statement_id bigint not null,
          charge_id bigint not null,
          farm_id bigint not null,
          taken numeric(18, 2) not null check (taken <> 0),
          owed numeric(18, 2) not null check (owed >= 0),
          primary key (statement_id, charge_id),
          foreign key (statement_id, farm_id) references statement (id, farm_id),
          foreign key (farm_id, charge_id) references charge (farm_id, id));
        create index deduction_by_charge on deduction (charge_id, statement_id)
        """,
    ),
    db.step(
      "add_statement_charges",
      """
        alter table statement
          add column charges numeric(18, 2) not null default 0,
          drop constraint payment_adds_up,
          add constraint payment_adds_up check (
            payment
              = greatest(brought_forward + collections + corrections + vat - levies - charges, 0)
            and carried_forward
              = least(brought_forward + collections + corrections + vat - levies - charges, 0))
        """,
    ).block_rollback(),
    // Dropped once a charge could be mended, for `charge_keeps_its_place`,
    // `canceled_charge_is_final` and `amount_covers_what_was_taken`.
    db_rules.on_update(
      "charge_is_only_canceled",
      "charge",
      """
        new.id = old.id and new.farm_id = old.farm_id and new.reference = old.reference
        and new.description = old.description and new.amount = old.amount
        and new.from_month = old.from_month and new.per_month is not distinct from old.per_month
        and (new.is_canceled or not old.is_canceled)
        """,
    ),
    db_rules.on_delete("charge_is_kept", "charge", "false"),
    // Dropped, so that `add_deduction_description` could fill a column. `deduction_is_final` is the
    // same rule.
    db_rules.on_update("deduction_never_changes", "deduction", "false"),
    db_rules.on_delete("deduction_is_kept", "deduction", "false"),
    db_rules.on_insert(
      "deduction_comes_with_its_statement",
      "deduction",
      "(select issued_at from statement where id = new.statement_id) = now()",
    ),
    // `owed` can't be negative, so no more than the amount is taken. A refund leaves nothing taken,
    // and can't be of €0, so there's never a second.
    db_rules.on_insert(
      "deduction_fits_its_charge",
      "deduction",
      """
        (select case when charge.is_canceled then sum(deduction.taken) = 0 and new.owed = 0
            else new.owed = charge.amount - sum(deduction.taken)
              and new.taken between 0 and coalesce(charge.per_month, charge.amount)
              and charge.from_month <= (select month from statement where id = new.statement_id)
          end
        from charge join deduction on deduction.charge_id = charge.id
        where charge.id = new.charge_id and deduction.statement_id <= new.statement_id
        group by charge.id)
        """,
    ),
    db_rules.on_insert(
      "charges_add_up",
      "statement",
      "new.charges = (select coalesce(sum(taken), 0) from deduction where statement_id = new.id)",
    ),
    db_rules.on_insert(
      "charges_cause_no_debt",
      "statement",
      """
        new.carried_forward = 0
        or not exists (select 1 from deduction where statement_id = new.id and taken > 0)
        """,
    ),
    db_rules.on_delete(
      "canceled_charge_is_refunded",
      "due_statement",
      """
        not exists (
          select 1 from charge where charge.farm_id = old.farm_id and charge.is_canceled
            and (select sum(taken) from deduction where charge_id = charge.id) <> 0)
        """,
    ),
    // A statement keeps its own copy of each description. No charge has been mended before this
    // step, so the copies are what was issued. An older build would show the charge's instead.
    db_rules.drop("deduction_never_changes"),
    db.step(
      "add_deduction_description",
      """
        alter table deduction add column description text;
        update deduction set description = charge.description
          from charge where charge.id = deduction.charge_id;
        alter table deduction alter column description set not null
        """,
    ).block_rollback(),
    db_rules.on_update("deduction_is_final", "deduction", "false"),
    db_rules.on_update(
      "charge_keeps_its_place",
      "charge",
      """
        new.id = old.id and new.farm_id = old.farm_id and new.reference = old.reference
        and new.from_month = old.from_month
        """,
    ),
    db_rules.on_update(
      "canceled_charge_is_final",
      "charge",
      """
        not old.is_canceled or (
          new.is_canceled and new.description = old.description and new.amount = old.amount
          and new.per_month is not distinct from old.per_month)
        """,
    ),
    // Only a lower amount reads the deductions, so a cancellation doesn't conflict with a close.
    db_rules.on_update(
      "amount_covers_what_was_taken",
      "charge",
      """
        new.amount >= old.amount
        or new.amount >= (select coalesce(sum(taken), 0) from deduction where charge_id = new.id)
        """,
    ),
    db_rules.drop("charge_is_only_canceled"),
    // These two triggers check the five rules that are starred at the top of this file. The proofs
    // begin with a farm's ledger, but these look at the rows themselves, and so catch a slip in
    // reading it.
    //
    // They can't be left to db_rules. They read loads or results, which have no farm, so it would
    // have every write of milk take turns with every statement. A trigger takes no lock, and what
    // changes after its check goes on the next statement.
    //
    // Triggers fire in order of name, so this one follows db_rules' own, and has their locks.
    db.step(
      "check_statements_by_trigger",
      """
        create function statement_fits_its_milk() returns trigger language plpgsql
          set search_path from current set enable_seqscan = off set jit = off
          set plan_cache_mode = force_generic_plan
        as $$
        declare broken text := case
          when exists (
            select 1 from collection join load on load.id = collection.load_id
            where collection.farm_id = new.farm_id
              and to_char(load.day, 'YYYY-MM') <= new.month
              and not exists (
                select 1 from statement_line line
                where line.collection_id = collection.id and line.kind = 'collection'))
          then 'no_collection_is_missed'

          when exists (
            select 1 from statement_line line where line.statement_id = new.id and (
              case when line.basis <> 'estimated' then cardinality(line.estimated_from) = 0 else (
                select count(*) = cardinality(line.estimated_from)
                  and round(avg(lab_result.fat), 2) = line.fat
                  and round(avg(lab_result.protein), 2) = line.protein
                from collection join lab_result on lab_result.sample = collection.sample
                where collection.id = any(line.estimated_from)
                  and collection.farm_id = line.farm_id
                  and lab_result.fat is not null
                  and lab_result.passed is not false) end) is not true)
          then 'estimate_averages_own_tests'

          when exists (
            select 1 from statement_line line where line.statement_id = new.id and (
              select case
                  when collection.liters = 0 then line.basis = 'canceled'
                  when intake.outcome = 'rejected' and not lab_result.passed
                    then line.basis = 'rejected'
                  when intake.outcome = 'rejected' and lab_result.passed is null
                    and not collection.is_released then line.basis = 'awaiting_verdict'
                  when lab_result.fat is null then line.basis in ('estimated', 'awaiting_test')
                  else line.basis = 'tested' and line.fat = lab_result.fat
                    and line.protein = lab_result.protein
                end
              from collection
              left join intake on intake.load_id = collection.load_id
              left join lab_result on lab_result.sample = collection.sample
              where collection.id = line.collection_id) is not true)
          then 'line_follows_its_own_sample'

          when exists (
            select 1 from statement_line line where line.statement_id = new.id and (
              select collection.liters = line.liters
                and load.day = line.day
                and month.is_closed
                and month.protein_per_kg = line.protein_per_kg
                and month.fat_per_kg = line.fat_per_kg
                and month.charge_per_liter = line.charge_per_liter
                and month.levy_per_liter = line.levy_per_liter
                and month.vat_percent = line.vat_percent
              from collection
              join load on load.id = collection.load_id
              join month on month.id = to_char(line.day, 'YYYY-MM')
              where collection.id = line.collection_id) is not true)
          then 'milk_has_its_own_months_rates'
        end;
        begin
          if broken is not null then
            raise check_violation using constraint = broken,
              message = 'the transaction would break the rule ' || broken;
          end if;
          return null;
        end $$;
        create constraint trigger statement_fits_its_milk after insert on statement
          deferrable initially deferred for each row execute function statement_fits_its_milk()
        """,
    ),
    db.step(
      "check_due_farms_by_trigger",
      """
        create function farm_with_milk_gets_a_statement() returns trigger language plpgsql
          set search_path from current set enable_seqscan = off set jit = off
          set plan_cache_mode = force_generic_plan
        as $$
        begin
          if not exists (select 1 from statement where farm_id = old.farm_id and month = old.month)
            and exists (
              select 1 from collection join load on load.id = collection.load_id
              where collection.farm_id = old.farm_id
                and to_char(load.day, 'YYYY-MM') <= old.month
                and not exists (
                  select 1 from statement_line line
                  where line.collection_id = collection.id and line.kind = 'collection'))
          then
            raise check_violation using constraint = tg_name,
              message = 'the transaction would break the rule ' || tg_name;
          end if;
          return null;
        end $$;
        create constraint trigger farm_with_milk_gets_a_statement after delete on due_statement
          deferrable initially deferred
          for each row execute function farm_with_milk_gets_a_statement()
        """,
    ),
    // The two triggers above go on checking these.
    db_rules.drop("no_collection_is_missed"),
    db_rules.drop("estimate_averages_own_tests"),
    db_rules.drop("line_follows_its_own_sample"),
    db_rules.drop("milk_has_its_own_months_rates"),
    db_rules.drop("farm_with_milk_gets_a_statement"),
    // A foreign key keeps a line's own collection, but can't cover an array.
    db_rules.on_delete(
      "named_collection_is_kept",
      "collection",
      """
        not exists (
          select 1 from statement_line line
          where line.farm_id = old.farm_id and old.id = any(line.estimated_from))
        """,
    ),
  ]
}
