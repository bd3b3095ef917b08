# Milk Collection Statements

A dairy cooperative's HTTP service, on Postgres. Drivers record each farm's liters and a sample's barcode, the creamery measures each load, and the lab reports days later or never. The service matches the three, prices the milk by its fat and protein, and gives each farm a monthly statement. A missing test is paid on the farm's recent average, and corrected on the next statement. A statement adds flat-rate VAT, and takes off levies and the farm's charges, so its payment is what goes to the bank. [NOTES.md](NOTES.md) has the rules.

## Running it
It needs Postgres 14 or later.

    stet build
    export ADMIN_TOKEN=$(openssl rand -hex 16)
    kit/bin/with-database tmp/main &

That serves http://127.0.0.1:8080 on a development database. In production, build with `stet release`, and set `DATABASE_URL`, `ADMIN_TOKEN`, and if needed `HOST`, `PORT` and `HOSTS` (the names that it answers to). Several copies can share a database. Each uses up to 16 connections for requests, or `SQL_POOL`, and four more to issue statements.

Once it prints `ready`, this pays a farm for two collections, of which one has no result yet:

    api() { curl -s -X "$1" "127.0.0.1:8080$2" -H "Authorization: Bearer $ADMIN_TOKEN" ${3:+--json} ${3:+"$3"}; echo; }
    api POST /farms '{"supplier_number": "101", "name": "Ballyvourney"}'
    api POST /tankers '{"registration": "231-C-4410"}'
    api POST /loads '{"tanker_id": 1, "day": "2026-10-29"}'
    api POST /loads/1/collections '{"farm_id": 1, "liters": 1000, "sample": "S1"}'
    api PUT /loads/1/intake '{"outcome": "accepted", "liters": 998}'
    api POST /results '{"sample": "S1", "passed": true, "fat": 4.2, "protein": 3.5}'
    api POST /loads '{"tanker_id": 1, "day": "2026-10-31"}'
    api POST /loads/2/collections '{"farm_id": 1, "liters": 1000, "sample": "S2"}'
    api PUT /months/2026-10/price '{"protein_per_kg": 7, "fat_per_kg": 4.5, "charge_per_liter": 0.04}'
    api POST /months/2026-10/close
    sleep 2; api GET /statements/1    # €407.02 tested, and €407.02 estimated

The late result adds only the difference:

    api POST /results '{"sample": "S2", "passed": true, "fat": 4.4, "protein": 3.5}'
    api PUT /months/2026-11/price '{"protein_per_kg": 7.2, "fat_per_kg": 4.6, "charge_per_liter": 0.04}'
    api POST /months/2026-11/close
    sleep 2; api GET /statements/2    # a correction of €9.27

Giving October a levy and VAT corrects both collections, and a bill comes out of that:

    api PUT /months/2026-10/price '{"protein_per_kg": 7, "fat_per_kg": 4.5, "charge_per_liter": 0.04, "levy_per_liter": 0.0035, "vat_percent": 4.5}'
    api POST /farms/1/charges '{"reference": "INV-1", "description": "Feed", "amount": 100, "from_month": "2026-12", "per_month": 20}'
    api PUT /months/2026-12/price '{"protein_per_kg": 7.2, "fat_per_kg": 4.6, "charge_per_liter": 0.04}'
    api POST /months/2026-12/close
    sleep 2; api GET /months/2026-12/payments    # €10.05: €37.05 of VAT, less €7 of levies and €20

## Routes
Every route but `/healthz` takes a bearer token. `ADMIN_TOKEN` is the first manager's, and a manager may use every route.

| Route | Also for | Body, or query |
|-|-|-|
| `GET`, `POST /accounts` | | `name`, `role` (`farmer`, `driver`, `creamery`, `lab` or `manager`), and a farmer's `farm_id` |
| `POST`, `DELETE /accounts/:id/token` | | Replaces or revokes the account's token. For account 1, change `ADMIN_TOKEN` and restart instead |
| `POST /farms` | | `supplier_number`, `name` |
| `GET /farms` | driver, creamery, farmer (own) | |
| `PUT /farms/:id/vat` | | `registered_from`, a day or null. Milk from that day on gets no VAT. See the limit below |
| `POST /tankers` | | `registration` |
| `GET /tankers` | driver, creamery | |
| `POST /loads` | driver | `tanker_id`, `day` |
| `GET /loads`, `/loads/:id`, `/loads/:id/collections` | driver (own), creamery | The list takes `?tanker_id`, `day`, `status` (`awaiting_intake`, `accepted` or `rejected`) |
| `POST /loads/:id/collections` | driver (own) | `farm_id`, `liters`, `sample` |
| `PUT /loads/:id/intake` | creamery | `outcome` (`accepted` or `rejected`), and `liters`, which a rejected load may lack |
| `POST /results` | lab | `sample`, with `passed`, or `fat` and `protein` in percent, or all three |
| `DELETE /results/:sample` | lab | Withdraws a result |
| `GET /collections`, `/collections/:id` | farmer (own) | The list takes `?farm_id`, `from`, `to` |
| `PATCH`, `DELETE /collections/:id` | | Mends its `liters` or `sample`, or cancels it |
| `POST /collections/:id/release` | | Pays for milk on a rejected load whose sample has no verdict |
| `PUT /months/:month/price` | | `protein_per_kg`, `fat_per_kg`, `charge_per_liter`, in euros. `levy_per_liter` and `vat_percent` keep the month's figures if they're left out, at first 0 |
| `POST /months/:month/close` | | Issues the statements. They're done when the month's `farms_waiting` is 0. The first close must be of the earliest collection's month |
| `GET /months`, `/months/:month` | everyone | |
| `GET /months/:month/payments` | | The bank's list, with the month's `total` on every page |
| `POST /farms/:id/charges` | | `reference`, `description`, `amount`, `from_month`, and optionally `per_month` |
| `GET /charges`, `/charges/:id` | farmer (own) | The list is by id, and takes `?farm_id` |
| `PATCH /charges/:id` | | Mends any of `amount` (the whole bill), `per_month` (null ends the installments) and `description` |
| `DELETE /charges/:id` | | Cancels it. The next statement refunds what was taken |
| `GET /statements`, `/statements/:id` | farmer (own) | The list takes `?farm_id`, `month` |
| `GET /reports/untested` | | `?farm_id`, `from`, `to` |
| `GET /reports/unmatched-results` | lab | Results whose barcode no collection has |
| `GET /reports/meters` | | `?last=10`, `at_least=3`, `percent=0.5` |

A list has up to 200 `items`. Pass its `next` as `?after` for more. A write that's sent again within a day, with the same `Idempotency-Key` header is done once, apart from replacing a token.

A docket that a driver sends again gets 409, with `sample_taken` while a collection holds its barcode, and `docket_withdrawn` once a manager has canceled it or changed its barcode. Barcodes that were given up before the migration `create_withdrawn_docket` can't be known, so such a docket is still taken as new milk. Stop any older copy of the server when you upgrade: it doesn't refuse these dockets, and the database no longer lets it cancel a collection or change a barcode.

**A withdrawn docket that's sent again on a new load is taken as new milk.** It's only refused on its own load, so a round that's entered twice can be paid twice.

**A canceled collection's result goes to whichever collection next has its barcode,** even another farm's. That suits a docket that had the wrong farm. Before a label is used again for other milk, withdraw its result.

A statement comes whole, and not in pages. One of 54,750 lines takes a second or two to read, and may delay other requests by a fraction of a second. One of twice that is tested too, but one of three times that may get 507 for its memory.

A statement's line is a `collection` or a `correction`. Its `amount`, `levy` and `vat` are what it adds to each, and its `valuation` shows how the collection's whole `value`, `levy` and `vat` were reached. The `basis` there is `tested` or `estimated` for milk that's paid, and otherwise `awaiting_test`, `awaiting_verdict`, `rejected` or `canceled`.

A collection that a statement has or names can always be looked up, and has 0 liters if it's been canceled. But one that an earlier release deleted stays so, even if an old `estimated_from` names it. Stop any older copy of the server when you upgrade, since it can't cancel a collection that's only named, and would give held milk a new estimate.

A statement's `charges` has its refunds, whose `taken` is negative, and then what it took. In its `totals`, `payment` + `carried_forward` = `brought_forward` + `collections` + `corrections` + `vat` − `levies` − `charges`.

A mend counts from the next statement, or perhaps the one after if it comes during a close. Statements that were already issued keep the description that they had. A mend gets 409 `canceled` for a canceled charge, and 409 `below_taken` if its `amount` is less than the charge's `taken`. To stop a charge without a refund, mend its `amount` to its `taken`. To give some back, cancel it and enter the right bill under a new reference.

**A farm's giving up its VAT registration can't be recorded.** Clearing `registered_from` would pay flat-rate VAT on all the milk from while the farm was registered, at each month's own rate, as corrections on its next statement. Moving it later does the same for the days between. So use those only to mend a mistake.

Statements from before levies, VAT and charges show those as 0 or empty, and upgrading causes no correction. Stop any older copy of the server first, since one from before charges would issue statements without taking them, and one from before mends can't issue a statement that has a charge, and would show mended descriptions on old ones. It won't start again on the upgraded database.

## What's proved, and what isn't
**Proved,** of the calculation that makes a farm's statement from its records.

Lines:
- A statement's new collections are exactly those from its month or before that are on no earlier statement.
- A collection that's on an earlier one gets one correction if its value, levy, VAT, liters, basis, contents or averaged tests have changed, and otherwise none. After that it gets no more until something else changes.
- A line adds only the difference between its collection's value, levy and VAT now and those on its last line. It uses the rates of the month that the milk was collected in.

Estimates, where a test is recent if it's from the 30 days that end on the collection's day:
- Untested milk gets an estimate if the farm has any real test that didn't fail, unless that milk is canceled, rejected or waiting for a verdict.
- An estimate is the average, to the nearest hundredth, of just the tests that its `estimated_from` names. Those are the same farm's real tests, and none of them failed.
- An estimate keeps the tests that its collection's last line named, if they're recent and still stand. For milk that has been held or rejected since it was last paid, they're those of the line that paid it. While it has one of those, only a change to them changes its fat and protein. Otherwise it's made afresh, from the farm's recent tests, or else the nearest day's.
- After a close, no estimate rests on a test that isn't recent if the farm has a recent one that didn't fail. That includes the estimates on earlier statements.

Rejected loads:
- Once a collection's own sample has passed, its load's rejection makes no difference to how it's valued, and it's paid on its own test if it has one.
- Milk that was paid on recent tests, and then held or rejected, gets the very same valuation back once it passes or is released, if its liters, those tests, the rates and the farm's VAT registration haven't changed, and it still has no test of its own. No other result affects that.
- Milk is shown as `rejected` only if its load was rejected and its own sample failed.

Money:
- Milk that's paid has the price formula's value, to the nearest cent. That's never negative, and richer milk is never worth less.
- The levy and VAT follow their rates, to the nearest cent, but a levy is never more than the value. Milk has no VAT from the day that its farm is registered.
- A statement's totals are the sums of its lines and its charges. `payment` + `carried_forward` is what was brought forward, plus the lines and VAT, less levies and charges. The payment is never negative.
- A farm gets a statement if it has a line or a refund, and not otherwise.

Charges:
- From its first month, each charge takes the least of what it owes, its installment and what the charges before it have left. So no more is ever taken than its amount.
- A canceled charge takes nothing. A statement refunds all that was taken for it and hasn't yet come back.
- Charges get only what the statement would otherwise pay. They never cause a debt or add to one.
- A charge that's taken or refunded is given the description that it has when the statement is made.

**Proved,** of working out a mend: a well-formed one is refused just when the charge is canceled, or its amount would be less than what's been taken. Otherwise each field that was sent has its new value, and the others keep theirs.

**Those proofs don't cover reading or saving.** They take the records as given, with no two collections or charges sharing an id. So these rest on the tests, and in part on the database's checks below:
- Matching each collection to its load's intake and its lab result.
- Reading the prices, the farm's VAT registration, each collection's last line, the line that last paid milk that's since been held or rejected, the debt brought forward and what's been taken for each charge.
- Reading a mend's body, and saving a statement, or a mend to its own charge alone.

Every call of the calculation checks that its collections are one farm's and in order of day, and that its charges are in order of first month and then id. It panics if they aren't, or if milk on the statement has no price for its month. That closing months in order always gives it a price is only tested.

**Checked by the database at each commit,** whichever route, job or program writes (src/database.stet):
- No collection is introduced twice, or missed by a statement. Closing a month lists every farm as due, a farm with milk to state stays listed until it has its statement, and a month is never reopened.
- A line has its docket's day and liters, its own month's price and rates, and the basis that its load and its own sample call for. If it's tested, it has the lab's figures. Its levy and VAT follow those rates and the farm's registration. A collection's lines sum to its value, its levy and its VAT.
- An estimate is the average of the tests that it names, which are the same farm's and didn't fail.
- A statement adds up, is for a closed month, comes after the farm's last one, and brings forward what that carried forward.
- No more is taken for a charge than its amount or its installment, nothing before its month or once it's canceled, and nothing by a statement that carries a debt forward.
- A refund is all that was taken for a canceled charge, and a farm stays listed as due until it has its refunds.
- A charge is never deleted, and keeps its id, farm, reference and first month. Its amount is never lowered below what's been taken, and once it's canceled it never changes.
- An issued statement is never changed, deleted or added to, and no collection that it has or names can be deleted.
- A collection can't give up a barcode unless its load, its farm and that barcode are recorded as withdrawn.

A statement is refused in the same way if its farm's own records change while it's being made. The log then names a rule or a link, and says that the job is stuck at a row, but the statement is made again. Only one that keeps failing is a fault.

The database doesn't check the price formula or which tests an estimate chose, and wouldn't notice a correction or an estimate that's left out, or a charge that takes too little or out of turn. Those rest on the proofs and tests.

**Privacy is checked on every call, and tested.** The six routes that show a farmer collections, charges or statements check the farm of each, and of each of a statement's lines and charges, before they reply. It's proved that they don't skip that check, and that drivers, the creamery and the lab are refused those routes' rows. That doesn't cover signing in, a route that's added later, or a leak through a refusal or a page's `next`. Tests cover those: they call every route as another farmer, and require the same replies, byte for byte, whether or not a neighbor has milk or a charge, and whatever its results are. Gaps in ids do show how many rows others have (NOTES.md).

**Only tested:** when a month may close, that canceling keeps just the collections that a statement has or names, that the job goes on to issue every listed farm, that work on other farms' milk neither holds up a statement nor waits for it, the reports, the bank's list, the order that a statement shows its charges in, that it shows the descriptions that it was issued with, that only a manager can mend a charge, the daily limit on a farm's collections, that a resent docket is refused, that a token stops working when it's revoked, and which roles may use the other routes. The tests compare each statement's lines, charges and totals with a plain model over generated histories, compare a farm whose loads are rejected with a twin whose aren't, crash the server while it issues statements, race dockets, results, canceled collections and mended or canceled charges with a close, race mends of one charge with each other, stop a statement partway while every route writes a neighbor's milk, race a resent docket with a mend or a cancellation, and race two real copies of the server. Each of the database's rules above is tried with a write that breaks it.

A close revalues each farm's whole history. With 2,000 farms and three years of milk, which is 1.1 million collections and 72,000 charges, it has taken about four minutes on four cores to state it all, and 76 s for an ordinary month, while the lab's requests took at most 0.04 s (slow/large-cooperative.py). slow/longest-history.sh issues the statements of a farm that has had ten collections a day for 15 years, and has 5,475 charges. test/long-history.py does that for 5 years. test/busy-close.py corrects ten years of milk while the lab and a driver work, and slow/largest-statement.py reads a statement of 54,750 lines 100 times.
