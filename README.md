# Milk Collection Statements

This is an HTTP service that works out what a dairy cooperative owes its farms each month. It keeps its data in Postgres.

At each farm, a tanker driver records a *docket* with the liters and a sample's barcode, and that makes a *collection*. The creamery accepts or rejects the whole *load*. The lab reports on each sample days later, or never. When a manager closes the month, each farm gets a *statement*, which prices its milk by fat and protein, adds flat-rate VAT, and takes off levies and the farm's *charges*, such as a bill for feed. Milk with no test is paid on an *estimate*, which is the farm's recent average. Whatever changes afterward is a *correction* on the next statement.

[NOTES.md](NOTES.md) has the rules that must always hold, and the finer ones that this page leaves out, such as each field's range.

## Running it
You need Stet, and Postgres 14 or later. This serves http://127.0.0.1:8080 on a new development database:

    stet build
    export ADMIN_TOKEN=$(openssl rand -hex 16)
    kit/bin/with-database tmp/main &

Once it prints `ready`, this pays a farm for two collections, of which one has no result yet:

    api() { curl -s -X "$1" "127.0.0.1:8080$2" -H "Authorization: Bearer $ADMIN_TOKEN" ${3:+--json} ${3:+"$3"}; echo; }
    api POST /farms '{"supplier_number": "101", "name": "Ballyvourney"}'
    api POST /tankers '{"registration": "231-C-4410"}'
    api POST /loads '{"tanker_id": 1, "day": "2026-10-29"}'
    api POST /loads/1/collections '{"farm_id": 1, "liters": 1000, "sample": "S1"}'
    api PUT /loads/1/intake '{"outcome": "accepted", "liters": 998}'
    api POST /results '{"sample": "S1", "passed": true, "fat": 4.2, "protein": 3.5}'
    api POST /loads '{"tanker_id": 1, "day": "2026-10-31"}'
    api POST /loads/2/collections '{"farm_id": 1, "liters": 1000, "sample": "S2"}'
    api PUT /months/2026-10/price '{"protein_per_kg": 7, "fat_per_kg": 4.5, "charge_per_liter": 0.04}'
    api POST /months/2026-10/close
    sleep 2; api GET /statements/1    # €407.02 tested, and €407.02 estimated

The late result adds only the difference:

    api POST /results '{"sample": "S2", "passed": true, "fat": 4.4, "protein": 3.5}'
    api PUT /months/2026-11/price '{"protein_per_kg": 7.2, "fat_per_kg": 4.6, "charge_per_liter": 0.04}'
    api POST /months/2026-11/close
    sleep 2; api GET /statements/2    # a correction of €9.27

A month closes once it has a price and has ended. Months close in order, and the first has to be that of the earliest collection.

In production, build with `stet release`, and set `DATABASE_URL` and `ADMIN_TOKEN`. You may also need `HOST`, `PORT` and `HOSTS`, which lists the names that the server answers to. Several copies can share a database.

## Routes
Every route but `/healthz` takes a bearer token. `ADMIN_TOKEN` is the first manager's, and a manager may use every route. Lists come in pages, so pass a page's `next` as `?after` for more. A write that's sent again within a day with the same `Idempotency-Key` header is done once, apart from replacing a token.

| Route | Also for | Body, or query |
|-|-|-|
| `GET`, `POST /accounts` | | `name`, `role` (`farmer`, `driver`, `creamery`, `lab` or `manager`), and a farmer's `farm_id` |
| `POST`, `DELETE /accounts/:id/token` | | Replaces or revokes the account's token. For account 1, change `ADMIN_TOKEN` and restart instead |
| `POST /farms` | | `supplier_number`, `name` |
| `GET /farms` | driver, creamery, farmer (own) | |
| `PUT /farms/:id/vat` | | `registered_from`, a day or null. Milk from that day on gets no VAT, even if it's already on a statement |
| `POST /tankers` | | `registration` |
| `GET /tankers` | driver, creamery | |
| `POST /loads` | driver | `tanker_id`, `day` |
| `GET /loads`, `/loads/:id`, `/loads/:id/collections` | driver (own), creamery | The list takes `?tanker_id`, `day`, `status` (`awaiting_intake`, `accepted` or `rejected`) |
| `POST /loads/:id/collections` | driver (own) | `farm_id`, `liters`, `sample` |
| `PUT /loads/:id/intake` | creamery | `outcome` (`accepted` or `rejected`), and `liters`, which a rejected load may lack |
| `POST /results` | lab | `sample`, with `passed`, or `fat` and `protein` in percent, or all three |
| `DELETE /results/:sample` | lab | Withdraws a result |
| `GET /collections`, `/collections/:id` | farmer (own) | The list takes `?farm_id`, `from`, `to` |
| `PATCH`, `DELETE /collections/:id` | | Mends its `liters` or `sample`, or cancels it |
| `POST /collections/:id/release` | | Pays for milk on a rejected load whose sample has no verdict |
| `PUT /months/:month/price` | | `protein_per_kg`, `fat_per_kg`, `charge_per_liter`, in euros, and optionally `levy_per_liter` and `vat_percent` |
| `POST /months/:month/close` | | Issues the statements. They're done when the month's `farms_waiting` is 0 |
| `GET /months`, `/months/:month` | everyone | |
| `GET /months/:month/payments` | | The bank's list, with the month's `total` on every page |
| `POST /farms/:id/charges` | | `reference`, `description`, `amount`, `from_month`, and optionally `per_month` |
| `GET /charges`, `/charges/:id` | farmer (own) | The list is by id, and takes `?farm_id` |
| `PATCH /charges/:id` | | Mends any of `amount` (the whole bill), `per_month` (null ends the installments) and `description` |
| `DELETE /charges/:id` | | Cancels it. The next statement refunds what was taken |
| `GET /statements`, `/statements/:id` | farmer (own) | The list takes `?farm_id`, `month` |
| `GET /reports/untested` | | Collections that have no test, or are held for a verdict. It takes `?farm_id`, `from`, `to` |
| `GET /reports/unmatched-results` | lab | Results whose barcode no collection has |
| `GET /reports/meters` | | Tankers with `?at_least=3` of their `last=10` measured loads over `percent=0.5` from the creamery's figure |

### Reading a statement
Each line is a `collection` or a `correction`. Its `amount`, `levy` and `vat` are what it adds, and its `valuation` shows how the collection's whole `value`, `levy` and `vat` were reached. The `basis` there is `tested` or `estimated` for milk that's paid, and otherwise `awaiting_test`, `awaiting_verdict`, `rejected` or `canceled`. An estimate's `estimated_from` names the collections whose tests it averages.

The statement's `charges` has its refunds, whose `taken` is negative, and then what it took. In its `totals`, `payment` + `carried_forward` = `brought_forward` + `collections` + `corrections` + `vat` − `levies` − `charges`. The `payment` is what goes to the bank.

### Mending mistakes
A docket that a driver sends again gets 409. The code is `sample_taken` while a collection holds its barcode, and `docket_withdrawn` once a manager has canceled it or changed its barcode.

Any well-formed mend of a canceled charge gets 409 `canceled`, even an empty one. A mend whose `amount` is less than the charge's `taken` gets 409 `below_taken`. To stop a charge without a refund, mend its `amount` to its `taken`. To give some back, cancel it and enter the right bill under a new reference.

## Limits
### What can cost money
- **A withdrawn docket that's sent again on a new load is taken as new milk.** It's only refused on its own load, so a round that's entered twice can be paid twice.
- **A canceled collection's result goes to whichever collection next has its barcode,** even another farm's. That suits a docket that had the wrong farm. Before a label is used again for other milk, withdraw its result.
- **A farm's giving up its VAT registration can't be recorded.** Clearing `registered_from` would pay flat-rate VAT on all the milk from while the farm was registered, at each month's own rate, as corrections on its next statement. Moving it later does the same for the days between. So use those only to mend a mistake.

### What can delay a close
- One farm whose statement can't be issued holds up the next month for all. An import by SQL can cause that, with milk from before the first closed month, or with thousands of dockets in a day.
- If a farm's own milk, results, charges or rates change so that the statement being made no longer fits them, it's made again. So it waits for as long as such changes come faster than it can be made. The log then names a rule or a link, and says that the job is stuck at a row. Only a statement that keeps failing is a fault.
- While a statement is being saved, a manager's change to a charge, a price or a farm, or to that farm's collections, may wait. For the largest, that's many seconds.

### Sizes
- A page has up to 200 `items`, but a statement comes whole. One of 54,750 lines takes a second or two to read, and may delay other requests by a fraction of a second. One of twice that is tested too, but one of three times that may get 507 for its memory. On an overloaded machine, a read that takes over 3 s to decode gets 503.
- A close revalues each farm's whole history. With 2,000 farms and three years of milk, which is 1.1 million collections and 72,000 charges, stating it all has taken about four minutes on four cores. An ordinary month took 76 s, and meanwhile the lab's requests took at most 0.04 s.
- Each copy of the server uses up to 16 database connections for requests, or `SQL_POOL`, and four more to issue statements.

## Upgrading
**Stop every older copy of the server before you start a new one,** which upgrades the database. Depending on its age, an older copy would accept withdrawn dockets, leave charges off statements, show mended descriptions on old ones, or give held milk a new estimate. It may also be unable to cancel a collection, change a barcode or issue a statement that has a charge. A release from before charges could be mended won't start again on the upgraded database.

Statements from before levies, VAT and charges show those as 0 or empty, which causes no correction. Two things can't be recovered:
- Barcodes that were given up before the migration `create_withdrawn_docket` aren't known, so such a docket is still taken as new milk.
- A collection that an earlier release deleted stays so, even if an old `estimated_from` names it.

## What's proved, and what's only tested
`stet prove` checks the proofs, and `stet test --scripts` runs the tests.

### Proved
These are proved of the calculation that makes a farm's statement from its records.

Lines:
- A statement's new collections are exactly those from its month or before that are on no earlier statement.
- A collection that's on an earlier one gets one correction if its value, levy, VAT, liters, basis, contents or averaged tests have changed, and otherwise none. After that it gets no more until something else changes.
- A line adds only the difference from its collection's last line, and uses the rates of the month that the milk was collected in.

Estimates, where a test is *recent* if it's from the 30 days that end on the collection's day:
- Untested milk that's due payment gets an estimate if the farm has any real test that didn't fail.
- An estimate is the average, to the nearest hundredth, of just the tests that it names. Those are the same farm's, and none of them failed.
- An estimate keeps the tests that its last line named, if they're recent and still stand. For milk that's been held or rejected since it was paid, they're those of the line that paid it. While it has one of those, no other result changes it. Otherwise it's made afresh, from the farm's recent tests, or else the nearest day's.
- After a close, no estimate rests on a test that isn't recent if the farm has a recent one that didn't fail.

Rejected loads:
- Once a collection's own sample has passed, its load's rejection makes no difference to how it's valued.
- Milk is shown as `rejected` only if its load was rejected and its own sample failed.

Money:
- Milk that's paid has the price formula's value, to the nearest cent. That's never negative, and richer milk is never worth less.
- The levy and VAT follow their rates, to the nearest cent, but a levy is never more than the value. Milk has no VAT from the day that its farm is registered.
- A statement's totals are the sums of its lines and its charges, and add up as above. The payment is never negative.
- A farm gets a statement if it has a line or a refund, and not otherwise.

Charges:
- From its first month, each charge takes the least of what it owes, its installment and what the charges before it have left. So it never gets more than its amount, and never causes a debt or adds to one.
- A canceled charge takes nothing, and all that was taken for it is refunded.
- A statement gives a charge the description that it has at the time.

It's also proved that a well-formed mend of a charge is refused just when the charge is canceled, or its amount would be less than what's been taken. Otherwise each field that was sent has its new value, and the others keep theirs.

**The proofs don't cover reading or saving.** They take the records as given, with no two collections or charges sharing an id.

### Checked as it runs
The calculation panics unless its collections are one farm's and in order of day, its charges are in order of first month and then id, and its milk has a price.

The six routes that show a farmer collections, charges or statements check the farm of every row before they reply. It's proved that they don't skip that check, and that drivers, the creamery and the lab are refused those rows.

The database checks each commit, whichever route, job or program writes. It refuses a statement that misses a collection, doesn't add up, or disagrees with the dockets, results, rates or charges, and it refuses any change to an issued one. The top of [src/database.stet](src/database.stet) lists every rule. The database doesn't check the price formula or which tests an estimate chose. Nor would it notice a correction or an estimate that's left out, or a charge that takes too little or out of turn.

### Only tested
- **Reading records.** Tests and the database's checks cover matching a collection to its intake and its result. They also cover reading the prices, the VAT registration, the debt and what's been taken for each charge. The same goes for finding a collection's last line, and the one that paid it before a hold.
- **Saving.** They cover saving a statement, and reading a mend and saving it to its own charge alone.
- **Closing.** Tests cover when a month may close, that its milk then has a price, and that every farm is issued. They show that work on other farms' milk neither holds up a statement nor waits for it.
- **Dockets.** Tests cover the daily limit, the refusal of a resent docket, and which canceled collections are kept.
- **Lists.** Tests cover the reports and the bank's list. They also cover the order of a statement's charges, and that it keeps their descriptions.
- **Access.** Tests cover signing in, revoking a token, and which roles may use each route.
- **Privacy.** The check on each row doesn't cover a refusal, a page's `next` or a route that's added later. So tests call every route as another farmer, and require the same replies whatever a neighbor's milk, results and charges are. Gaps in ids do show how many rows others have.

The tests compare every statement with a plain model over generated histories, and a farm whose loads are rejected with a twin whose aren't. They crash the server during a close, and try each of the database's rules with a write that breaks it. The scripts in test/ race requests with a close and with each other on the built program, and run two copies of it. Those in slow/ run the largest sizes above, and a farm with 15 years of milk and 5,475 charges.
