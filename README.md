# Milk Collection Statements

A dairy cooperative's HTTP service, on Postgres. Drivers record each farm's liters and a sample's barcode, the creamery measures each load, and the lab reports days later or never. The service matches the three, prices the milk by its fat and protein, and gives each farm a monthly statement. A missing test is paid on the farm's recent average, and corrected on the next statement. [NOTES.md](NOTES.md) has the rules, and the questions that are open.

## Running it
It needs Postgres 14 or later.

    stet build
    export ADMIN_TOKEN=$(openssl rand -hex 16)
    kit/bin/with-database tmp/main &

That serves http://127.0.0.1:8080 on a development database. In production, build with `stet release`, and set `DATABASE_URL`, `ADMIN_TOKEN`, and if needed `HOST`, `PORT` and `HOSTS` (the names that it answers to). Several copies can share a database.

Once it prints `ready`, this pays a farm for two collections, of which one has no result yet:

    api() { curl -s -X "$1" "127.0.0.1:8080$2" -H "Authorization: Bearer $ADMIN_TOKEN" ${3:+--json} ${3:+"$3"}; echo; }
    api POST /farms '{"supplier_number": "101", "name": "Ballyvourney"}'
    api POST /tankers '{"registration": "231-C-4410"}'
    api POST /loads '{"tanker_id": 1, "day": "2026-10-29"}'
    api POST /loads/1/collections '{"farm_id": 1, "liters": 1000, "sample": "S1"}'
    api PUT /loads/1/intake '{"outcome": "accepted", "liters": 998}'
    api POST /results '{"sample": "S1", "passed": true, "fat": 4.2, "protein": 3.5}'
    api POST /loads '{"tanker_id": 1, "day": "2026-10-31"}'
    api POST /loads/2/collections '{"farm_id": 1, "liters": 1000, "sample": "S2"}'
    api PUT /months/2026-10/price '{"protein_per_kg": 7, "fat_per_kg": 4.5, "charge_per_liter": 0.04}'
    api POST /months/2026-10/close
    sleep 2; api GET /statements/1    # €407.02 tested, and €407.02 estimated

The late result adds only the difference:

    api POST /results '{"sample": "S2", "passed": true, "fat": 4.4, "protein": 3.5}'
    api PUT /months/2026-11/price '{"protein_per_kg": 7.2, "fat_per_kg": 4.6, "charge_per_liter": 0.04}'
    api POST /months/2026-11/close
    sleep 2; api GET /statements/2    # a correction of €9.27

## Routes
Every route but `/healthz` takes a bearer token. `ADMIN_TOKEN` is the first manager's, and a manager may use every route.

| Route | Also for | Body, or query |
|-|-|-|
| `GET`, `POST /accounts` | | `name`, `role` (`farmer`, `driver`, `creamery`, `lab` or `manager`), and a farmer's `farm_id` |
| `POST`, `DELETE /accounts/:id/token` | | Replaces or revokes the account's token |
| `POST /farms` | | `supplier_number`, `name` |
| `GET /farms` | driver, creamery, farmer (own) | |
| `POST /tankers` | | `registration` |
| `GET /tankers` | driver, creamery | |
| `POST /loads` | driver | `tanker_id`, `day` |
| `GET /loads`, `/loads/:id`, `/loads/:id/collections` | driver (own), creamery | The list takes `?tanker_id`, `day`, `status` (`awaiting_intake`, `accepted` or `rejected`) |
| `POST /loads/:id/collections` | driver (own) | `farm_id`, `liters`, `sample` |
| `PUT /loads/:id/intake` | creamery | `outcome` (`accepted` or `rejected`), and `liters`, which a rejected load may lack |
| `POST /results` | lab | `sample`, with `passed`, or `fat` and `protein` in percent, or all three |
| `DELETE /results/:sample` | lab | Withdraws a result |
| `GET /collections`, `/collections/:id` | farmer (own) | The list takes `?farm_id`, `from`, `to` |
| `PATCH`, `DELETE /collections/:id` | | Mends its `liters` or `sample`, or cancels it |
| `POST /collections/:id/release` | | Pays for milk on a rejected load whose sample has no verdict |
| `PUT /months/:month/price` | | `protein_per_kg`, `fat_per_kg`, `charge_per_liter`, in euros |
| `POST /months/:month/close` | | Issues the statements. They're done when the month's `farms_waiting` is 0 |
| `GET /months`, `/months/:month` | everyone | |
| `GET /statements`, `/statements/:id` | farmer (own) | The list takes `?farm_id`, `month` |
| `GET /reports/untested` | | `?farm_id`, `from`, `to` |
| `GET /reports/unmatched-results` | lab | Results whose barcode no collection has |
| `GET /reports/meters` | | `?last=10`, `at_least=3`, `percent=0.5` |

A list has up to 200 `items`. Pass its `next` as `?after` for more. A write that's sent again with the same `Idempotency-Key` header is done once, apart from replacing a token.

A statement's line is a `collection` or a `correction`. Its `amount` is what it adds, and its `valuation` shows how the collection's whole `value` was reached. The `basis` there is `tested` or `estimated` for milk that's paid, and otherwise `awaiting_test`, `awaiting_verdict`, `rejected` or `canceled`.

## What's proved, and what isn't
**Proved,** of the calculation from a farm's rows to its statement, whenever that returns:
- A statement introduces exactly those collections that are due and on no earlier one.
- Each line adds only the difference between its collection's value now and what it was last given, and no value is left out of date. That the price is the right month's is only tested.
- An estimate is the average, to the nearest hundredth, of real tests from the same farm, and there is one whenever the farm has a test that didn't fail. Which of its tests are chosen is only tested.
- A collection whose own sample passed has the same value whether or not its load is rejected, and is paid on its own test if it has one.
- A value is the price formula's, to the nearest cent. It's never negative, and richer milk is never worth less.
- A payment is never negative, and with what's carried forward, it equals the lines plus what was brought forward.

**Checked by the database at each commit:** no collection is introduced twice or missed by a statement, a collection's lines sum to its value, an estimate names only the same farm's tested collections, and a statement adds up and never changes.

**Only tested:** the SQL that matches collections to intakes and results and loads a farm's rows, the closing of months, the reports, and who may see what. The tests compare every statement with a plain model over generated histories, crash the server while it issues statements, and race two real copies of it.

A close revalues each farm's whole history. With 2,000 farms and three years of milk, which is 1.1 million collections, it took 2 to 4 minutes on four cores, while the lab's requests took at most 0.15 s (slow/large-cooperative.py).
