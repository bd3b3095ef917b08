# Reviews

## 2027-01-08, at 73bb44d: two bugs, both with very large statements

### Bugs
**1. A large statement isn't issued while the lab or the drivers are working, and then nobody can be paid.**
- **Input:** Farm 1 has four collections a day from 2016 to 2025, which is 14,612. They were all entered through the API, and each month was closed in its turn. A manager sends `PUT /farms/1/vat` with a `registered_from` of 2016-01-01, so each collection needs a correction, and closes the next month. Meanwhile the lab sends about one result a second, for barcodes that no collection has.
- **Right answer:** The month is issued in seconds. With no other requests it takes 6 s, and those results have nothing to do with this farm. README.md says that a larger farm's statements are issued, and NOTES.md that no request is known to keep one from it.
- **What it did:** The statement still wasn't issued after two minutes, when I stopped the lab, and it came 11 s later. A driver who recorded a load and a docket a second for another farm had the same effect. With the registration cleared again, and only one result every two seconds, it was stuck for all of a five-minute run. The log kept saying "due_statement.due_at is stuck at a row". While it's stuck, the whole cooperative's bank list gets 409 `not_issued`, and the next close gets 409 `still_issuing`. Nothing was lost or paid twice.
- **How large:** At one result a second, a statement of 7,300 corrections got through in 8 s, and one of 10,950 (twice a day for 15 years) was stuck. So was one of 18,250, the farm of test/long-history.py with more of its samples tested. A slower machine may stick sooner. An ordinary month for farm 1 took 1 s.

**2. Reading the very largest statement sometimes gets 500.** This one is minor.
- **Input:** A farm has ten collections a day for 15 years, loaded by SQL, and every second one is untested. One statement has all 54,750. Ask for it with `GET /statements/1`.
- **Right answer:** 200, with the statement, as most tries got.
- **What it did:** 3 of 84 tries got 500, "this needs more CPU time than a request's limit of 250 ms: ask for less at a time". Two of them were the only request at the time, and there's no way to ask for less. Farm 1's statement of 14,612 lines was read 40 times out of 40.

### What else was tried
This looked where the review below didn't, on the built server and a real Postgres. None of it found a bug.
- **Upgrades:** one database of 40 farms went from the build before levies to the one before mends, and then to this one, with the server killed during a close each time. No issued statement changed, a driver's token and `Idempotency-Key` still worked, and the build before mends then refused to start.
- **The database:** a dump and restore during a close, 30 connections cut during another, and a role with Irish time and day-first dates. Each collection was stated once, and the money added up to the cent.
- **Lists:** every list but the meter and unmatched-results reports gave the same rows in pages of 1, 7 and 200.
- **Many drivers:** 10, 50 and 200 at once on a new database, with their results and intakes. None of about 12,000 requests was refused, and the slowest took 8 s.
- **New rates for every past month,** with 20 farms and ten years of daily milk. That closed in 30 s, or 88 s while the lab sent a result a second.
- **Odd input:** years 0, 1 and 10000, numbers as text or with exponents, repeated and misspelled fields, NUL and half a surrogate pair, and one `Idempotency-Key` on different paths and after a refusal.

### For the owner to decide
These are in addition to the eight below, and use the same figures.

1. **A canceled collection's result goes to whoever next uses its barcode.** Farm 1's sample failed at 2.00% fat and protein, and its collection was canceled. A driver used that barcode for farm 2, 15 days later. Farm 2's collection was shown as failed, was valued as tested at €196.90, and wasn't on the untested report. That's right for a docket that had the wrong farm, but not for a label that's used again.
2. **Milk that's held on a rejected load still counts toward estimates.** A farm's only test, of 2.00% fat and protein, was from a rejected load and had no verdict. That collection was held at €0, but its test valued the farm's next one at €196.90. A sample is left out only once it has failed.

## 2027-01-08, at 180ac4f: no bug found

### What was tried
All of it was on the built server and a real Postgres.
- **A second model,** written from NOTES.md. Over two random histories of 25 farms and 30 months, it agreed with all 1,487 statements, the bank's lists and the untested report. They had late, failed and withdrawn results, rejections, releases, mended and canceled dockets and charges, and new prices and VAT registrations. No issued statement changed.
- **Edges:** odd mend bodies, text, dates, months, ids and cursors, the meter report at exactly 0.5%, the eleventh collection in a day, and README.md's example.
- **Strangers and repeats:** a mend by each role, by another farmer and with no token, and its `Idempotency-Key` sent again, with another body, by someone else and after a revocation.
- **Races and restarts:** 24 callers sent each docket twice, and then results, mends and cancellations during four closes, while a second copy of the server was killed 17 times. There was no 5xx, and the money added up to the cent. Lowering a bill by psql in the middle of its statement took only the lower amount.
- **Size:** 500 farms entered through the API closed in 10 s. A farm with ten collections a day for 15 years, half of them untested, closed in 31 s. With 2,000 farms and three years of milk, stating it all took 10 minutes, and an ordinary month went at 13 to 16 farms a second. That fell to 2.5 while the lab sent 27 results a second, with none refused.

### For the owner to decide
Each of these was seen, and could hurt a user, but could fairly be what you want. Figures are for 1,000 liters at 4.00% fat and 3.30% protein, at the ticket's prices, which is worth €383.33 and pays €397.08.

1. **A rejection can change a clean farm's estimate.** Two farms each have collections on January 10, 12 and 14, and only the first is tested. January values both farms' third at €383.33. One farm's third load is then rejected, and both second samples come back at 3.00% fat and protein. February holds that collection for its verdict. Both third samples then pass, with no contents. The other farm keeps €383.33, but March gives this one a new estimate of €349.34, from both tests. It could as well have gone up. That's still the farm's recent average, but NOTES.md says that an estimate on a statement keeps its tests, with no exception for a hold. Should it come back with them?
2. **A farm with no test gets €0, even if its sample passed on a rejected load.** It stays so until the farm has a test, so one that leaves before then is never paid.
3. **A new month's levy and VAT start at 0.** January had both, and February's price was sent without them. February closed with no warning, and paid €383.33 for €397.08. Sending the rates later corrects it. Should a close ask for them?
4. **A round that's sent again on a new load can be paid twice.** A manager changed a docket's barcode from R1 to R2. The driver then sent the load again, with no `Idempotency-Key`, and the docket R1 on that. Both were taken, and the farm got €794.16. Rule 8 holds only on the same load.
5. **A credit note can't bring a bill below what's been taken.** After €300 was taken, a mend to €250 got 409 `below_taken`. This is the open question in NOTES.md.
6. **A charge stays paid out of milk that's taken back.** A €300 charge came out of a farm's only collection, which was then canceled. The farm was paid €97.08, but carries a debt of €397.08. That adds up, but the €300 has moved from the bill to a debt that nobody is billed for.
7. **The first close may be of any month before the first milk, and can't be undone.** With milk from January 2026, closing October 2025 got 202, and January then got 409 `out_of_order` until the months between were priced and closed. A slip of ten years would take 120 closes. NOTES.md says that months close "from the first that has milk".
8. **Clearing a VAT registration pays VAT on old milk,** €17.25 on that collection. The last ticket settled this, and README.md warns of it.
