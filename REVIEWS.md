# Reviews

## 2027-01-08, at 180ac4f: no bug found

### What was tried
All of it was on the built server and a real Postgres.
- **A second model,** written from NOTES.md. Over two random histories of 25 farms and 30 months, it agreed with all 1,487 statements, the bank's lists and the untested report. They had late, failed and withdrawn results, rejections, releases, mended and canceled dockets and charges, and new prices and VAT registrations. No issued statement changed.
- **Edges:** odd mend bodies, text, dates, months, ids and cursors, the meter report at exactly 0.5%, the eleventh collection in a day, and README.md's example.
- **Strangers and repeats:** a mend by each role, by another farmer and with no token, and its `Idempotency-Key` sent again, with another body, by someone else and after a revocation.
- **Races and restarts:** 24 callers sent each docket twice, and then results, mends and cancellations during four closes, while a second copy of the server was killed 17 times. There was no 5xx, and the money added up to the cent. Lowering a bill by psql in the middle of its statement took only the lower amount.
- **Size:** 500 farms entered through the API closed in 10 s. A farm with ten collections a day for 15 years, half of them untested, closed in 31 s. With 2,000 farms and three years of milk, stating it all took 10 minutes, and an ordinary month went at 13 to 16 farms a second. That fell to 2.5 while the lab sent 27 results a second, with none refused.

### For the owner to decide
Each of these was seen, and could hurt a user, but could fairly be what you want. Figures are for 1,000 liters at 4.00% fat and 3.30% protein, at the ticket's prices, which is worth €383.33 and pays €397.08.

1. **A rejection can change a clean farm's estimate.** Two farms each have collections on January 10, 12 and 14, and only the first is tested. January values both farms' third at €383.33. One farm's third load is then rejected, and both second samples come back at 3.00% fat and protein. February holds that collection for its verdict. Both third samples then pass, with no contents. The other farm keeps €383.33, but March gives this one a new estimate of €349.34, from both tests. It could as well have gone up. That's still the farm's recent average, but NOTES.md says that an estimate on a statement keeps its tests, with no exception for a hold. Should it come back with them?
2. **A farm with no test gets €0, even if its sample passed on a rejected load.** It stays so until the farm has a test, so one that leaves before then is never paid.
3. **A new month's levy and VAT start at 0.** January had both, and February's price was sent without them. February closed with no warning, and paid €383.33 for €397.08. Sending the rates later corrects it. Should a close ask for them?
4. **A round that's sent again on a new load can be paid twice.** A manager changed a docket's barcode from R1 to R2. The driver then sent the load again, with no `Idempotency-Key`, and the docket R1 on that. Both were taken, and the farm got €794.16. Rule 8 holds only on the same load.
5. **A credit note can't bring a bill below what's been taken.** After €300 was taken, a mend to €250 got 409 `below_taken`. This is the open question in NOTES.md.
6. **A charge stays paid out of milk that's taken back.** A €300 charge came out of a farm's only collection, which was then canceled. The farm was paid €97.08, but carries a debt of €397.08. That adds up, but the €300 has moved from the bill to a debt that nobody is billed for.
7. **The first close may be of any month before the first milk, and can't be undone.** With milk from January 2026, closing October 2025 got 202, and January then got 409 `out_of_order` until the months between were priced and closed. A slip of ten years would take 120 closes. NOTES.md says that months close "from the first that has milk".
8. **Clearing a VAT registration pays VAT on old milk,** €17.25 on that collection. The last ticket settled this, and README.md warns of it.
