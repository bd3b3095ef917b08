# Notes

## Rules that must always hold
1. Each of my collections is on exactly one statement. None is missed, and none is paid twice.
2. A late result adds only the difference. After a close, my lines for a collection come to its value, its levy and its VAT.
3. An estimate for my milk uses only my own farm's real tests, and never another farm's or another estimate.
4. If a load is rejected and my own sample passed, I'm paid in full.
5. A statement that I've been given never changes, and it adds up.
6. No other farmer can see my collections, my statements or my charges.
7. Once a manager is told that a token is revoked or replaced, no new work is done for it.
8. A docket that a driver sends again on its own load is never paid twice, and never undoes a manager's mend or cancellation, even if the two come at the same moment. It's refused for good, whatever its liters, for every barcode that its collection has had. That refusal comes before those for a full day or a day before the first closed month. A manager may record the docket or give a collection its barcode, and a driver may use the barcode for another farm.
9. After a close, no estimate rests on a test that isn't recent if the farm had a recent one that it could use.
10. No more is ever taken for a charge than its amount, even if that's mended during a close. All that was taken for a canceled one comes back exactly once, even if it's canceled during a close.
11. A statement takes for charges only money that it would otherwise pay me.
12. Only a manager can mend a charge. A mend changes only the fields that it sends, on that one charge, and one that's refused changes nothing. The charge keeps its id, its reference and its turn. Its `owed` follows at once, so one that was paid off can owe again.
13. Work on other farms' milk never keeps my statement from being issued. Their results, loads, dockets and intakes are accepted meanwhile, and neither waits for the other.
14. If my own sample passes, my load's rejection never costs me the estimate that I was already paid on, while its tests are recent and still stand. Those are the tests that the last line which paid it named. That goes for a release or a new intake too, and for milk that was also shown as `awaiting_test` in between.
15. Every collection that a new statement of mine has or names can be looked up for good, even if it's canceled during the close. It's then kept with 0 liters, and any payment is taken back. If it has no line yet, it goes once on the statement that it would have been on, as a `collection` that's `canceled`, at €0. Any other canceled collection is deleted.

## Other rules
### Loads, dockets and results
- Days and months go by Irish time. A collection's day is its load's, which can't be in the future.
- No two collections have the same barcode, however far apart they are.
- A load's day and tanker can't be mended. A manager cancels its collections, and records them and its intake again on a new load. Milk that was on a statement then shows as taken back and as new, a release has to be given again, and an estimate that used its test loses that test.
- A lab report replaces the verdict or the contents that it gives, and leaves the other. It may come before its collection.
- The meter report leaves out a load that has no dockets. One that has only some of them counts as disagreeing until the rest come.

### What milk is worth
- Farms are paid on the tanker's liters, even if the creamery's figure differs or hasn't come.
- The price formula is the usual Irish A + B − C: euros for each kg of protein and of fat, less a charge for each liter, at 1.03 kg a liter. There's no bonus.
- A collection's levy is its liters times `levy_per_liter`, and its VAT is `vat_percent` percent of its value. Its value, levy and VAT are each rounded once, with half a cent going up.
- A price that's sent without its levy or its VAT rate keeps that month's figure. That's 0 at first, whatever the month before had. A null for either is refused.
- Milk on a rejected load is held at €0 while its own sample has no verdict, even if it has already been paid for. It's paid as a correction once the sample passes, or a manager releases it.
- A release counts only while the sample has no verdict. If it then fails, the payment is taken back, and if the lab withdraws that result, the release counts again.
- A farm whose sample failed is paid if the creamery accepted the load. There are no penalties, and a farm that spoils a load isn't charged for the others' milk.

### Estimates
- An estimate with no recent test is only a stand-in. It uses the farm's tests from the nearest day, before or after, however far off, and is chosen afresh at each close.
- A test is left out of estimates only once its sample has failed. So one from milk that's waiting for a verdict still counts, although that milk isn't paid.
- An estimate follows a correction to one of its tests, and loses one that fails or is withdrawn, or whose collection is canceled. If that collection is given another barcode, it follows that barcode's result.
- A line that holds or rejects milk names no tests.
- If a farm has no real test at all, an untested collection is on its statement at €0, and is paid as a correction once the farm has any test. That's so even if its sample passed on a rejected load.
- A result that confirms an estimate shows as a correction of €0, and so does a stand-in that moves to tests with the same figures.

### Closing a month
- A month can't close while the last one's statements are being issued. Only the first that's closed needs to have milk.
- A month that's out of order gets 409 `out_of_order`, unless it has no price (`no_price`) or hasn't ended (`not_ended`).
- A collection that's recorded after its month's statement goes on the next. One from before the first closed month is refused.
- If corrections take back more than a month earns, the payment is €0, and the rest comes off later statements. Nobody is billed.
- The bank's list for a month has its payments above €0. It gets 409 `not_issued` until the month is closed and no farm is waiting, even if the month has no price.

### Charges
- Charges take their turns in order of `from_month`, then id. Missed installments aren't caught up.
- What isn't taken stays owed on the charge, and isn't in `carried_forward`. What was taken stays taken, even if the milk is later corrected.
- A canceled charge owes nothing, and can't be brought back. It shows what was `taken` until that's refunded. A refund goes toward a debt and other charges before it's paid.
- A charge that's made, mended or canceled during a close may be too late for that month's statement. It then counts from the next.
- A statement shows each charge's description as it was when that statement was issued, even on a refund.
- A charge's reference can never be used again, by any farm. Its `from_month` may be any month, even one that's closed or has no price.

### What a request may have
- A farm has at most ten collections in a day, and an eleventh is refused.
- Barcodes, registrations, supplier numbers and references are 1 to 40 capital letters, digits and hyphens. Names and descriptions have 1 to 100 characters, and can't be blank.
- Liters are whole, from 1 to 100,000. Fat and protein are from 0.01% to 20%, with two places.
- Prices are from €0 to €100, with four places. A levy is from €0 to €1, with five, and VAT from 0% to 30%, with two. A charge's `amount` and `per_month` are from €0.01 to €1,000,000.

### What a farmer can learn
- A farmer may learn how busy the cooperative is. Ids count up across all farms, so the gaps in a farmer's own show how many collections, statements and charges the others have. A farmer also sees that a load with their milk on it was rejected, but not whose sample failed.
