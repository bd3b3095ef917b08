# Notes

## Rules that must always hold
1. Each of my collections is on exactly one statement. None is missed, and none is paid twice.
2. A late result adds only the difference. After a close, my lines for a collection come to its value, its levy and its VAT.
3. An estimate for my milk uses only my own farm's real tests, and never another farm's or another estimate.
4. If a load is rejected and my own sample passed, I'm paid in full.
5. A statement that I've been given never changes, and it adds up.
6. No other farmer can see my collections, my statements or my charges.
7. Once a manager is told that a token is revoked or replaced, no new work is done for it.
8. A docket that a driver sends again on its own load is never paid twice, and never undoes a manager's mend or cancellation, even if the two come at the same moment.
9. After a close, no estimate rests on a test that isn't recent if the farm had a recent one that it could use.
10. No more is ever taken for a charge than its amount, even if that's mended during a close. All that was taken for a canceled one comes back exactly once, even if it's canceled during a close.
11. A statement takes for charges only money that it would otherwise pay me.
12. Only a manager can mend a charge.
13. A mend changes only the fields that it sends, on that one charge, and one that's refused changes nothing.
14. Work on other farms' milk never keeps my statement from being issued.
15. If my own sample passes, my load's rejection never costs me the estimate that I was already paid on, while its tests are recent and still stand.
16. Every collection that a new statement of mine names can be looked up for good, even if it's canceled during the close.

## Other rules
- Days and months go by Irish time. A collection's day is its load's, which can't be in the future.
- Farms are paid on the tanker's liters, even if the creamery's figure differs or hasn't come. If the load is rejected later, the next statement corrects that.
- A farm on a rejected load isn't paid while its own sample has no verdict. The collection is on its statement at €0, and is paid as a correction once the sample passes, or a manager releases it.
- A release counts only while the sample has no verdict. If it then fails, the payment is taken back, and if the lab withdraws that result, the release counts again.
- A farm whose sample failed is paid if the creamery accepted the load. There are no penalties, and a farm that spoils a load isn't charged for the others' milk.
- The price formula is the usual Irish A + B − C: euros for each kg of protein and of fat, less a charge for each liter, at 1.03 kg a liter. There's no bonus.
- A collection's levy is its liters times `levy_per_liter`, but never more than its value. Its VAT is `vat_percent` percent of its value, and is paid to the farm. Milk from the farm's `registered_from` day on gets no VAT, even if it's already on a statement.
- Milk has the price, the levy and the VAT rate of the month that it was collected in. A collection's value, levy and VAT are each rounded once, with half a cent going up. A change in any of the three, whatever its cause, gives a correction on the next statement. A new rate that changes none of them doesn't.
- A price that's sent without its levy or its VAT rate keeps that month's figure. That's 0 at first, whatever the month before had. A null for either is refused.
- A month closes once it has a price and has ended. Months close in order, and not while the last one's statements are being issued.
- The first close must be of the month of the earliest collection, so there has to be one. Any other month that's priced and has ended gets 409 `out_of_order`. Later months may have no milk, and a cooperative that has closed any month goes on from its last.
- One farm whose statement can't be issued holds up the next month for all. An import by SQL can cause that, with milk from before the first closed month, or with thousands of dockets in a day.
- Results, loads, dockets and intakes that don't concern a farm are accepted while its statement is being issued, and neither waits for the other.
- A manager's change to a charge, a price or a farm, or to that farm's collections, may wait while a statement is being saved. For the largest, that's many seconds.
- If a farm's own milk, results, charges or rates change so that the statement being made no longer fits them, it's made again. So it waits for as long as such changes come faster than it can be made.
- A farm has at most ten collections in a day, and an eleventh is refused.
- A collection that's recorded after its month's statement goes on the next. One from before the first closed month is refused.
- A farm with no new lines and no refund gets no statement that month, even if it owes a charge.
- If corrections take back more than a month earns, the payment is €0, and the rest comes off later statements. Nobody is billed.
- A statement has available what's brought forward, plus its collections, corrections, VAT and refunds, less levies. Charges are taken only while that's above zero.
- Charges whose `from_month` is the statement's month or earlier go in order of `from_month`, then id. Each takes the least of what it still owes, its `per_month` and what's left. Missed installments aren't caught up.
- What isn't taken stays owed on the charge, and isn't in `carried_forward`. What was taken stays taken, even if the milk is later corrected.
- A canceled charge owes nothing, and the farm's next statement refunds all that was taken for it. Until then it still shows that as `taken`. A refund goes toward a debt and other charges before it's paid.
- A charge that's made, mended or canceled during a close may be too late for that month's statement. It then counts from the next.
- A mend may change a charge's `amount`, `per_month` and `description`, but not its id, its reference or its turn. `amount` is the whole bill, so `owed` follows at once, and a charge that was paid off can owe again. A mend alone causes no statement.
- A mend whose `amount` is less than what's been taken gets 409 `below_taken`. Only canceling a charge gives money back.
- A statement shows each charge's description as it was when that statement was issued, even on a refund.
- A canceled charge can't be mended or brought back. Any well-formed mend of one gets 409 `canceled`, even an empty one.
- A charge's reference can never be used again, by any farm. Its `from_month` may be any month, even one that's closed or has no price.
- The bank's list for a month has its payments above €0. It gets 409 `not_issued` until the month is closed and no farm is waiting, even if the month has no price.
- A test is recent for a collection if it's from the 30 days that end on the collection's day. A new estimate is the plain mean of the farm's recent tests, or else of its tests from the nearest day, before or after, however far off. A sample that failed isn't used.
- A test from milk that's waiting for a verdict still counts toward estimates, although that milk isn't paid.
- If a farm has no real test at all, an untested collection is on its statement at €0, and is paid as a correction once the farm has any test. That's so even if its sample passed on a rejected load.
- An estimate that's on a statement keeps those of its tests that are recent and still stand. While it has one, no other collection's result changes it. It follows a correction to one of them, and loses one that fails or is withdrawn, or whose collection is canceled. If that collection is given another barcode, it follows that barcode's result.
- A line that holds or rejects milk names no tests. When that milk is next paid on an estimate, as after a pass, a release or a new intake, it keeps the tests that the last line which paid it named, if they're recent and still stand. That's so even if it was also shown as `awaiting_test` in between.
- Any other estimate is only a stand-in, and is chosen afresh at each close, as a new one is. If that changes its tests or its value, the next statement has one correction for the difference, even of €0. Otherwise it has no line.
- A result that confirms an estimate shows as a correction of €0.
- A lab report replaces the verdict or the contents that it gives, and leaves the other. It may come before its collection.
- A canceled collection is kept with 0 liters if a statement has a line for it or names it in `estimated_from`, and is otherwise deleted. Any payment is taken back. If it has no line yet, it goes once on the statement that it would have been on, as a `collection` that's `canceled`, at €0.
- Once a manager has canceled a collection or changed its barcode, a driver's docket with that load, farm and former barcode gets 409 `docket_withdrawn`, and changes nothing. That holds whatever its liters, for every barcode that the collection has had, and for good, even if the day is full or is before the first closed month. While any collection holds the barcode, the answer is `sample_taken`.
- A manager may still record a withdrawn docket, or give a collection its barcode. A driver may use the barcode for another farm or on another load.
- A load's day and tanker can't be mended. A manager cancels its collections, and records them and its intake again on a new load. Milk that was on a statement then shows as taken back and as new, a release has to be given again, and an estimate that used its test loses that test, as with any cancellation.
- A meter keeps disagreeing when at least 3 of the tanker's last 10 measured loads differ from the creamery's figure by over 0.5%. A manager can ask with other numbers.
- The meter report leaves out a load that has no dockets. One that has only some of them counts as disagreeing until the rest come.
- A farmer may learn how busy the cooperative is. Ids count up across all farms, so the gaps in a farmer's own show how many collections, statements and charges the others have. A farmer also sees that a load with their milk on it was rejected, but not whose sample failed.
- No two collections have the same barcode, however far apart they are. Barcodes, registrations, supplier numbers and charges' references are 1 to 40 capital letters, digits and hyphens. Names and descriptions have 1 to 100 characters, and can't be blank.
- Liters are whole, from 1 to 100,000. Fat and protein are from 0.01% to 20%, with two places. Prices are from €0 to €100, with four. A levy is from €0 to €1, with five, and VAT from 0% to 30%, with two. A charge's `amount` and `per_month` are from €0.01 to €1,000,000.
