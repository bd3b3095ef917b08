# Notes

## Open questions
SPEC.md doesn't settle these. Each says what the program does until the owner decides.

1. **Is a farm on a rejected load paid while its own sample has no verdict?** No. The collection is on its statement at €0, and is paid as a correction once the sample passes. Some results never come, so a manager can release it for payment.
2. **Is a farm paid if its sample failed but the creamery accepted the load?** Yes, since the milk was used. There are no penalties, and a farm that spoils a load isn't charged for the others' milk.
3. **What's a "recent average"?** The plain mean of the farm's tests from the 30 days that end on the collection's day. If there are none, it's the farm's tests from the nearest day, before or after, however far off. A sample that failed isn't used.
4. **What if a farm has no real test at all?** Nothing can be estimated, so the collection is on its statement at €0, and is paid as a correction once the farm has any test.
5. **What's the price formula?** The usual Irish A + B − C: euros for each kg of protein and of fat, less a charge for each liter, at 1.03 kg a liter. There's no VAT, levy or bonus.
6. **When does a meter "keep disagreeing"?** When at least 3 of the tanker's last 10 measured loads differ from the creamery's figure by over 0.5%. A manager can ask with other numbers.

## Rules that must always hold
1. Each of my collections is on exactly one statement. None is missed, and none is paid twice.
2. A late result adds only the difference. All that I've been credited for a collection comes to what it's worth.
3. An estimate for my milk uses only my own farm's real tests, and never another farm's or another estimate.
4. If a load is rejected and my own sample passed, I'm paid in full.
5. A statement that I've been given never changes, and it adds up.
6. No other farmer can see my collections or my statements.
