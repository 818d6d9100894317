# Notes

## Open questions about the spec
None.

## Rules that must always hold
1. A core settles at most one deposit, and no deposit is refunded twice.
2. A refund is never more than was paid.
3. A core takes the free deposit that is nearest expiry, among its own dealer's in its own family. It's never left waiting beside one that it was in time for, even after a correction.
4. A core is in time from the day of the sale through the day of the expiry, by the depot's calendar, however late it's inspected. One that arrived on any other day doesn't get that deposit.
5. A deposit, an arrival, a match, a grade, a refund and a workshop result are final. There are two exceptions. A clerk may correct the arrival date of a core that has no deposit, and its part too unless it was bought. A clerk may also take back a bought core, but never once it's graded.
6. No new deposit has the reference of another of its dealer's, even in other capitals or with blanks around it.
7. A bought core never takes a deposit or earns a refund.
8. A purchase's `received` is the number of its cores, and never more than was ordered. No core counts as both on order and arrived.
9. Taking back removes only that purchase's own cores. They're then in no list or forecast, and their ids are never used again. So taking back a whole delivery, straight after it's booked in, leaves the purchase and the forecast as they were before it.
10. A scrap core is never rebuilt, and never counts toward a forecast. A core that arrives and is graded scrap never leaves the expected rebuilds higher than they were just before it came.
11. Once a dealer's core has been graded in a family, grading a bought core as scrap never changes what's expected from dealers' cores.
12. A planner is told to buy enough cores to cover the demand, with those on order, and no more. Ordering that many, due within the forecast's days, brings `cores_to_buy` to 0.
13. A dealer never sees or changes another dealer's records or a bought core, and never dates or grades a core.
14. An account has at most one token that works.
15. A list or a forecast never ignores a parameter that it was sent, other than a list's empty `after`.

## Other rules
- Dates are from 1970 on. A sale or an arrival is dated today unless a date is sent, which may be in the past but not the future. A purchase may be due on any day.
- A core with no deposit is still graded, rebuilt and forecast. If a deposit that it was in time for is recorded later, the earliest such core gets it.
- An earlier arrival or sale that's recorded late only gets what's still unmatched, even where swapping two matches would have refunded one more core. So import history in order of date.
- If a corrected core gets a deposit and is already graded, its refund is settled on the day of the correction. Its grade and workshop result count in its new part's family.
- In an arrival or a correction, a null is a field that wasn't sent.
- A scrap core uses up its deposit, even if it earns nothing. So a dealer with one deposit who sends a scrap core and then a good one gets nothing for the good one.
- A core that fails in the workshop keeps its refund.
- A family's name, a part number, a return's reference among its dealer's returns, and a purchase's reference among all purchases are each unique, and are compared exactly. A part stays in one family. A withdrawn return's reference can be used again, and a closed purchase's can't.
- A deposit's reference is stored as typed. When it's compared, `É` and `é` differ, and a no-break space isn't a blank. Twin references that an earlier build stored can each be refunded.
- An open purchase takes a delivery whenever it's due. A delivery that's dated in the future gets 400 even if the purchase isn't open.
- A purchase with the wrong part or quantity can be closed, and ordered again under another reference.
- Taking back goes by purchase and not by delivery, has no time limit, and keeps no record of the cores that it removes.
- A delivery that's sent again under its `Idempotency-Key` gets its first `core_ids` and books in nothing, even if those cores have since been taken back.
- Ids may have gaps. They're counted across all dealers, so the gaps in a dealer's own show how many other deposits and cores there are, though not whose they are or what they hold.
- A dealer may have 10,000 returns on the way. A name, a part number or a reference has 1 to 100 characters. Money is in cents of one currency, from 0 to 10^12. `return_days` and a forecast's `days` go up to 36,500, and its `demand` to 10^9.
- A forecast leaves out returns after an expiry, and the workshop's lead time. Registering a return doesn't change it, since that core's deposit is already counted.
