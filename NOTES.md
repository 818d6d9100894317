# Notes

## Open questions about the spec
None.

## Rules that must always hold
1. A core settles at most one deposit, and no deposit is refunded twice.
2. A refund is never more than was paid.
3. A core takes the open deposit that is nearest expiry, among its own dealer's in its own family.
4. A core that arrived in time gets its deposit, however late it's inspected. One that arrived after the expiry doesn't.
5. A scrap core is never rebuilt, and never counts toward a forecast. A core that arrives and is graded scrap never leaves the expected rebuilds higher than they were just before it came.
6. A planner is told to buy enough cores to cover the demand, with those on order, and no more.
7. A dealer never sees or changes another dealer's records, and never dates or grades a core.
8. No core is left waiting beside a free deposit that it was in time for, even after a correction.
9. A deposit, an arrival, a match, a grade, a refund and a workshop result are final. The only exceptions are that a clerk may correct the arrival date of a core that has no deposit, and its part too unless it was bought, and may take back a bought core that has no grade. No correction changes a match or a refund.
10. An account has at most one token that works.
11. A core that's booked in on its last day, by the depot's calendar, is in time.
12. A bought core never takes a deposit or earns a refund, and no dealer sees it.
13. A purchase's `received` is the number of its cores, and never more than was ordered. No core counts as both on order and arrived.
14. Ordering `cores_to_buy` more, due within the forecast's days, brings it to 0.
15. Taking back a whole delivery, straight after it's booked in, leaves the purchase and the forecast as they were before it.
16. Taking back never touches a dealer's core, or another purchase's.
17. A core that was taken back is in no list or forecast, and its id is never used again.
18. A list or a forecast never ignores a parameter that it was sent, other than an empty `after`.
19. No new deposit has the reference of another of its dealer's, even in other capitals or with blanks around it.
20. Once a dealer's core has been graded in a family, grading a bought core as scrap never changes what's expected from dealers' cores.
21. A graded core is never taken back.

## Other rules
- Dates are days in the depot's calendar (`TIME_ZONE`), from 1970 on. A sale or an arrival is dated today unless a date is sent, which may be in the past but not the future. A purchase may be due on any day.
- The dealer is the buyer. A deposit belongs to the dealer who paid it, and only that dealer's cores can settle it.
- A core is in time from the day of the sale through the day of the expiry. Of deposits that expire on the same day, the one recorded first is used.
- A deposit expires `return_days` after the sale, unless it has its own date. It keeps the terms that its family had when it was recorded.
- A core with no deposit is still graded, rebuilt and forecast. If a deposit that it was in time for is recorded later, the earliest such core gets it.
- Late paperwork undoes no match. An earlier arrival or sale that's recorded late only gets what's still unmatched, even where swapping two matches would have refunded one more core. So import history in order of date.
- A corrected core is matched as a new arrival of that date and part would be. If it gets a deposit and is already graded, its refund is settled on the day of the correction. Its status, grade and workshop result stay, and count in its new part's family. In a correction, a null is a field that wasn't sent.
- Other mistakes are final, whether in a deposit, a matched core's date or part, a grade or a workshop result. A purchase with the wrong part or quantity can be closed, and ordered again under another reference.
- A good core earns the whole deposit. The deposit's terms say what percentage a damaged or a scrap one earns.
- A scrap core uses up its deposit, even if it earns nothing. So a dealer with one deposit who sends a scrap core and then a good one gets nothing for the good one.
- A core that fails in the workshop keeps its refund.
- The service records what is owed, and moves no money.
- A part number is matched exactly as it's spelled, and stays in one family.
- A deposit's reference is stored as typed, but compared without the case of A to Z, or any spaces, tabs, line feeds and carriage returns at either end. Nothing else is overlooked, so `É` and `é` differ, and so does a no-break space. Twins that an earlier build stored stay, and each can be refunded. One deposit is for one part.
- A return's reference is unique among its dealer's returns, and is compared exactly.
- A purchase's reference is unique among all purchases, even closed ones, and is compared exactly.
- An open purchase takes a delivery whenever it's due. A delivery that's dated in the future gets 400 even if the purchase isn't open.
- Taking back goes by purchase and not by delivery, and has no time limit. No record is kept of the cores that it removes. It passes over graded cores, even if they were booked in last, so extra ones that were graded scrap stay, and still lower their family's `ungraded` rate.
- A delivery that's sent again under its `Idempotency-Key` gets its first `core_ids` and books in nothing, even if those cores have since been taken back.
- Ids may have gaps. They're counted across all dealers, so the gaps in a dealer's own show how many other deposits and cores there are, though not whose they are or what they hold.
- A dealer may have 10,000 returns on the way. Money is in cents of one currency, up to 10^12. `return_days` and a forecast's `days` go up to 36,500.
- There's no forecast (409 `no_history`) until the workshop has a result in that family. A grade with no results yet goes by the other grade's.
- A forecast allows for the scrap among ungraded returns by the share of scrap in the family's graded cores from dealers, with or without a deposit. While it has none, the bought ones stand in. A bought core's workshop result always counts toward its grade's rate, for dealers' cores too.
- A forecast leaves out returns after an expiry, the workshop's lead time, orders that are overdue or due after its last day, and sales that the planner doesn't give it (though not always their cores, as README.md says). Registering a return doesn't change it, since that core's deposit is already counted.
