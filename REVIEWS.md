# Reviews

## 2027-01-08, at 9761dc0

**No bug found.** The cases below follow SPEC.md's rules as the tickets and notes settled them, but could hurt a user.

### What I tried
All of it was on the built program and Postgres.
- README.md's examples, as written.
- Odd text, dates, amounts, ids and filters, and the largest forecast. None got a 500.
- A stranger and another dealer on the reading routes, and an `Idempotency-Key` repeated, or reused for another request.
- 16 callers for a minute on two copies, one of which was killed five times, while they sold, booked in, corrected, graded, delivered and took back. Each `received` agreed with the replies and the cores, no graded core was taken back, and no core was left waiting beside a free deposit.
- 24 deliveries of 10,000, eight at a time (up to 5.2 s each), eight take-backs of 10,000 at once (up to 2.1 s), and 300 arrivals from one dealer, 100 at a time.
- A core on its deposit's last day, at UTC+14 and UTC−11.
- Forecasts for businesses whose real returns are known, with and without scrap.

### For the owner to decide
Worst first. The first two weren't written down anywhere. Families have 180 `return_days`, forecasts are for 90 days, and every core that's tried survives unless it says otherwise.

1. **Scrap makes the expected returns too low, so the planner buys too many.** It follows from the rule that a deposit whose core is scrap counts as one whose core hasn't come, but it isn't among README.md's limits.
   - A dealer bought 100 parts 300 days ago. 80 cores came after 5 days and 20 after 40, and a quarter of each lot was scrap. Another bought 100 parts 20 days ago, and 80 came after 5 days, again a quarter scrap. By that history the other 20 will come, and 15 will be usable. `expected_returns` is 7.50, and a demand of 15 gets `cores_to_buy` 10, where none are needed.
   - It shows in an ordinary business too: six sales a day to one-off buyers for 240 days, with random delays that average 30 days. The demand is the number of usable cores that really come.

     | Scrap | Usable cores that come | `expected_returns` | `cores_to_buy` |
     |-|-|-|-|
     | none | 163 | 167.36 | 0 |
     | 20% | 126 | 104.98 | 27 |
     | 50% | 78 | 54.23 | 46 |
2. **Grading a core as scrap can raise the forecast.** A dealer bought 10 parts 300 days ago. One core came after 40 days and was rebuilt, and one came after 5 and is ungraded. A second dealer's core with no deposit was scrap, and a third dealer bought 200 parts 10 days ago. For a demand of 20, the total is 16.25 and `cores_to_buy` 8. Once the ungraded core is graded scrap, they're 20.00 and 0. Rule 5 still holds, since the total was 20.00 before that core came. But a planner sees bad news cancel a purchase.
3. **Repeat buyers who keep some cores make the forecast too high, so the planner buys too few** (in README.md). One dealer bought 5 a day for 300 days, and returned 4 of them after 30 days. With `sales=450` it expects 419.60 cores, where 360 come. If the sales stopped 30 days ago, it expects 135.26, where none come.
4. **A mistyped deposit or grade is final, and so is its refund** (in NOTES.md). A deposit typed as 4,000,000 cents for 40,000 is refunded as 4,000,000. A good core that's graded scrap by a slip earns the scrap percentage, and grading it again gets 409.
5. **A good core that came in time can earn nothing** (in NOTES.md).
   - A dealer has one deposit, and sends a scrap core and then a good one. The scrap core uses up the deposit.
   - Deposit A was sold 30 days ago and expires in 10, and B was sold 5 days ago and expires in 100. Today's core is booked in first, and takes A. One that came 10 days ago is booked in next, and gets nothing while B stays open. In the other order, both are refunded.
6. **Extra cores that were graded scrap can't be taken back** (the open question in NOTES.md). In the ticket's family, whose ungraded rate is 0.8, book in 100 for 10 and grade the extra 90 scrap. Taking back 90 gets 409 `too_many`, the rate is 0.08, and a demand of 80 gets `cores_to_buy` 990, where 90 are needed. Taking back 10 removes the ten real cores.
7. **One workshop result can cancel a purchase** (in README.md). With one good core rebuilt, 50 untried damaged ones count as 50 rebuilds. Only `workshop_results` warns of it.
8. **A dealer's core that's imported by SQL as already arrived isn't matched** (in README.md). Its deposit stayed open, and a later core took it.

## 2027-01-08, second review, at c66aa38

**No bug found.** This one looked where the first didn't. Its eight cases are still open, and those below are numbered on from them.

### What I tried
All of it was on the built program and Postgres.
- Upgrades from three earlier builds (f7be7f4, f69e8b5 and 8bcf823), each with 400 records and the old copy still serving. Every record read the same, and a key that was used before the upgrade still got its reply. As README.md warns, a build from before purchases gets 500 for a bought core.
- `pg_dump` and a restore, under another date style, time zone and isolation level. The records and the forecast were the same, no taken-back id was used again, and the database still refused changes to deposits, matches and refunds.
- Three copies starting at once on an empty database. Then 8 callers for 45 s, retrying under their keys, while the connections to Postgres were cut 1,976 times, often at the commit. All 2,128 sales and refunds were saved once, and each `received` agreed with the replies.
- One key sent 30 times at once to three copies, a repeat of 10,000 ids from another copy, and a replaced token on another copy.
- Misspelled, repeated and empty fields and parameters, another caller's page cursor, and odd settings.
- Deliveries and take-backs of 10,000 just after a vacuum of empty, small and emptied tables (under 0.4 s each), and slow/large_history.py, which passes.
- Forecasts with little or partial history, and the gaps in README.md and NOTES.md that are listed below.

### For the owner to decide
Worst first, with the same defaults as above. Cases 9, 10, 14, 15 and 16 weren't written down anywhere.

9. **In a young family, one slow core can cancel a purchase, with no warning.** A dealer bought 100 parts 55 days ago, and 20 cores came after 10 days. Another bought one part 61 days ago. For a demand of 80, `expected_returns` is 0 and `cores_to_buy` 80. Once that one part's core is booked in, after 60 days, and rebuilt, they're 80.00 and 0: all 80 missing cores are now taken as certain. Nothing in the reply shows how few deposits the delays rest on, and `workshop_results` is a reassuring 21.
10. **A depot that starts by entering only its open deposits is told to buy too many.** One-off buyers took 5 parts a day for 180 days, and 4 cores in 5 come after 30 days, so 120 are still to come. With the whole history, `expected_returns` is 120.00, and a demand of 120 needs none. With only the deposits that were open 15 days ago, and everything since, it's 42.86 and `cores_to_buy` is 78. README.md doesn't say that the settled deposits are needed too.
11. **One bad purchase writes off the dealers' cores** (in README.md and NOTES.md). A family has 20 returns that came after 30 days and were rebuilt, 80 more that came after 30 days and are ungraded, and 100 deposits from 10 days ago. For a demand of 180, the total is 180.00 and `cores_to_buy` 0. After 80 bought cores are graded scrap, the total is 52.00 and `cores_to_buy` 640, though no dealer has ever sent scrap. `expected_returns` alone falls from 100.00 to 36.00.
12. **A dealer can lose a refund to the depot's paperwork** (in NOTES.md).
    - A part was sold 60 days ago, and its core came today and was graded damaged. The family's `return_days` is then cut from 180 to 30, before the sale is recorded. The deposit is `expired` at once, and the core earns nothing, where the terms at the sale gave 20,000 of its 40,000 cents.
    - A clerk books a good core in under another family's part number. It earns nothing, its deposit stays open, and the part can't be corrected.
13. **One sale can be refunded several times** (in NOTES.md). `INV-1`, `inv-1` and `INV-1 ` with a trailing space are three deposits, and three cores earn 40,000 cents each. None can be removed.
14. **A refused write runs again under its `Idempotency-Key`.** Taking back 5 from a purchase with no cores gets 409 `too_many`. After a delivery of 5, the same call with the same key gets 200 and removes them. A refused delivery does likewise. That's the server library's rule, and a common one, but README.md says without exception that a repeat "gets the first reply".
15. **A misspelled or empty filter is ignored.** `GET /cores?settled_on=` and `?settled=2027-01-01` list every core, so a script that pays a day's refunds could pay them all again. A forecast with `day=3` is for 90 days. A misspelled field in a body gets 400.
16. **`/healthz` answers 200 while Postgres can't be reached,** and calls that need it get 503. A monitor that watches only that route misses the outage.

## 2027-01-08, the owner's answers

Cases 11, 13, 15 and 16 are fixed, and so is the wrong part in case 12. The rest keep their behavior. Case 6 is now rule 21 in NOTES.md, and README.md describes cases 1, 9, 10 and 14.
