# Reviews

## 2027-01-08, at 9761dc0

**No bug found.** The cases below follow SPEC.md's rules as the tickets and notes settled them, but could hurt a user.

### What I tried
All of it was on the built program and Postgres.
- README.md's examples, as written.
- Odd text, dates, amounts, ids and filters, and the largest forecast. None got a 500.
- A stranger and another dealer on the reading routes, and an `Idempotency-Key` repeated, or reused for another request.
- 16 callers for a minute on two copies, one of which was killed five times, while they sold, booked in, corrected, graded, delivered and took back. Each `received` agreed with the replies and the cores, no graded core was taken back, and no core was left waiting beside a free deposit.
- 24 deliveries of 10,000, eight at a time (up to 5.2 s each), eight take-backs of 10,000 at once (up to 2.1 s), and 300 arrivals from one dealer, 100 at a time.
- A core on its deposit's last day, at UTC+14 and UTC−11.
- Forecasts for businesses whose real returns are known, with and without scrap.

### For the owner to decide
Worst first. The first two weren't written down anywhere. Families have 180 `return_days`, forecasts are for 90 days, and every core that's tried survives unless it says otherwise.

1. **Scrap makes the expected returns too low, so the planner buys too many.** It follows from the rule that a deposit whose core is scrap counts as one whose core hasn't come, but it isn't among README.md's limits.
   - A dealer bought 100 parts 300 days ago. 80 cores came after 5 days and 20 after 40, and a quarter of each lot was scrap. Another bought 100 parts 20 days ago, and 80 came after 5 days, again a quarter scrap. By that history the other 20 will come, and 15 will be usable. `expected_returns` is 7.50, and a demand of 15 gets `cores_to_buy` 10, where none are needed.
   - It shows in an ordinary business too: six sales a day to one-off buyers for 240 days, with random delays that average 30 days. The demand is the number of usable cores that really come.

     | Scrap | Usable cores that come | `expected_returns` | `cores_to_buy` |
     |-|-|-|-|
     | none | 163 | 167.36 | 0 |
     | 20% | 126 | 104.98 | 27 |
     | 50% | 78 | 54.23 | 46 |
2. **Grading a core as scrap can raise the forecast.** A dealer bought 10 parts 300 days ago. One core came after 40 days and was rebuilt, and one came after 5 and is ungraded. A second dealer's core with no deposit was scrap, and a third dealer bought 200 parts 10 days ago. For a demand of 20, the total is 16.25 and `cores_to_buy` 8. Once the ungraded core is graded scrap, they're 20.00 and 0. Rule 5 still holds, since the total was 20.00 before that core came. But a planner sees bad news cancel a purchase.
3. **Repeat buyers who keep some cores make the forecast too high, so the planner buys too few** (in README.md). One dealer bought 5 a day for 300 days, and returned 4 of them after 30 days. With `sales=450` it expects 419.60 cores, where 360 come. If the sales stopped 30 days ago, it expects 135.26, where none come.
4. **A mistyped deposit or grade is final, and so is its refund** (in NOTES.md). A deposit typed as 4,000,000 cents for 40,000 is refunded as 4,000,000. A good core that's graded scrap by a slip earns the scrap percentage, and grading it again gets 409.
5. **A good core that came in time can earn nothing** (in NOTES.md).
   - A dealer has one deposit, and sends a scrap core and then a good one. The scrap core uses up the deposit.
   - Deposit A was sold 30 days ago and expires in 10, and B was sold 5 days ago and expires in 100. Today's core is booked in first, and takes A. One that came 10 days ago is booked in next, and gets nothing while B stays open. In the other order, both are refunded.
6. **Extra cores that were graded scrap can't be taken back** (the open question in NOTES.md). In the ticket's family, whose ungraded rate is 0.8, book in 100 for 10 and grade the extra 90 scrap. Taking back 90 gets 409 `too_many`, the rate is 0.08, and a demand of 80 gets `cores_to_buy` 990, where 90 are needed. Taking back 10 removes the ten real cores.
7. **One workshop result can cancel a purchase** (in README.md). With one good core rebuilt, 50 untried damaged ones count as 50 rebuilds. Only `workshop_results` warns of it.
8. **A dealer's core that's imported by SQL as already arrived isn't matched** (in README.md). Its deposit stayed open, and a later core took it.
