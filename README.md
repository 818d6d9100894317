# Old Pumps Coming Back

An HTTP service on Postgres that matches the worn parts ("cores") that dealers return to their deposits, and forecasts how many rebuilt parts those returns can support.

## Running it
It needs Postgres 14 or later, and creates its own tables. Several copies can share a database. A build from before purchases can't read a bought core, so upgrade every copy before the first delivery. An older copy that's still serving gets 500, and saves nothing, for another spelling of a deposit's reference.

    stet build
    export ADMIN_TOKEN=$(openssl rand -hex 16)
    DATABASE_URL=postgres://… tmp/main

It listens on 127.0.0.1:8080, unless you set `HOST` or `PORT`. For a development database, run `kit/bin/with-database tmp/main` in place of the last line.

Set `TIME_ZONE` to the depot's IANA name, such as `America/Los_Angeles`, and give every copy the same one. It's `UTC` if unset. "Today" is the date there, for default dates, the check for the future, a deposit's status, `settled_on` and forecasts. Changing it shifts no stored date, and an unknown name stops the start before the database is changed. The zones' rules are built in, so if the depot's country changes its rules, build again with a newer Stet.

This follows one pump from its sale to a forecast, on a new database:

    api() { curl -s "127.0.0.1:8080$1" -H "Authorization: Bearer ${3:-$ADMIN_TOKEN}" ${2:+--json} ${2:+"$2"}; echo; }
    api /families '{"name": "Main pumps", "terms": {"return_days": 180, "damaged_refund_percent": 50, "scrap_refund_percent": 0}}'
    api /parts '{"part_number": "P-100", "family_id": 1}'
    api /accounts '{"name": "Ann Plant Hire", "role": "dealer"}'
    DEALER=$(api /accounts/2/token '{}' | cut -d'"' -f4)
    api /deposits '{"dealer_id": 2, "reference": "INV-1", "part_number": "P-100", "paid_cents": 40000}'
    api /cores '{"reference": "RMA-1", "part_number": "P-100"}' "$DEALER"
    api /cores/1/arrival '{}'
    api /cores/1/inspection '{"grade": "damaged"}'    # "refund_cents":20000
    api /cores/1/rebuild '{"survived": true}'
    api '/families/1/forecast?demand=5&days=90'       # "cores_to_buy":5

This goes on to buy those five, and follows the purchase back into the forecast:

    api /purchases '{"reference": "PO-1", "part_number": "P-100", "quantity": 5, "due_on": "'$(date -u +%F)'"}'
    api '/families/1/forecast?demand=5'               # "on_order":5, "cores_to_buy":0
    api /purchases/1/deliveries '{"quantity": 3}'     # "core_ids":[2,3,4]
    api '/families/1/forecast?demand=5'               # "on_order":2, "from_ungraded":3.00, "cores_to_buy":0
    api /purchases/1/close '{}'                       # "received":3, "outstanding":0
    api '/families/1/forecast?demand=5'               # "on_order":0, "cores_to_buy":2

To put a mistyped delivery right, a clerk takes back the extra cores. Here 10 came, and 100 were booked in:

    api /purchases '{"reference": "PO-2", "part_number": "P-100", "quantity": 100, "due_on": "'$(date -u +%F)'"}'
    api /purchases/2/deliveries '{"quantity": 100}'   # "core_ids":[5,6,…,104]
    api /purchases/2/take-back '{"quantity": 90}'     # "core_ids":[15,16,…,104]
    api /purchases/2                                  # "received":10, "outstanding":90, "status":"open"

Don't grade the extra cores as scrap to be rid of them. A grade is final, so a graded core can't be taken back.

## Routes
Each account has one role. An admin can also do any staff job. Dealers see only their own deposits and cores, and staff see all of them. A `?` marks what's optional.

| Route | Who | Sends |
|-|-|-|
| `POST /accounts` | admin | `name`, `role` |
| `POST /accounts/:id/token` | admin | Nothing. The account's last token stops working. Account 1 gets 409: to replace its token, change `ADMIN_TOKEN` and restart |
| `GET /accounts` | staff | |
| `POST /families` | clerk | `name`, `terms` |
| `PUT /families/:id/terms` | clerk | `return_days`, `damaged_refund_percent`, `scrap_refund_percent` |
| `POST /parts` | clerk | `part_number`, `family_id` |
| `GET /families`, `GET /parts` | any role | For parts, `family_id?` |
| `POST /deposits` | clerk | `dealer_id`, `reference`, `part_number`, `paid_cents`, `sold_on?`, `expires_on?` |
| `GET /deposits`, `GET /deposits/:id` | any role | `dealer_id?`, `family_id?`, `status?` |
| `POST /cores` | dealer | `reference`, `part_number` |
| `DELETE /cores/:id` | dealer | Nothing. It works until the core arrives |
| `POST /cores/:id/arrival` | clerk | `arrived_on?`, and `part_number?` if it isn't the part that was registered |
| `PUT /cores/:id/arrival` | clerk | `arrived_on`, `part_number` or both, to correct a core that has no deposit. It keeps whichever isn't sent, moves to its part's family, and is then matched. Any other core gets 409 `already_matched` or `not_arrived`, and a part for a bought core gets 409 `bought_core` |
| `POST /cores/:id/inspection` | inspector | `grade`: `good`, `damaged` or `scrap` |
| `POST /cores/:id/rebuild` | workshop | `survived` |
| `GET /cores`, `GET /cores/:id` | any role | `dealer_id?`, `purchase_id?`, `family_id?`, `status?`, `reference?`, and `settled_on?` for a day's refunds |
| `POST /purchases` | planner | `reference`, `part_number`, `quantity` (1 to 10,000), `due_on` |
| `PUT /purchases/:id/due` | planner | `due_on` |
| `POST /purchases/:id/close` | planner | Nothing. It gives up what's outstanding |
| `POST /purchases/:id/deliveries` | clerk | `quantity`, `arrived_on?`. It answers with the new cores' `core_ids`, or 409 `over_delivery` if that's more than is outstanding |
| `POST /purchases/:id/take-back` | clerk | `quantity` (1 to 10,000). It removes that many of the purchase's ungraded cores, those booked in last first, and answers with their `core_ids`, lowest first. If there aren't that many, it gets 409 `too_many` and removes none |
| `GET /purchases`, `GET /purchases/:id` | staff | `family_id?`, `status?` |
| `GET /families/:id/forecast` | planner | `demand`, `days?` (90), `sales?` (0, up to 1,000,000) |
| `GET /healthz` | anyone | Nothing. It gets 503 unless Postgres answers within 3 seconds, and 200 again once it does, with no restart |

- A core is `registered`, then `arrived`, then `scrapped` or `awaiting_rebuild`, and then `rebuilt` or `failed`.
- A deposit gets 409 `reference_taken` if its dealer has one whose reference differs only in the case of A to Z, or in spaces, tabs or line breaks at either end.
- A deposit is `open` or `expired`, then `matched` when its core arrives, and `settled` when that's graded.
- A purchase is `open` until it has all come (`received`) or is `closed`. Then a delivery, a new date or a close gets 409 `not_open`.
- Taking back lowers `received`, so a `received` purchase is `open` again, with the same `due_on`. A `closed` one stays closed, with nothing outstanding. The cores get 404 from then on.
- A bought core starts as `arrived`. It has a `purchase_id` in place of a `dealer_id` and a `reference`, and never has a deposit.
- A list takes `limit`, up to 100, and `after`, which is the last page's `next`, or empty for the first page.
- A list or a forecast gets 400 for a parameter that it doesn't take, one that's sent twice, or an empty one other than a list's `after`. The reply's `field` names it.
- A write that's sent again within a day with the same `Idempotency-Key` header gets the first reply, if that was a success. A write that was refused runs again under its key, and may succeed this time. Asking for a token always makes a new one.

## The forecast
`demand` is how many parts the planner needs rebuilt, beyond those already on the shelf.

- `expected_returns` is how many open deposits should have a good or damaged core back within `days`. It goes by the family's past delays, in a Kaplan-Meier estimate, so cores that are still out or never came count too. It's the lower of two numbers: what the open deposits should give at their ages, and what all sales should give at the rate that sales have really given cores.
  - Both leave out scrap. A deposit whose core is graded scrap counts as one whose core hasn't come, except that it isn't among the open deposits.
  - An ungraded core counts as a return, and the result is then multiplied by the share of past returns that should prove usable. In that share a good or damaged core counts as 1, and an ungraded one as the share of the dealers' graded cores that weren't scrap.
- `expected_new_returns` is how many usable cores should come back for `sales`, the parts that the planner expects to sell from tomorrow through the last day. Each has the chance, by the same delays, that its core is back by the last day and within the family's present `return_days`. It allows for ungraded cores by the same share.
- `on_order` is how many outstanding cores are due from today through the forecast's last day. `overdue` is how many were due before today, which aren't counted on. Those due later are in neither.
- `survival_rates` are the workshop's results for each grade. `usable` is their average over the good and damaged cores. `ungraded` also allows for the share that turn out to be scrap. `ungraded_returns` is worked out in the same way, from the same `good` and `damaged` rates, but over the dealers' graded cores alone, with or without a deposit. Until a dealer's core is graded in the family, it and the share above go by all of the family's graded cores.
- `workshop_results` is how many `good` and `damaged` cores the workshop has tried, whether they survived or failed. The rates rest on just those, and a grade with none goes by the other's.
- `expected_rebuilds` applies those rates to the graded cores, dealers' ungraded cores (at `ungraded_returns`), bought ungraded cores and those on order (at `ungraded`) and both kinds of expected returns (at `usable`).
- `cores_to_buy` covers the rest of the demand at the ungraded rate. It's what would be needed with nothing on order, less `on_order`, and never below 0. It's null if some are needed and that rate is zero, since no number would do.

It has these limits:
- **Sales are taken as even** over the forecast's days. If they'll mostly come late, fewer of their cores will be back in time.
- **Bought cores are taken as no worse than the family's average.** A poor supplier only shows once its cores are graded, and then lowers the rate for every supplier's. If their cores fail in the workshop, that lowers the rates for dealers' cores too.
- **For repeat buyers who keep some cores, the returns are still too high if sales slow,** whatever `sales` says. The records can't say which sale a core came from, so its delay is counted from the deposit that it took. For such a dealer that's an older sale than the real one, and today's deposits are expected to be settled by later sales' cores in the same way. So `expected_returns` counts on cores from sales not yet made, and is far too high once they stop. In one trial, 30 days after a steady dealer's last sale, it expected 314 cores when none was left to come.
- **For the same dealers, `sales` can promise too much even if sales hold.** Nearly all of their older deposits get matched, so nearly every planned sale is expected to bring a core. For a steady dealer who keeps one core in five, the two kinds of returns came to 432 in 90 days, where 360 would come.
- **With scrap, `expected_returns` can run low,** and the planner then buys too many. In a trial with 20% scrap and varied delays, it was low by a sixth.
- **In a young family, one slow core can raise `expected_returns` a long way.** If no other deposit has been out as long, all that are still out are expected to follow it. In one trial, a single return took it from 0 to 80.
- **A depot that starts from old records has to enter the settled deposits and their cores, as well as the open ones.** Otherwise the history has too few returns. In one trial it expected 43 cores, where 120 would come.

## How sure it is
**Proved,** for any call that gets an answer. The proofs cover the calculations, and not the SQL around them. So finding a core's deposits, counting cores and orders, and saving and reading back terms, matches and refunds are only tested, or checked by the database as listed below.
- **Matching.** A core only takes a deposit that it arrived in time for, and no two cores take the same one. If any is still open for it, it gets the one nearest expiry, and the first of a tie. So no deposit is left free while a core that was in time for it goes without.
- **Refunds.** A refund is never negative or more than was paid. A good core earns all of it, and a damaged or scrap one earns its percentage, rounded down to a cent.
- **The forecast's sums,** which take the expected returns as given.
  - A grade's workshop results are its cores that survived and those that failed. Its survival rate is the share that survived, or the other grade's rate if it has no results.
  - The usable rate is the average rate of the good and damaged cores. The ungraded rate is the average of all graded cores, with scrap as zero. `ungraded_returns` is that average over the dealers' graded cores, or equals the ungraded rate if there are none. Every rate is right to within a millionth.
  - The expected rebuilds count waiting cores at their grade's rate, dealers' ungraded cores at `ungraded_returns`, bought ones and those on order at the ungraded rate, and expected returns at the usable rate. Each amount is right to within a hundredth of a part, and the total is their sum.
  - `cores_to_buy` is the fewest cores that, with those on order, cover the rest of the demand at the ungraded rate, to the nearest hundredth of a part. It's 0 just when the total meets the demand, and null only if no number would do.
  - With `cores_to_buy` more on order, and nothing else changed, there are none to buy.
  - Scrap never raises the expected rebuilds, unless the expected returns rise. They can rise when a returned core is graded scrap, and take the total up with them (REVIEWS.md has a case).
  - Once a dealer's core is graded, more bought scrap changes no rate but the ungraded one, nor the share of dealers' ungraded cores that's taken for scrap.
- **Expected returns have only a proved limit.** `expected_returns` is never more than the number of open deposits. `expected_new_returns` is 0 if `days` is 0, and every call checks that it's no more than `sales`. Nothing proves that either is a good estimate.
- **Jobs.** The check for each staff job lets in that role and the admin, and nobody else. The check for a dealer lets in only dealers. Signing in, and which check each route has, are only tested.

**Checked by the database** at run time, whoever writes:
- A core has at most one deposit and a deposit one core, of the same dealer and family, and the core arrived in time.
- No new deposit has another spelling of one of its dealer's references.
- The refund is no more than was paid, and scrap is never rebuilt.
- A bought core has no dealer, deposit or refund, and is of its purchase's part.
- A purchase's `received` is the number of its cores, and no more than was ordered. Its reference, part and quantity are never altered, and once it isn't open, the only change that it takes is a fall in `received`.
- Account 1 has no token besides `ADMIN_TOKEN`.
- A deposit, a core's dealer or purchase, an arrival, a match, a grade, a refund with its date, and a workshop result are never altered, except for the arrival date and part of a core with no deposit. No deposit is deleted, nor a dealer's core that has arrived, nor any core that has a grade.
- No new deposit, arrival or correction leaves a core waiting beside a free deposit that it was in time for. This doesn't cover a dealer's core that's inserted as already arrived, which no route does, so an import has to match its own.

**Only tested,** besides what's named above:
- That the stored match is the one nearest expiry, that a corrected core is matched as a new arrival would be, and that a late inspection changes nothing. Matches, refunds and forecasts are each compared with a plain model, and expected returns with steady businesses whose real returns are known. Those businesses have no scrap.
- That once a returned or bought core is graded scrap, the expected returns and rebuilds are no higher than just before it arrived.
- That once a dealer's core is graded, a purchase of scrap leaves the expected returns and rebuilds as they were.
- That no request gets a 500. A search sends generated requests to each route, on a database that also checks each match's expiry and each refund's amount.
- That dealers are kept apart, and that no reply to one depends on another's records, apart from the gaps in ids (see NOTES.md).
- That no dealer sees a purchase or a bought core.
- That taking back removes the purchase's own last ungraded cores and no others, that their ids aren't used again, and that taking back a whole delivery straight away leaves the purchase and the forecast as they were. Deliveries and taking back are compared with a plain model too.
- That a forecast made while cores are delivered or taken back counts them once, and that delivering or taking back 10,000 takes under 10 seconds.
- That each route's day ends at the depot's midnight, and that an unknown `TIME_ZONE` stops the start.
- That `/healthz` gets 503 while Postgres refuses, drops or ignores connections, and 200 once it's back.
- That a new token ends the account's last one.
- The lists' filters and pages, and that no list or forecast ignores a parameter.
- Crashes and retries during a sale, an inspection, a delivery or a take-back, and races, in as few as 7 orders each.

The scripts in test/ need Python 3 and `psql`. They race two copies of the server, time one while Postgres's statistics are out of date, and try the largest deliveries, take-backs and orders. One on 200,000 deposits takes over a minute, so run it by hand after `stet build`:

    PORT=8090 PROGRAM=tmp/main DATA=$(mktemp -d) kit/bin/with-database slow/large_history.py
