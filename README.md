# Old Pumps Coming Back

This is an HTTP service for a depot that rebuilds excavator parts. A dealer who buys a rebuilt part pays a deposit, and gets it back by returning the worn part, which is called a core. The service matches each core to a deposit, works out the refund, and tells planners how many more cores they have to buy. It keeps its data in Postgres.

## How a core is matched and refunded
1. A clerk groups interchangeable parts into a family, and gives it terms. They say how many days a core has to come back, and what percentage of the deposit a damaged or a scrap one earns.
2. A clerk records the deposit on each part that's sold. It expires after the family's `return_days`, unless it has a date of its own, and it keeps the terms that it was recorded with.
3. The dealer registers a return, and a clerk books the core in when it arrives. It then takes one of that dealer's deposits in the same family. Of the free ones that were open on the day that it arrived, it takes the one nearest expiry, and of a tie, the one that was recorded first.
4. An inspector grades the core, which settles its deposit, however late that happens. A good core earns the whole deposit, and a damaged or scrap one earns its percentage, rounded down to a cent. The service records what is owed, and moves no money.
5. The workshop tries to rebuild each core that isn't scrap, and records whether it survived.

A planner can also buy cores from a supplier. Those are graded and rebuilt in the same way, but have no deposit.

## Trying it
You need Stet, Postgres 14 or later, `curl` and `openssl`. Run all of these commands in one shell, from the project's top folder. The first ones start the server in the background, on a new development database, with its log in server.log:

    stet build
    export ADMIN_TOKEN=$(openssl rand -hex 16)
    DATABASE_URL= DATA=$(mktemp -d) kit/bin/with-database tmp/main > server.log 2>&1 &
    SERVER=$!
    curl -s --retry 30 --retry-delay 1 --retry-connrefused 127.0.0.1:8080/healthz; echo

The next ones follow one pump from its sale to a forecast. `api` calls a route as the admin, unless it's given another token.

    api() { curl -s "127.0.0.1:8080$1" -H "Authorization: Bearer ${3:-$ADMIN_TOKEN}" ${2:+--json} ${2:+"$2"}; echo; }
    api /families '{"name": "Main pumps", "terms": {"return_days": 180, "damaged_refund_percent": 50, "scrap_refund_percent": 0}}'
    api /parts '{"part_number": "P-100", "family_id": 1}'
    api /accounts '{"name": "Ann Plant Hire", "role": "dealer"}'
    DEALER=$(api /accounts/2/token '{}' | cut -d'"' -f4)
    api /deposits '{"dealer_id": 2, "reference": "INV-1", "part_number": "P-100", "paid_cents": 40000}'
    api /cores '{"reference": "RMA-1", "part_number": "P-100"}' "$DEALER"
    api /cores/1/arrival '{}'
    api /cores/1/inspection '{"grade": "damaged"}'    # "refund_cents":20000
    api /cores/1/rebuild '{"survived": true}'
    api '/families/1/forecast?demand=5&days=90'       # "cores_to_buy":5

The planner then buys those five cores, of which only three come:

    api /purchases '{"reference": "PO-1", "part_number": "P-100", "quantity": 5, "due_on": "'$(date -u +%F)'"}'
    api '/families/1/forecast?demand=5'               # "on_order":5, "cores_to_buy":0
    api /purchases/1/deliveries '{"quantity": 3}'     # "core_ids":[2,3,4]
    api '/families/1/forecast?demand=5'               # "on_order":2, "from_ungraded":3.00, "cores_to_buy":0
    api /purchases/1/close '{}'                       # "received":3, "outstanding":0
    api '/families/1/forecast?demand=5'               # "on_order":0, "cores_to_buy":2

To put a mistyped delivery right, a clerk takes back the extra cores. Here 10 came, and 100 were booked in:

    api /purchases '{"reference": "PO-2", "part_number": "P-100", "quantity": 100, "due_on": "'$(date -u +%F)'"}'
    api /purchases/2/deliveries '{"quantity": 100}'   # "core_ids":[5,6,…,104]
    api /purchases/2/take-back '{"quantity": 90}'     # "core_ids":[15,16,…,104]
    api /purchases/2                                  # "received":10, "outstanding":90, "status":"open"

Don't grade the extra cores as scrap to be rid of them. A graded core can't be taken back, so they would lower the family's `ungraded` rate for good.

When you're done, stop the server:

    kill $SERVER

## Reading a forecast
A planner asks `GET /families/:id/forecast` with three numbers.

| Parameter | What it says |
|-|-|
| `demand` | How many parts have to be rebuilt, beyond those already on the shelf. |
| `days` | How far ahead to look. It's 90 unless you send it. |
| `sales` | How many parts you expect to sell from tomorrow through the last day, up to 1,000,000. It's 0 unless you send it. |

Suppose that ten pumps were sold 200 days ago, with 180 days to come back, and that eight cores came after 30 days. Four were good, and three of those survived the workshop. Two were damaged, and one of those survived. The other two were scrap. Today another 20 pumps were sold. Of 24 cores that were ordered for today, 10 have come and aren't graded yet, and 5 more were due yesterday. On 2027-03-01, `demand=80&sales=90` gets this reply:

    {
      "through": "2027-05-30",
      "demand": 80,
      "expected_returns": 12.00,
      "expected_new_returns": 36.00,
      "on_order": 14,
      "overdue": 5,
      "survival_rates": {
        "good": 0.750000, "damaged": 0.500000, "usable": 0.666666,
        "ungraded": 0.500000, "ungraded_returns": 0.500000
      },
      "workshop_results": {"good": 4, "damaged": 2},
      "expected_rebuilds": {
        "from_graded": 0.00, "from_ungraded": 5.00, "from_returns": 8.00,
        "from_orders": 7.00, "from_new_returns": 24.00, "total": 44.00
      },
      "cores_to_buy": 72
    }

**The answer is at the end.** The depot can expect 44 rebuilt parts by 30 May, which leaves it 36 short. A bought core has an even chance of being rebuilt (the `ungraded` rate), so the planner should buy 72 more. `cores_to_buy` already allows for the cores on order, and is never below 0. It's null if parts are short and no core is expected to survive, since no number would do.

**The first fields count the cores that should arrive** by the last day, which is `through`.

| Field | What it counts | In the example |
|-|-|-|
| `expected_returns` | The good or damaged cores that should come for deposits that are open now | Six in ten past sales gave one, so today's 20 should give 12. |
| `expected_new_returns` | The same for the sales that you expect, if they come within the family's present `return_days` | 60 of the 90 sales leave time for a 30-day delay, and six in ten of those is 36. |
| `on_order` | The ordered cores that haven't come, and are due from today through the last day | 14 of the 24 are still to come. |
| `overdue` | Those that were due before today. The forecast doesn't count on them, or on any that are due after its last day | 5 were due yesterday. |

**`survival_rates` gives the chance that a core becomes a rebuilt part.**

| Rate | Which cores it's for | In the example |
|-|-|-|
| `good`, `damaged` | A core of that grade. If the workshop has tried none, it goes by the other grade | Three of four survived, and one of two. |
| `usable` | A core that's known only not to be scrap. It's the average over the good and damaged cores | Four of those six survived. |
| `ungraded` | A bought core that may yet be scrap. It's the average over all graded cores, with scrap as zero | Four of those eight survived. |
| `ungraded_returns` | A dealer's core that may yet be scrap. It's the same average over the dealers' graded cores alone, with or without a deposit. Until one is graded, it equals `ungraded` | All eight came from a dealer. |

`workshop_results` says how many cores of each grade the workshop has tried, whether they survived or failed. The rates rest on just those, so distrust them while these numbers are small. Until the workshop has a result in the family, a forecast gets 409 `no_history`.

**`expected_rebuilds` counts each core at its rate,** and `total` adds them up.

| Field | Which cores it counts | In the example |
|-|-|-|
| `from_graded` | Good and damaged cores that are waiting for the workshop, at their grade's rate | None is waiting. |
| `from_ungraded` | Cores that are waiting for an inspector, at `ungraded` if they were bought, and otherwise at `ungraded_returns` | Half of 10 is 5. |
| `from_returns` | The expected returns, at `usable` | Two thirds of 12 is 8. |
| `from_orders` | The cores on order, at `ungraded` | Half of 14 is 7. |
| `from_new_returns` | The expected new returns, at `usable` | Two thirds of 36 is 24. |

### How the returns are estimated
Both kinds of returns go by how long the family's past cores took. That's a Kaplan-Meier estimate, so cores that are still out or never came count too. `expected_returns` is worked out in two ways, and the lower answer is used. One asks what the open deposits should give at their ages. The other asks what all sales should give, at the rate that sales have really given cores.

Scrap is left out. A deposit whose core was scrap counts as one whose core hasn't come, though no other core is expected for it. A core that isn't graded yet counts as a return, and both estimates are then lowered by the share of past returns that should still prove to be scrap. That goes by the share of scrap among the dealers' graded cores, or among all of the family's until a dealer's core is graded.

### Where a forecast can mislead
- **Sales are taken as even** over the forecast's days. If they'll mostly come late, fewer of their cores will be back in time.
- **Bought cores are taken as no worse than the family's average.** A poor supplier only shows once its cores are graded, and then lowers the rate for every supplier's. If their cores fail in the workshop, that lowers the rates for dealers' cores too.
- **For repeat buyers who keep some cores, the returns are still too high if sales slow,** whatever `sales` says. The records can't say which sale a core came from, so its delay is counted from the deposit that it took. For such a dealer that's an older sale than the real one, and today's deposits are expected to be settled by later sales' cores in the same way. So `expected_returns` counts on cores from sales not yet made, and is far too high once they stop. In one trial, 30 days after a steady dealer's last sale, it expected 314 cores when none was left to come.
- **For the same dealers, `sales` can promise too much even if sales hold.** Nearly all of their older deposits get matched, so nearly every planned sale is expected to bring a core. For a steady dealer who keeps one core in five, the two kinds of returns came to 432 in 90 days, where 360 would come.
- **With scrap, `expected_returns` can run low,** and the planner then buys too many. In a trial with 20% scrap and varied delays, it was low by a sixth.
- **Grading a core as scrap can raise the forecast,** so bad news can cancel a purchase. While a return is ungraded, all of the expected returns are lowered for the chance that it's scrap. Once it's graded scrap, it leaves the history, and that allowance goes with it. In one trial, a family had 200 open deposits and two past returns, one of them ungraded. Grading that one scrap took the total from 16.25 to 20.00, and `cores_to_buy` for a demand of 20 from 8 to 0. The total is still no higher than it was just before that core came.
- **In a young family, one slow core can raise `expected_returns` a long way.** If no other deposit has been out as long, all that are still out are expected to follow it. In one trial, a single return took it from 0 to 80.
- **A depot that starts from old records has to enter the settled deposits and their cores, as well as the open ones.** Otherwise the history has too few returns. In one trial it expected 43 cores, where 120 would come.

## Routes
A caller sends its account's token as `Authorization: Bearer TOKEN`. Each account has one role. Every role but `dealer` is staff, and an admin can also do any staff job. Dealers see only their own deposits and cores, and staff see all of them. A `?` marks what's optional.

| Route | Who | Sends |
|-|-|-|
| `POST /accounts` | admin | `name`, `role` |
| `POST /accounts/:id/token` | admin | Nothing. The account's last token stops working. Account 1 gets 409: to replace its token, change `ADMIN_TOKEN` and restart |
| `GET /accounts` | staff | |
| `POST /families` | clerk | `name`, `terms` |
| `PUT /families/:id/terms` | clerk | `return_days`, `damaged_refund_percent`, `scrap_refund_percent` |
| `POST /parts` | clerk | `part_number`, `family_id` |
| `GET /families`, `GET /parts` | any role | For parts, `family_id?` |
| `POST /deposits` | clerk | `dealer_id`, `reference`, `part_number`, `paid_cents`, `sold_on?`, `expires_on?` |
| `GET /deposits`, `GET /deposits/:id` | any role | `dealer_id?`, `family_id?`, `status?` |
| `POST /cores` | dealer | `reference`, `part_number` |
| `DELETE /cores/:id` | dealer | Nothing. It works until the core arrives |
| `POST /cores/:id/arrival` | clerk | `arrived_on?`, and `part_number?` if it isn't the part that was registered |
| `PUT /cores/:id/arrival` | clerk | `arrived_on`, `part_number` or both, to correct a core that has no deposit. It keeps whichever isn't sent, moves to its part's family, and is then matched as a new arrival would be. Any other core gets 409 `already_matched` or `not_arrived`, and a part for a bought core gets 409 `bought_core` |
| `POST /cores/:id/inspection` | inspector | `grade`: `good`, `damaged` or `scrap` |
| `POST /cores/:id/rebuild` | workshop | `survived` |
| `GET /cores`, `GET /cores/:id` | any role | `dealer_id?`, `purchase_id?`, `family_id?`, `status?`, `reference?`, and `settled_on?` for a day's refunds |
| `POST /purchases` | planner | `reference`, `part_number`, `quantity` (1 to 10,000), `due_on` |
| `PUT /purchases/:id/due` | planner | `due_on` |
| `POST /purchases/:id/close` | planner | Nothing. It gives up what's outstanding |
| `POST /purchases/:id/deliveries` | clerk | `quantity`, `arrived_on?`. It answers with the new cores' `core_ids`, or 409 `over_delivery` if that's more than is outstanding |
| `POST /purchases/:id/take-back` | clerk | `quantity` (1 to 10,000). It removes that many of the purchase's ungraded cores, those booked in last first, and answers with their `core_ids`, lowest first. If there aren't that many, it gets 409 `too_many` and removes none |
| `GET /purchases`, `GET /purchases/:id` | staff | `family_id?`, `status?` |
| `GET /families/:id/forecast` | planner | `demand`, `days?`, `sales?` |
| `GET /healthz` | anyone | Nothing. It gets 503 unless Postgres answers within 3 seconds, and 200 again once it does, with no restart |

- A core is `registered`, then `arrived`, then `scrapped` or `awaiting_rebuild`, and then `rebuilt` or `failed`.
- A deposit gets 409 `reference_taken` if its dealer has one whose reference differs only in the case of A to Z, or in spaces, tabs or line breaks at either end.
- A deposit is `open` or `expired`, then `matched` when its core arrives, and `settled` when that's graded.
- A purchase is `open` until it has all come (`received`) or is `closed`. Then a delivery, a new date or a close gets 409 `not_open`.
- Taking back lowers `received`, so a `received` purchase is `open` again, with the same `due_on`. A `closed` one stays closed, with nothing outstanding. The cores get 404 from then on.
- A bought core starts as `arrived`. It has a `purchase_id` in place of a `dealer_id` and a `reference`, and never has a deposit.
- A list takes `limit`, up to 100, and `after`, which is the last page's `next`, or empty for the first page.
- A list or a forecast gets 400 for a parameter that it doesn't take, one that's sent twice, or an empty one other than a list's `after`. The reply's `field` names it.
- A write that's sent again within a day with the same `Idempotency-Key` header gets the first reply, if that was a success. A write that was refused runs again under its key, and may succeed this time. Asking for a token always makes a new one.

## Running it for a depot
Give the built program a database and the first admin's token, which needs at least 16 bytes. It creates its own tables, and several copies can share a database.

    ADMIN_TOKEN=… DATABASE_URL=postgres://… tmp/main

It listens on 127.0.0.1:8080, unless you set `HOST` or `PORT`.

Set `TIME_ZONE` to the depot's IANA name, such as `America/Los_Angeles`, and give every copy the same one. It's `UTC` if unset. "Today" is the date there, for default dates, the check for the future, a deposit's status, `settled_on` and forecasts. Changing it shifts no stored date, and an unknown name stops the start before the database is changed. The zones' rules are built in, so if the depot's country changes its rules, build again with a newer Stet.

When you upgrade, take care with older copies that are still serving. A build from before purchases can't read a bought core, so upgrade every copy before the first delivery. A build that allowed another spelling of a deposit's reference now gets 500 for one, and saves nothing.

## What is proved, and what is only tested
### Proved
These hold for any call that gets an answer. The proofs cover the calculations, and not the SQL around them. So finding a core's deposits, counting cores and orders, and saving and reading back terms, matches and refunds are only tested, or checked by the database as listed below.
- **Matching.** A core only takes a deposit that it arrived in time for, and no two cores take the same one. If any is still open for it, it gets the one nearest expiry, and the first of a tie. So no deposit is left free while a core that was in time for it goes without.
- **Refunds.** A refund is never negative or more than was paid. A good core earns all of it, and a damaged or scrap one earns its percentage, rounded down to a cent.
- **Survival rates.** A forecast's workshop results and its five rates are as described above, and every rate is right to within a millionth.
- **Expected rebuilds.** Taking the expected returns as given, each kind of core is counted at the rate described above. Each amount is right to within a hundredth of a part, and the total is their sum.
- **Cores to buy.** `cores_to_buy` is the fewest cores that, with those on order, cover the rest of the demand at the ungraded rate, to the nearest hundredth of a part. It's 0 just when the total meets the demand, and null only if no number would do. With that many more on order, and nothing else changed, there are none to buy.
- **Scrap.** More scrap never raises the expected rebuilds, unless the expected returns rise, as they can when a dealer's core is graded scrap. Once a dealer's core is graded, more bought scrap changes no rate but the ungraded one, nor the share of dealers' ungraded cores that's taken for scrap.
- **Expected returns have only a proved limit.** `expected_returns` is never more than the number of open deposits. `expected_new_returns` is 0 if `days` is 0, and every call checks that it's no more than `sales`. Nothing proves that either is a good estimate.
- **Jobs.** The check for each staff job lets in that role and the admin, and nobody else. The check for a dealer lets in only dealers. Signing in, and which check each route has, are only tested.

### Checked by the database
These are checked at run time, whoever writes.
- A core has at most one deposit and a deposit one core, of the same dealer and family, and the core arrived in time.
- No new deposit has another spelling of one of its dealer's references.
- The refund is no more than was paid, and scrap is never rebuilt.
- A bought core has no dealer, deposit or refund, and is of its purchase's part.
- A purchase's `received` is the number of its cores, and no more than was ordered. Its reference, part and quantity are never altered, and once it isn't open, the only change that it takes is a fall in `received`.
- Account 1 has no token besides `ADMIN_TOKEN`.
- A deposit, a core's dealer or purchase, an arrival, a match, a grade, a refund with its date, and a workshop result are never altered, except for the arrival date and part of a core with no deposit. No deposit is deleted, nor a dealer's core that has arrived, nor any core that has a grade.
- No new deposit, arrival or correction leaves a core waiting beside a free deposit that it was in time for. This doesn't cover a dealer's core that's inserted as already arrived, which no route does, so an import has to match its own.

### Only tested
- The stored match is the one nearest expiry, a corrected core is matched as a new arrival would be, and a late inspection changes nothing.
- Matches, refunds, deliveries, taking back and forecasts each agree with a plain model. Expected returns are also compared with steady businesses whose real returns are known, though those have no scrap.
- Once a returned or bought core is graded scrap, the expected returns and rebuilds are no higher than just before it arrived.
- Once a dealer's core is graded, a purchase of scrap leaves the expected returns and rebuilds as they were.
- No request gets a 500. A search sends generated requests to each route, on a database that also checks each match's expiry and each refund's amount.
- Dealers are kept apart, and no reply to one depends on another's records, apart from the gaps in ids (see NOTES.md). No dealer sees a purchase or a bought core.
- Taking back removes the purchase's own last ungraded cores and no others, and their ids aren't used again. Taking back a whole delivery straight away leaves the purchase and the forecast as they were.
- A forecast that's made while cores are delivered or taken back counts them once. Delivering or taking back 10,000 takes under 10 seconds.
- Each route's day ends at the depot's midnight. An unknown `TIME_ZONE` stops the start, and so does a missing or short `ADMIN_TOKEN`.
- `/healthz` gets 503 while Postgres refuses, drops or ignores connections, and 200 once it's back.
- A new token ends the account's last one.
- The lists' filters and pages give the right rows, and no list or forecast ignores a parameter.
- A sale, an inspection, a delivery or a take-back that's retried after a crash is saved once. Requests that race each other keep the rules, though a race may be tried in as few as 7 orders.

### Running the checks
    stet prove --thorough
    stet test --thorough --scripts

The scripts in test/ need Python 3 and `psql`. They race two copies of the server, time one while Postgres's statistics are out of date, and try the largest deliveries, take-backs and orders. One on 200,000 deposits takes over a minute, so run it by hand after `stet build`:

    PORT=8090 PROGRAM=tmp/main DATA=$(mktemp -d) kit/bin/with-database slow/large_history.py
