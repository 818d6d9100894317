# Old Pumps Coming Back

An HTTP service on Postgres that matches the worn parts ("cores") that dealers return to their deposits, and forecasts how many rebuilt parts those returns can support.

## Running it
It needs Postgres 14 or later, and creates its own tables. Several copies can share a database.

    stet build
    export ADMIN_TOKEN=$(openssl rand -hex 16)
    DATABASE_URL=postgres://… tmp/main

It listens on 127.0.0.1:8080, unless you set `HOST` or `PORT`. For a development database, run `kit/bin/with-database tmp/main` in place of the last line.

This follows one pump from its sale to a forecast, on a new database:

    api() { curl -s "127.0.0.1:8080$1" -H "Authorization: Bearer ${3:-$ADMIN_TOKEN}" ${2:+--json} ${2:+"$2"}; echo; }
    api /families '{"name": "Main pumps", "terms": {"return_days": 180, "damaged_refund_percent": 50, "scrap_refund_percent": 0}}'
    api /parts '{"part_number": "P-100", "family_id": 1}'
    api /accounts '{"name": "Ann Plant Hire", "role": "dealer"}'
    DEALER=$(api /accounts/2/token '{}' | cut -d'"' -f4)
    api /deposits '{"dealer_id": 2, "reference": "INV-1", "part_number": "P-100", "paid_cents": 40000}'
    api /cores '{"reference": "RMA-1", "part_number": "P-100"}' "$DEALER"
    api /cores/1/arrival '{}'
    api /cores/1/inspection '{"grade": "damaged"}'    # "refund_cents":20000
    api /cores/1/rebuild '{"survived": true}'
    api '/families/1/forecast?demand=5&days=90'       # "cores_to_buy":5

## Routes
Each account has one role. An admin can also do any staff job. Dealers see only their own deposits and cores, and staff see all of them. A `?` marks what's optional.

| Route | Who | Sends |
|-|-|-|
| `POST /accounts` | admin | `name`, `role` |
| `POST /accounts/:id/token` | admin | Nothing. The account's last token stops working |
| `GET /accounts` | staff | |
| `POST /families` | clerk | `name`, `terms` |
| `PUT /families/:id/terms` | clerk | `return_days`, `damaged_refund_percent`, `scrap_refund_percent` |
| `POST /parts` | clerk | `part_number`, `family_id` |
| `GET /families`, `GET /parts` | any role | For parts, `family_id?` |
| `POST /deposits` | clerk | `dealer_id`, `reference`, `part_number`, `paid_cents`, `sold_on?`, `expires_on?` |
| `GET /deposits`, `GET /deposits/:id` | any role | `dealer_id?`, `family_id?`, `status?` |
| `POST /cores` | dealer | `reference`, `part_number` |
| `DELETE /cores/:id` | dealer | Nothing. It works until the core arrives |
| `POST /cores/:id/arrival` | clerk | `arrived_on?`, and `part_number?` if it isn't the part that was registered |
| `POST /cores/:id/inspection` | inspector | `grade`: `good`, `damaged` or `scrap` |
| `POST /cores/:id/rebuild` | workshop | `survived` |
| `GET /cores`, `GET /cores/:id` | any role | `dealer_id?`, `family_id?`, `status?`, `reference?`, and `settled_on?` for a day's refunds |
| `GET /families/:id/forecast` | planner | `demand`, `days?` (90) |
| `GET /healthz` | anyone | |

- A core is `registered`, then `arrived`, then `scrapped` or `awaiting_rebuild`, and then `rebuilt` or `failed`.
- A deposit is `open` or `expired`, then `matched` when its core arrives, and `settled` when that's graded.
- A list takes `limit`, up to 100, and `after`, which is the last page's `next`.
- A write that's sent again with the same `Idempotency-Key` header gets the first reply.

## The forecast
`demand` is how many parts the planner needs rebuilt, beyond those already on the shelf.

- `expected_returns` is how many open deposits should have their cores back within `days`. It's a Kaplan-Meier estimate from the family's past delays, so cores that are still out or never came count too.
- `survival_rates` are the workshop's results for each grade. The rate for an ungraded core also allows for the share that turn out to be scrap.
- `expected_rebuilds` applies those rates to the graded cores, the ungraded ones and the expected returns.
- `cores_to_buy` covers the rest of the demand at the ungraded rate. It's null if that rate is zero, since no number would do.

## How sure it is
**Proved,** of the functions that decide:
- Of the cores and deposits that are put up for matching, a core only takes a deposit that it arrived in time for, and no two take the same one. If one is still open for it, it gets one, and none of the others that are open for it expires sooner.
- A refund is never negative or more than was paid. A good core earns all of it, and another earns its percentage, rounded down to a cent.
- No more returns are expected than there are open deposits.
- No more rebuilds are expected from graded cores than there are good and damaged ones waiting, and more scrap never raises the expected rebuilds.
- For a given expectation and survival rate, the cores to buy cover the demand to the nearest hundredth of a part, and one fewer wouldn't.

**Checked by the database** on every write: a core has at most one deposit and a deposit one core, of the same dealer and family; the core arrived in time; the refund is no more than was paid; scrap is never rebuilt; and a deposit, a match, a grade and a refund are never altered.

**Only tested:** finding the rows that those functions are given, and saving their answers; that a late inspection changes nothing; the values of the estimates; roles, and keeping dealers apart; and races, crashes and retries. The scripts in test/ need Python 3 and `psql`. They race two copies of the server, and run one on 200,000 deposits.
