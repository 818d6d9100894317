#!/usr/bin/env python3
"""Calls each route with ten years of history, all of it one dealer's and in one family."""
import pathlib
import sys

sys.dont_write_bytecode = True
sys.path.append(str(pathlib.Path(__file__).parent.parent / "test"))
from support.service import add_dealer, add_pumps, call, days_ago, run_sql, running, timer

timed = timer()

with running():
    family = add_pumps()
    dealer, token = add_dealer("ann")

    # 200,000 sales, of which 150,000 had their cores back and 20,000 are recent and still open.
    # Another 10,000 cores arrived with no deposit, and 9,999 are on their way.
    run_sql(f"""
        insert into deposit (dealer_id, reference, part_number, family_id, paid_cents, sold_on,
          expires_on, damaged_refund_percent, scrap_refund_percent)
        select {dealer}, 's' || i, 'P-100', {family}, 40000, sold_on, sold_on + 365 + i % 97, 50, 0
        from generate_series(1, 200000) i, lateral (
          select date '{days_ago(0)}' - case when i <= 180000 then 900 + i % 2750 else 100 + i % 200 end
        ) sale (sold_on);
        insert into core (dealer_id, reference, part_number, family_id, arrived_on, status,
          deposit_id, grade, refund_cents, settled_on)
        select dealer_id, reference, part_number, family_id, sold_on + (id % 359)::int,
          case when id % 5 = 0 then 'failed' else 'rebuilt' end, id, 'good', paid_cents, expires_on
        from deposit where id <= 150000;
        insert into core (dealer_id, reference, part_number, family_id, arrived_on, status)
        select {dealer}, 'spare' || i, 'P-100', {family}, date '{days_ago(301)}' - i % 100, 'arrived'
        from generate_series(1, 10000) i;
        insert into core (dealer_id, reference, part_number, family_id)
        select {dealer}, 'coming' || i, 'P-100', {family} from generate_series(1, 9999) i;
        analyze deposit, core""")

    core = timed("POST", "/cores", {"reference": "last", "part_number": "P-100"}, token)["id"]
    refusal = call("POST", "/cores", {"reference": "more", "part_number": "P-100"}, token, status=409)
    assert refusal["code"] == "too_many_returns"
    _, other_token = add_dealer("bo")  # The limit is each dealer's own.
    call("POST", "/cores", {"reference": "more", "part_number": "P-100"}, other_token)

    deposit = timed("POST", f"/cores/{core}/arrival", {})["deposit_id"]
    assert timed("GET", f"/deposits/{deposit}")["expires_on"] == days_ago(299 - 365)
    assert timed("POST", f"/cores/{core}/inspection", {"grade": "good"})["refund_cents"] == 40000
    assert timed("POST", f"/cores/{core}/rebuild", {"survived": True})["status"] == "rebuilt"

    # No deposit was open then, and the database has to make sure of that. Postgres may choose
    # another plan once it has run a check five times.
    for coming in range(core - 8, core):
        late = timed("POST", f"/cores/{coming}/arrival", {"arrived_on": days_ago(402)})
        assert late["deposit_id"] is None

    # Every spare core is in time for this one, and only one gets it.
    sale = {"dealer_id": dealer, "reference": "late", "part_number": "P-100", "paid_cents": 10**12}
    timed("POST", "/deposits", {**sale, "sold_on": days_ago(401), "expires_on": "9999-12-31"})
    assert call("GET", "/cores?reference=spare99")["items"][0]["deposit_id"] == 200001
    assert call("GET", "/cores?reference=spare199")["items"][0]["deposit_id"] is None

    # Those eight are corrected to another day with no open deposit, and one to a day with 20,000.
    for coming in range(core - 8, core):
        late = timed("PUT", f"/cores/{coming}/arrival", {"arrived_on": days_ago(403)})
        assert late["deposit_id"] is None
    deposit = timed("PUT", f"/cores/{core - 1}/arrival", {"arrived_on": days_ago(1)})["deposit_id"]
    assert call("GET", f"/deposits/{deposit}")["expires_on"] == days_ago(298 - 365)

    # Another is moved to a second family, and then back to that day in the first.
    add_pumps("Motors", "M-7")
    moved = {"part_number": "M-7", "arrived_on": days_ago(1)}
    assert timed("PUT", f"/cores/{core - 2}/arrival", moved)["deposit_id"] is None
    assert timed("PUT", f"/cores/{core - 2}/arrival", {"part_number": "P-100"})["deposit_id"]

    for path in ["/deposits?", "/deposits?status=open&", "/cores?", "/cores?status=arrived&"]:
        assert len(timed("GET", f"{path}limit=100", token=token)["items"]) == 100

    forecast = timed("GET", f"/families/{family}/forecast?demand=1000000000&days=36500")
    assert forecast["survival_rates"]["ungraded"] == 0.800001
    assert forecast["expected_rebuilds"]["from_ungraded"] == 8006.41  # Of 10,008 cores.
    assert 0 < forecast["expected_returns"] < 20000
    assert 1_249_900_000 < forecast["cores_to_buy"] < 1_250_000_000

    # From 75% to 85% of past sales gave a core, depending on how the open ones end.
    forecast = timed("GET", f"/families/{family}/forecast?demand=1&days=36500&sales=1000000")
    assert 750_000 < forecast["expected_new_returns"] < 850_000
