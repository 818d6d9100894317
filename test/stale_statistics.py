#!/usr/bin/env python3
"""No call on deposits or cores is slow for a dealer and family that Postgres's statistics miss."""
import sys

sys.dont_write_bytecode = True
from support.service import ADMIN, add_dealer, add_pumps, call, days_ago, run_sql, running, timer

# Reading this many rows once takes well under a second. Reading them once for each takes over ten.
SALES = 15_000
timed = timer(max_seconds=4)


def add_history(dealer, family, part_number, sales):
    """Adds deposits that haven't expired, and that all have their cores."""
    run_sql(f"""
        insert into deposit (dealer_id, reference, part_number, family_id, paid_cents, sold_on,
          expires_on, damaged_refund_percent, scrap_refund_percent)
        select {dealer}, 's' || i, '{part_number}', {family}, 40000, sold_on, sold_on + 365, 50, 0
        from generate_series(1, {sales}) i,
          lateral (select date '{days_ago(40)}' - i % 300) sale (sold_on);
        insert into core (dealer_id, reference, part_number, family_id, arrived_on, status,
          deposit_id, grade, refund_cents, settled_on)
        select dealer_id, reference, part_number, family_id, sold_on + 30, 'rebuilt',
          id, 'good', paid_cents, sold_on + 30
        from deposit where dealer_id = {dealer}""")


def try_new_dealer(name, sales):
    """Gives a new dealer a history in a new family, and then makes each kind of call."""
    family = add_pumps(name, part_number=name)
    dealer, token = add_dealer(name)
    add_history(dealer, family, name, sales)

    def sell(reference):
        sale = {"dealer_id": dealer, "reference": reference, "part_number": name, "paid_cents": 700}
        return timed("POST", "/deposits", sale)

    def send_back(reference):
        core = timed("POST", "/cores", {"reference": reference, "part_number": name}, token)["id"]
        return timed("POST", f"/cores/{core}/arrival", {})

    deposit = sell("before its core")["id"]
    assert send_back("matched")["deposit_id"] == deposit
    core = send_back("waiting")["id"]
    assert timed("POST", f"/cores/{core}/inspection", {"grade": "good"})["refund_cents"] is None
    for day in [days_ago(1), days_ago(0)]:
        assert timed("PUT", f"/cores/{core}/arrival", {"arrived_on": day})["deposit_id"] is None
    for part_number in ["other", name]:
        corrected = timed("PUT", f"/cores/{core}/arrival", {"part_number": part_number})
        assert corrected["deposit_id"] is None
    assert sell("after its core")["refund_cents"] == 700
    timed("POST", f"/cores/{core}/rebuild", {"survived": True})
    timed("GET", f"/families/{family}/forecast?demand=1")

    # Only one row has each status, so these lists have to look at all of the others.
    for caller in [token, ADMIN]:
        assert timed("GET", f"/deposits/{deposit}", token=caller)["status"] == "matched"
        for path in ["/deposits?status=matched", "/cores?status=arrived"]:
            for only in [f"dealer_id={dealer}", f"family_id={family}"]:
                assert len(timed("GET", f"{path}&{only}", token=caller)["items"]) == 1


with running():
    # Postgres only renews them once a tenth of a table has changed, which can take months.
    run_sql("""
        alter table deposit set (autovacuum_enabled = false);
        alter table core set (autovacuum_enabled = false)""")

    add_pumps("other", part_number="other")
    try_new_dealer("no statistics", SALES)

    run_sql("analyze deposit, core")
    try_new_dealer("statistics of another dealer", SALES)
