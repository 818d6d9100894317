#!/usr/bin/env python3
"""A core is booked in promptly for a dealer whom Postgres's statistics don't know yet."""
import sys
import time

sys.dont_write_bytecode = True
from support.service import add_dealer, add_pumps, call, days_ago, run_sql, running

# Reading this many rows once takes well under a second. Reading them once for each takes over ten.
SALES, MAX_SECONDS = 15_000, 4


def promptly(method, path, *rest, **options):
    start = time.monotonic()
    reply = call(method, path, *rest, **options)
    seconds = time.monotonic() - start
    assert seconds < MAX_SECONDS, f"{method} {path} took {seconds:.0f} s"
    return reply


def add_history(dealer, family, part_number, sales):
    """Adds deposits that haven't expired, and that all have their cores."""
    run_sql(f"""
        insert into deposit (dealer_id, reference, part_number, family_id, paid_cents, sold_on,
          expires_on, damaged_refund_percent, scrap_refund_percent)
        select {dealer}, 's' || i, '{part_number}', {family}, 40000, sold_on, sold_on + 365, 50, 0
        from generate_series(1, {sales}) i,
          lateral (select date '{days_ago(40)}' - i % 300) sale (sold_on);
        insert into core (dealer_id, reference, part_number, family_id, arrived_on, status,
          deposit_id, grade, refund_cents, settled_on)
        select dealer_id, reference, part_number, family_id, sold_on + 30, 'rebuilt',
          id, 'good', paid_cents, sold_on + 30
        from deposit where dealer_id = {dealer}""")


with running():
    # Postgres only renews them once a tenth of a table has changed, which can take months.
    run_sql("""
        alter table deposit set (autovacuum_enabled = false);
        alter table core set (autovacuum_enabled = false)""")
    family = add_pumps()
    add_history(add_dealer("ann")[0], family, "P-100", 3000)
    run_sql("analyze deposit, core")

    dealer, token = add_dealer("bo")
    add_history(dealer, family, "P-100", SALES)
    core = call("POST", "/cores", {"reference": "r", "part_number": "P-100"}, token)["id"]
    assert promptly("POST", f"/cores/{core}/arrival", {})["deposit_id"] is None
