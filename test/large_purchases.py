#!/usr/bin/env python3
"""The largest delivery is booked in quickly, whatever Postgres's statistics say."""
import sys
import time

sys.dont_write_bytecode = True
from support.service import add_dealer, add_pumps, call, days_ago, run_sql, running

LARGEST, MAX_SECONDS = 10_000, 10


def timed(method, path, *rest, **options):
    start = time.monotonic()
    reply = call(method, path, *rest, **options)
    seconds = time.monotonic() - start
    print(f"{seconds:6.3f} s  {method} {path}", flush=True)
    assert seconds < MAX_SECONDS
    return reply


def order(reference, quantity):
    purchase = {"reference": reference, "part_number": "P-100", "due_on": days_ago(0)}
    return timed("POST", "/purchases", {**purchase, "quantity": quantity})["id"]


def buy_the_most(reference):
    purchase = order(reference, LARGEST)
    path, body = f"/purchases/{purchase}/deliveries", {"quantity": LARGEST}
    cores = timed("POST", path, body, key=reference)["core_ids"]
    assert len(set(cores)) == LARGEST
    assert timed("POST", path, body, key=reference)["core_ids"] == cores
    assert timed("GET", f"/purchases/{purchase}")["status"] == "received"

    listed = timed("GET", f"/cores?purchase_id={purchase}&limit=100")["items"]
    assert [core["id"] for core in listed] == cores[:100]
    timed("PUT", f"/cores/{cores[-1]}/arrival", {"arrived_on": days_ago(1)})
    timed("POST", f"/cores/{cores[-1]}/inspection", {"grade": "good"})
    timed("POST", f"/cores/{cores[-1]}/rebuild", {"survived": True})


with running():
    run_sql("alter table core set (autovacuum_enabled = false)")
    family = add_pumps()
    dealer, _ = add_dealer("ann")

    # Each connection keeps the plans that it made while the tables were small.
    first = order("a few", 60)
    call("POST", f"/purchases/{first}/deliveries", {"quantity": 20})
    run_sql("analyze purchase, core")
    for _ in range(20):
        call("POST", f"/purchases/{first}/deliveries", {"quantity": 2})
    buy_the_most("statistics of a few cores")

    run_sql("analyze purchase, core")
    buy_the_most("statistics of one purchase")

    run_sql(f"""
        insert into core (dealer_id, reference, part_number, family_id)
        select {dealer}, 'r' || i, 'P-100', {family} from generate_series(1, 50000) i;
        analyze purchase, core""")
    buy_the_most("statistics of mostly returns")
