#!/usr/bin/env python3
"""The largest delivery and take-back are quick, whatever Postgres's statistics say, and so is the
largest demand."""
import sys

sys.dont_write_bytecode = True
from support.service import add_dealer, add_pumps, call, days_ago, run_sql, running, timer

LARGEST = 10_000
timed = timer(max_seconds=10)


def order(reference, quantity):
    purchase = {"reference": reference, "part_number": "P-100", "due_on": days_ago(0)}
    return timed("POST", "/purchases", {**purchase, "quantity": quantity})["id"]


def take_back_the_most(purchase, key):
    path, body = f"/purchases/{purchase}", {"quantity": LARGEST}
    before = call("GET", path)
    cores = timed("POST", f"{path}/deliveries", body)["core_ids"]
    for _ in range(2):
        assert timed("POST", f"{path}/take-back", body, key=key)["core_ids"] == sorted(cores)
    assert call("GET", path) == before
    assert timed("GET", f"/cores?purchase_id={purchase}")["items"] == []


def buy_the_most(reference):
    purchase = order(reference, LARGEST)
    take_back_the_most(purchase, f"mistyped, with {reference}")
    path, body = f"/purchases/{purchase}/deliveries", {"quantity": LARGEST}
    cores = timed("POST", path, body, key=reference)["core_ids"]
    assert len(set(cores)) == LARGEST
    assert timed("POST", path, body, key=reference)["core_ids"] == cores
    assert timed("GET", f"/purchases/{purchase}")["status"] == "received"

    listed = timed("GET", f"/cores?purchase_id={purchase}&limit=100")["items"]
    assert [core["id"] for core in listed] == cores[:100]
    timed("PUT", f"/cores/{cores[-1]}/arrival", {"arrived_on": days_ago(1)})
    timed("POST", f"/cores/{cores[-1]}/inspection", {"grade": "good"})
    timed("POST", f"/cores/{cores[-1]}/rebuild", {"survived": True})


with running():
    run_sql("alter table core set (autovacuum_enabled = false)")
    family = add_pumps()
    dealer, _ = add_dealer("ann")

    # Each connection keeps the plans that it made while the tables were small.
    first = order("a few", 60)
    call("POST", f"/purchases/{first}/deliveries", {"quantity": 20})
    run_sql("analyze purchase, core")
    for _ in range(20):
        call("POST", f"/purchases/{first}/deliveries", {"quantity": 2})
        call("POST", f"/purchases/{first}/take-back", {"quantity": 2})
        call("POST", f"/purchases/{first}/deliveries", {"quantity": 2})
    buy_the_most("statistics of a few cores")

    run_sql("analyze purchase, core")
    buy_the_most("statistics of one purchase")

    run_sql(f"""
        insert into core (dealer_id, reference, part_number, family_id)
        select {dealer}, 'r' || i, 'P-100', {family} from generate_series(1, 50000) i;
        analyze purchase, core""")
    buy_the_most("statistics of mostly returns")

    # One scrap core in four means that a demand takes more cores than parts.
    call("POST", "/cores/1/inspection", {"grade": "scrap"})
    path = f"/families/{family}/forecast?demand=1000000000&days=36500&sales=1000000"
    to_buy = timed("GET", path)["cores_to_buy"]
    assert to_buy == 1_333_333_334 - 30_056  # That many are here, and ungraded.

    run_sql(f"""
        insert into purchase (reference, part_number, family_id, quantity, due_on)
        select 'p' || i, 'P-100', {family}, {LARGEST}, date '{days_ago(-1)}' + i % 36500
        from generate_series(1, {to_buy // LARGEST}) i""")
    assert timed("GET", path)["cores_to_buy"] == to_buy % LARGEST
    last = order("the rest", to_buy % LARGEST)
    timed("PUT", f"/purchases/{last}/due", {"due_on": days_ago(-36500)})
    forecast = timed("GET", path)
    assert (forecast["on_order"], forecast["cores_to_buy"]) == (to_buy, 0)

    timed("POST", f"/purchases/{last}/close")
    closed = timed("GET", f"/purchases?family_id={family}&status=closed")["items"]
    assert [purchase["id"] for purchase in closed] == [last]
