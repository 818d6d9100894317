#!/usr/bin/env python3
"""Two copies of the server record one dealer's sales, arrivals and inspections at the same time."""
import sys
from concurrent.futures import ThreadPoolExecutor

sys.dont_write_bytecode = True
from support.service import PORT, add_dealer, add_pumps, call, days_ago, running

SALES, CORES = 80, 100

with running(PORT), running(PORT + 1):
    add_pumps()
    dealer, token = add_dealer("ann")

    def sell(i):
        sale = {"dealer_id": dealer, "reference": f"s{i}", "part_number": "P-100"}
        call("POST", "/deposits", {**sale, "paid_cents": 1000 + i, "sold_on": days_ago(30)})

    def send_back(i):
        port = PORT + i % 2
        core = call("POST", "/cores", {"reference": f"r{i}", "part_number": "P-100"}, token, port)
        call("POST", f"/cores/{core['id']}/arrival", {"arrived_on": days_ago(i % 20)}, port=port)
        call("POST", f"/cores/{core['id']}/inspection", {"grade": "good"}, port=port)

    with ThreadPoolExecutor(24) as pool:
        work = []
        for i in range(CORES):
            work.append(pool.submit(send_back, i))
            if i >= CORES - SALES:
                work.append(pool.submit(sell, i))
        for job in work:
            job.result()

    # Each copy is sent its own spelling of one sale, and only one of them records it.
    bo, _ = add_dealer("bo")

    def sell_as(reference, port):
        sale = {"dealer_id": bo, "reference": reference, "part_number": "P-100", "paid_cents": 1}
        return call("POST", "/deposits", sale, port=port, status=(201, 409)).get("code", "recorded")

    with ThreadPoolExecutor(2) as pool:
        for i in range(30):
            outcomes = pool.map(sell_as, [f"INV-{i}", f"inv-{i}"], [PORT, PORT + 1])
            assert sorted(outcomes) == ["recorded", "reference_taken"]

# What was saved outlasts both copies. Every deposit was refunded in full, and just once.
with running():
    deposits = call("GET", "/deposits?limit=100", token=token)["items"]
    cores = call("GET", "/cores?limit=100", token=token)["items"]
    refunds = [(core["deposit_id"], core["refund_cents"]) for core in cores if core["deposit_id"]]
    assert (len(deposits), len(cores)) == (SALES, CORES)
    assert sorted(refunds) == [(deposit["id"], deposit["paid_cents"]) for deposit in deposits]
