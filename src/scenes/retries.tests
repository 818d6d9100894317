// Writes that are sent again under an idempotency key, after a crash or a refusal.
import server/test_db
import ../main { with_server }
import ./support/business { graded_core, open_business, send_back }
import ./support/calls {
  add_person, admin, cores_of, deliver, inspect, order, sell, take_back, with_token,
}
import ./support/replies { core_ids, expect_conflict, expect_purchase }

with main

test "whatever fails during an inspection, a retry leaves one refund" {
  set_time_limit(5m)
  with_server(() => {
    ann = open_business().ann
    for reference in ["a", "b"] { _ = sell(ann, reference) }
    core = send_back(ann, "r1", "2027-02-01").int_at("id")
    inspector = admin().with_header("idempotency-key", "k")

    _ = simulate(() => inspect(core, "good", inspector))
    expect inspect(core, "good", inspector).int_at("refund_cents") == 40_000
    expect test_db.rows("select sum(refund_cents) from core") == [[some("40000")]]
  })
}

test "whatever fails while a late deposit settles its core, a retry leaves one of each" {
  set_time_limit(5m)
  with_server(() => {
    ann = open_business().ann
    for reference in ["r1", "r2"] { _ = graded_core(ann, reference, "good") }
    clerk = admin().with_header("idempotency-key", "k")

    _ = simulate(() => sell(ann, "a", paid_cents: 700, clerk: clerk))
    expect sell(ann, "a", paid_cents: 700, clerk: clerk).text_at("status") == "settled"
    expect test_db.rows("select count(*) from deposit") == [[some("1")]]
    expect test_db.rows("select refund_cents from core order by id") == [[some("700")], [none]]
  })
}

test "whatever fails during a delivery, a retry books in its cores once" {
  set_time_limit(5m)
  with_server(() => {
    _ = open_business()
    id = order("a", 10).int_at("id")
    clerk = admin().with_header("idempotency-key", "k")

    _ = simulate(() => deliver(id, 4, clerk: clerk))
    expect core_ids(deliver(id, 4, clerk: clerk)) == cores_of(id)
    expect_purchase(id, "open", received: 4, outstanding: 6)
  })
}

test "whatever fails while cores are taken back, a retry removes them once" {
  set_time_limit(5m)
  with_server(() => {
    _ = open_business()
    id = order("a", 10).int_at("id")
    ids = core_ids(deliver(id, 10))
    clerk = admin().with_header("idempotency-key", "k")

    _ = simulate(() => take_back(id, 4, clerk))
    expect core_ids(take_back(id, 4, clerk), status: 200) == ids[6..]
    expect_purchase(id, "open", received: 6, outstanding: 4)
  })
}

test "a delivery that's sent again doesn't bring back the cores that were taken back" {
  with_server(() => {
    _ = open_business()
    id = order("a", 10).int_at("id")
    clerk = admin().with_header("idempotency-key", "k")
    ids = core_ids(deliver(id, 10, clerk: clerk))

    _ = take_back(id, 9)
    expect core_ids(deliver(id, 10, clerk: clerk)) == ids
    expect_purchase(id, "open", received: 1, outstanding: 9)
  })
}

test "a write that was refused runs again under its idempotency key" {
  with_server(() => {
    _ = open_business()
    id = order("a", 5).int_at("id")
    clerk = admin().with_header("idempotency-key", "k")
    expect_conflict(take_back(id, 5, clerk), "too_many")

    ids = core_ids(deliver(id, 5))
    expect core_ids(take_back(id, 5, clerk), status: 200) == ids
  })
}

test "a key that booked in a delivery can't be used for another, or to take it back" {
  with_server(() => {
    _ = open_business()
    id = order("a", 9).int_at("id")
    clerk = admin().with_header("idempotency-key", "k")
    expect deliver(id, 2, clerk: clerk).status() == 201

    expect_conflict(deliver(id, 3, clerk: clerk), "key_reused")
    expect_conflict(take_back(id, 2, clerk), "key_reused")
    expect_purchase(id, "open", received: 2, outstanding: 7)
  })
}

test "asking again for a token makes a new one, even under the same key" {
  with_server(() => {
    cleo = add_person("cleo", "clerk")
    keyed = admin().with_header("idempotency-key", "k")
    tokens = List.filled_by(2, _ => keyed.post("/accounts/{cleo.id}/token", "").text_at("token"))

    expect tokens[0] != tokens[1]
    expect tokens.map(token => with_token("cleo", token).get("/families").status()) == [401, 200]
  })
}
