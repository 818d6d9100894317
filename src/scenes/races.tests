// Requests that touch the same records at the same time, tried in different orders.
import tasks
import server/scenarios { Reply }
import ../main { with_server }
import ./support/business { Business, graded_core, open_business, send_back }
import ./support/calls {
  add_person, admin, close, cores_of, correct, deliver, forecast, inspect, order, rebuild, receive,
  register, sell, take_back,
}
import ./support/replies { core_ids, deposit_of, expect_conflict, expect_fields, expect_purchase }

with main

// Sends `count` requests at the same time, and returns their replies.
fn all_at_once(count: Size, request: concurrent fn(Int) -> Reply) -> List<Reply> {
  simulate(only: [], () => tasks.map_index(count, i => request(i)))
}

fn at_once(first: concurrent fn() -> Reply, second: concurrent fn() -> Reply) -> List<Reply> {
  all_at_once(2, i => if i == 0 { first() } else { second() })
}

fn statuses_of(replies: [Reply]) -> List<Int> { replies.map(reply => reply.status()) }

// Expects one of two requests to have got `status`, and the other 409 with `code`. Returns the
// position of the one that was accepted.
fn expect_one_accepted(replies: [Reply], status: Int, code: Str) -> Int {
  accepted = if replies[0].status() == status { 0 } else { 1 }
  expect replies[accepted].status() == status
  expect_conflict(replies[1 - accepted], code)
  accepted
}

// ## Deposits and dealers' cores

test "a return is either withdrawn or booked in, when both are tried at the same time" {
  with_server(() => {
    ann = open_business().ann
    deposit = sell(ann, "a").int_at("id")
    core = register(ann, "r1").int_at("id")

    replies = at_once(() => ann.client.delete("/cores/{core}"), () => receive(core, "2027-02-01"))
    statuses = statuses_of(replies)
    status = admin().get("/deposits/{deposit}").text_at("status")
    expect (statuses == [204, 404] and status == "open")
      or (statuses == [409, 200] and status == "matched")
  })
}

test "of two spellings of one sale at the same time, one is recorded" {
  with_server(() => {
    ann = open_business().ann
    replies = at_once(() => sell(ann, "INV-3"), () => sell(ann, "inv-3", part_number: "M-7"))
    _ = expect_one_accepted(replies, 201, "reference_taken")
  })
}

test "of two cores that arrive at the same time, one gets the last deposit" {
  with_server(() => {
    ann = open_business().ann
    deposit = sell(ann, "a").int_at("id")
    ids = ["r1", "r2"].map(reference => register(ann, reference).int_at("id"))

    replies = at_once(() => receive(ids[0], "2027-02-01"), () => receive(ids[1], "2027-02-02"))
    expect statuses_of(replies) == [200, 200]
    expect ids.filter_map(id => deposit_of(admin().get("/cores/{id}"))) == [deposit]
  })
}

test "a core that's graded just as its deposit is recorded is refunded" {
  with_server(() => {
    ann = open_business().ann
    core = send_back(ann, "r1", "2027-02-01").int_at("id")

    replies = at_once(() => sell(ann, "a"), () => inspect(core, "damaged"))
    expect statuses_of(replies) == [201, 200]
    expect admin().get("/cores/{core}").int_at("refund_cents") == 20_000
  })
}

test "a core that's corrected just as its deposit is recorded is refunded" {
  with_server(() => {
    ann = open_business().ann
    core = graded_core(ann, "r1", "damaged", "2017-02-01")

    replies = at_once(() => sell(ann, "a"), () => correct(core, "2027-02-01"))
    expect statuses_of(replies) == [201, 200]
    expect admin().get("/cores/{core}").int_at("refund_cents") == 20_000
  })
}

test "a core whose part is corrected just as its deposit is recorded is refunded" {
  with_server(() => {
    ann = open_business().ann
    core = graded_core(ann, "r1", "damaged")

    replies =
      at_once(() => sell(ann, "a", part_number: "M-7"), () => correct(core, part_number: "M-7"))
    expect statuses_of(replies) == [201, 200]
    expect admin().get("/cores/{core}").int_at("refund_cents") == 20_000
  })
}

test "corrections of a core's date and of its part at the same time are both kept" {
  with_server(() => {
    ann = open_business().ann
    deposit = sell(ann, "a").int_at("id")
    core = send_back(ann, "r1", "2017-02-01", "M-7").int_at("id")

    replies = at_once(() => correct(core, "2027-02-01"), () => correct(core, part_number: "P-100"))
    expect statuses_of(replies) == [200, 200]
    expect deposit_of(admin().get("/cores/{core}")) == deposit
  })
}

test "of a correction and an arrival at the same time, one gets the last deposit" {
  with_server(() => {
    ann = open_business().ann
    deposit = sell(ann, "a").int_at("id")
    ids = [send_back(ann, "r1", "2017-02-01").int_at("id"), register(ann, "r2").int_at("id")]

    replies = at_once(() => correct(ids[0], "2027-02-01"), () => receive(ids[1], "2027-02-02"))
    expect statuses_of(replies) == [200, 200]
    expect ids.filter_map(id => deposit_of(admin().get("/cores/{id}"))) == [deposit]
  })
}

test "of two corrections at the same time, the one that finds a deposit first is kept" {
  with_server(() => {
    ann = open_business().ann
    days = ["2027-02-01", "2027-02-02"]
    ids = days.map(day => sell(ann, day, day, day).int_at("id"))
    core = graded_core(ann, "r1", "good", "2017-02-01")

    replies = at_once(() => correct(core, days[0]), () => correct(core, days[1]))
    kept = expect_one_accepted(replies, 200, "already_matched")
    stored = admin().get("/cores/{core}")
    expect stored.text_at("arrived_on") == days[kept] and deposit_of(stored) == ids[kept]
  })
}

test "of two workshop results at the same time, the one that's accepted is kept" {
  with_server(() => {
    core = graded_core(open_business().ann, "r1", "good")

    replies = at_once(() => rebuild(core, true), () => rebuild(core, false))
    kept = expect_one_accepted(replies, 200, "already_recorded")
    expect admin().get("/cores/{core}").text_at("status") == ["rebuilt", "failed"][kept]
  })
}

test "cores and deposits that are recorded at the same time are all paired" {
  with_server(() => {
    ann = open_business().ann
    ids = List.filled_by(4, i => register(ann, "r{i}").int_at("id"))
    replies = all_at_once(8, i => {
      if i % 2 == 0 { sell(ann, "s{i}") } else { receive(ids[i / 2], "2027-02-01") }
    })

    expect statuses_of(replies) == [201, 200, 201, 200, 201, 200, 201, 200]
    expect Set.of(ids.filter_map(id => deposit_of(admin().get("/cores/{id}")))).size == 4
  })
}

test "a core is graded once, after it arrives, even by two inspectors at the same time" {
  with_server(() => {
    (ann, ines) = (open_business().ann, add_person("ines", "inspector").client)
    _ = sell(ann, "a")
    core = register(ann, "r1").int_at("id")
    expect_conflict(inspect(core, "good", ines), "not_arrived")
    _ = receive(core, "2027-02-01")
    expect inspect(core, "good", ann.client).status() == 403

    replies = at_once(() => inspect(core, "good", ines), () => inspect(core, "scrap"))
    kept = expect_one_accepted(replies, 200, "already_graded")
    expect ann.client.get("/cores/{core}").int_at("refund_cents") == [40_000, 0][kept]
  })
}

// ## Purchases

test "of two deliveries at the same time, one is refused if both won't fit" {
  with_server(() => {
    _ = open_business()
    id = order("a", 10).int_at("id")

    replies = at_once(() => deliver(id, 6), () => deliver(id, 6))
    _ = expect_one_accepted(replies, 201, "over_delivery")

    clerk = admin().with_header("idempotency-key", "k")
    last = core_ids(deliver(id, 4, clerk: clerk))
    expect last.size == 4 and core_ids(deliver(id, 4, clerk: clerk)) == last
    expect_purchase(id, "received", received: 10, outstanding: 0)
  })
}

test "a purchase is either closed or received, when both are tried at the same time" {
  with_server(() => {
    _ = open_business()
    id = order("a", 3).int_at("id")

    statuses = statuses_of(at_once(() => close(id), () => deliver(id, 3)))
    expect statuses == [200, 409] or statuses == [409, 201]
    (status, received) = if statuses[0] == 200 { ("closed", 0) } else { ("received", 3) }
    expect_purchase(id, status, received, outstanding: 0)
  })
}

test "of two grades for a bought core at the same time, the one that's accepted is kept" {
  with_server(() => {
    _ = open_business()
    core = core_ids(deliver(order("a", 1).int_at("id"), 1))[0]

    replies = at_once(() => inspect(core, "good"), () => inspect(core, "scrap"))
    kept = expect_one_accepted(replies, 200, "already_graded")
    expect admin().get("/cores/{core}").body == replies[kept].body
  })
}

test "a forecast that's made during a delivery counts its cores once" {
  with_server(() => {
    Business { pumps, ann, .. } = open_business()
    _ = rebuild(graded_core(ann, "r1", "good"), true)
    id = order("a", 10).int_at("id")

    replies =
      all_at_once(4, i => if i == 0 { deliver(id, 6) } else { forecast(pumps, "demand=20") })
    expect replies[0].status() == 201
    for planned in replies[1..] {
      expect_fields(planned, [("expected_rebuilds.total", "10.00"), ("cores_to_buy", "10")])
    }
  })
}

test "of two calls to take back at the same time, one is refused if there aren't cores for both" {
  with_server(() => {
    _ = open_business()
    id = order("a", 10).int_at("id")
    ids = core_ids(deliver(id, 10))

    replies = at_once(() => take_back(id, 6), () => take_back(id, 6))
    kept = expect_one_accepted(replies, 200, "too_many")
    expect core_ids(replies[kept], status: 200) == ids[4..]

    clerk = admin().with_header("idempotency-key", "k")
    for _ in 0..2 {
      expect core_ids(take_back(id, 2, clerk), status: 200) == ids[2..4]
    }

    expect_purchase(id, "open", received: 2, outstanding: 8)
  })
}

test "a core is either graded or taken back, when both are tried at the same time" {
  with_server(() => {
    _ = open_business()
    id = order("a", 3).int_at("id")
    ids = core_ids(deliver(id, 3))

    statuses = statuses_of(at_once(() => inspect(ids[2], "good"), () => take_back(id, 2)))
    expect statuses == [200, 200] or statuses == [404, 200]
    expect cores_of(id) == [ids[if statuses[0] == 200 { 2 } else { 0 }]]
    expect_purchase(id, "open", received: 1, outstanding: 2)
  })
}

test "a delivery and a call to take back at the same time take turns" {
  with_server(() => {
    _ = open_business()
    id = order("a", 10).int_at("id")
    first = core_ids(deliver(id, 4))

    replies = at_once(() => deliver(id, 3), () => take_back(id, 2))
    (second, taken) = (core_ids(replies[0]), core_ids(replies[1], status: 200))
    expect taken == first[2..] or taken == second[1..]
    expect cores_of(id) == (first + second).filter(core => not taken.has(core))
    expect_purchase(id, "open", received: 5, outstanding: 5)
  })
}

test "a forecast that's made while cores are taken back counts them once" {
  with_server(() => {
    Business { pumps, ann, .. } = open_business()
    _ = rebuild(graded_core(ann, "r1", "good"), true)
    id = order("a", 10).int_at("id")
    _ = deliver(id, 10)

    replies =
      all_at_once(4, i => if i == 0 { take_back(id, 6) } else { forecast(pumps, "demand=20") })
    expect replies[0].status() == 200
    for planned in replies[1..] {
      expect_fields(planned, [("expected_rebuilds.total", "10.00"), ("cores_to_buy", "10")])
    }
  })
}
