// Taking back bought cores that were booked in by mistake.
import server/scenarios { Reply }
import ../main { with_server }
import ./support/business { Business, open_business, send_back }
import ./support/calls {
  add_person, admin, all_items, close, cores_of, correct, deliver, forecast, inspect, move_due,
  order, rebuild, receive, register, take_back,
}
import ./support/days { day_at }
import ./support/replies {
  core_ids, expect_conflict, expect_fields, expect_invalid, expect_purchase,
}

with main

// Ten pumps were bought and graded good, and eight survived, so the ungraded rate is 0.8.
fn open_buying_business() -> Business {
  business = open_business()
  for at, core in core_ids(deliver(order("earlier", 10).int_at("id"), 10)) {
    _ = inspect(core, "good")
    _ = rebuild(core, at < 8)
  }

  business
}

fn forecast_for_80(family: Int) -> Reply {
  planned = forecast(family, "demand=80&days=90")
  expect planned.json_at("survival_rates.ungraded") == "0.800000"
  planned
}

test "a clerk who books in 100 for 10 takes back the last 90, which are on order again" {
  with_server(() => {
    pumps = open_buying_business().pumps
    cleo = add_person("cleo", "clerk").client
    id = order("a", 100).int_at("id")
    ids = core_ids(deliver(id, 100, clerk: cleo)).sorted()

    expect core_ids(take_back(id, 90, cleo), status: 200) == ids[10..]
    expect_purchase(id, "open", received: 10, outstanding: 90)
    expect cores_of(id) == ids[..10] and all_items(cleo, "/cores").size == 20
    for core in ids[10..] { expect cleo.get("/cores/{core}").status() == 404 }
    for reply in [
      receive(ids[10], day_at(0)),
      correct(ids[10], day_at(0)),
      inspect(ids[10], "good"),
      rebuild(ids[10], true),
    ] {
      expect reply.status() == 404
    }

    expect_fields(forecast_for_80(pumps), [
      ("on_order", "90"),
      ("expected_rebuilds.from_ungraded", "8.00"),
      ("expected_rebuilds.from_orders", "72.00"),
      ("expected_rebuilds.total", "80.00"),
      ("cores_to_buy", "0"),
    ])
  })
}

test "cores that are taken back from a late purchase are overdue again, and can still come" {
  with_server(() => {
    pumps = open_buying_business().pumps
    id = order("a", 100, day_at(-1)).int_at("id")
    expect_fields(forecast_for_80(pumps), [("overdue", "100"), ("cores_to_buy", "100")])
    mistyped = core_ids(deliver(id, 100))
    expect_fields(forecast_for_80(pumps), [("overdue", "0"), ("cores_to_buy", "0")])

    _ = take_back(id, 90)
    expect admin().get("/purchases/{id}").text_at("due_on") == day_at(-1)
    expect_fields(forecast_for_80(pumps), [
      ("overdue", "90"),
      ("on_order", "0"),
      ("expected_rebuilds.total", "8.00"),
      ("cores_to_buy", "90"),
    ])

    expect move_due(id, day_at(30)).status() == 200
    expect forecast_for_80(pumps).int_at("cores_to_buy") == 0
    expect_conflict(deliver(id, 91), "over_delivery")
    rest = core_ids(deliver(id, 90))
    expect rest.size == 90 and rest.all(core => mistyped.all(old_core => old_core < core))
    expect_purchase(id, "received", received: 100, outstanding: 0)
  })
}

test "the cores that were booked in last are taken back first, whatever their arrival dates" {
  with_server(() => {
    pumps = open_buying_business().pumps
    id = order("a", 20).int_at("id")
    before = forecast_for_80(pumps).body
    first = core_ids(deliver(id, 5, day_at(0)))
    second = core_ids(deliver(id, 4, day_at(-3)))

    expect core_ids(take_back(id, 6), status: 200) == first[3..] + second
    expect_purchase(id, "open", received: 3, outstanding: 17)
    expect_conflict(take_back(id, 4), "too_many")
    expect cores_of(id) == first[..3]

    expect core_ids(take_back(id, 3), status: 200) == first[..3]
    expect_purchase(id, "open", received: 0, outstanding: 20)
    expect forecast_for_80(pumps).body == before
    expect_conflict(take_back(id, 1), "too_many")
  })
}

test "a closed purchase stays closed when cores are taken back" {
  with_server(() => {
    pumps = open_buying_business().pumps
    id = order("a", 20).int_at("id")
    _ = deliver(id, 12)
    _ = close(id)

    expect core_ids(take_back(id, 2), status: 200).size == 2
    expect_purchase(id, "closed", received: 10, outstanding: 0)
    expect_fields(forecast_for_80(pumps), [
      ("on_order", "0"),
      ("expected_rebuilds.total", "8.00"),
      ("cores_to_buy", "90"),
    ])
    expect_conflict(deliver(id, 1), "not_open")
  })
}

test "taking back leaves another purchase's cores and a dealer's alone" {
  with_server(() => {
    Business { pumps, ann, .. } = open_buying_business()
    id = order("a", 5).int_at("id")
    own = core_ids(deliver(id, 5))
    other = order("b", 5).int_at("id")
    others = core_ids(deliver(other, 5))
      + [send_back(ann, "r1", day_at(0)).int_at("id"), register(ann, "r2").int_at("id")]
    paths = others.map(core => "/cores/{core}") + ["/purchases/{other}"]
    before = paths.map(path => admin().get(path).body)

    expect_conflict(take_back(id, 6), "too_many")
    expect core_ids(take_back(id, 5), status: 200) == own
    expect paths.map(path => admin().get(path).body) == before
    expect forecast_for_80(pumps).json_at("expected_rebuilds.from_ungraded") == "4.80"
  })
}

test "a graded core is never taken back, even if it was booked in last" {
  with_server(() => {
    _ = open_business()
    id = order("a", 8).int_at("id")
    ids = core_ids(deliver(id, 8))
    for (at, grade) in [(2, "scrap"), (4, "damaged"), (5, "good"), (7, "good")] {
      _ = inspect(ids[at], grade)
    }

    _ = rebuild(ids[5], false)
    _ = rebuild(ids[7], true)
    before = all_items(admin(), "/cores")

    expect_conflict(take_back(id, 5), "too_many")
    expect all_items(admin(), "/cores") == before
    expect core_ids(take_back(id, 3), status: 200) == [ids[1], ids[3], ids[6]]
    expect all_items(admin(), "/cores") == [0, 2, 4, 5, 7].map(at => before[at])
    expect_purchase(id, "open", received: 5, outstanding: 3)
  })
}

test "only a clerk takes back, 1 to 10,000 cores of a known purchase" {
  with_server(() => {
    _ = open_business()
    id = order("a", 5).int_at("id")
    _ = deliver(id, 5)
    unsaid = admin().post("/purchases/{id}/take-back", "\{}")
    for reply in [take_back(id, 0), take_back(id, 10_001), unsaid] {
      expect_invalid(reply, "quantity")
    }

    for role in ["planner", "inspector", "workshop", "dealer"] {
      expect take_back(id, 1, add_person(role, role).client).status() == 403
    }

    expect take_back(999, 1).status() == 404
    expect_conflict(take_back(id, 10_000), "too_many")
    expect_purchase(id, "received", received: 5, outstanding: 0)
  })
}
