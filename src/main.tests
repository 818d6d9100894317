// These tests run the real server beside an empty database, on a simulated network and clock, which
// starts on 2027-03-01.
import json
import time { Date }
import server/db { Schema }
import server/scenarios { anonymous, becomes_true, move_clock, run_command, set_peer, start, wait }
import server/test_db
import ./scenes/support/business {
  Business, Fate, add_mixed_history, buy, graded_core, meet_fate, open_business, sell_many,
  send_back, send_many,
}
import ./scenes/support/calls {
  Person, add_person, admin, all_items, close, correct, deliver, forecast, inspect, move_due, order,
  rebuild, receive, register, sell, set_terms, take_back,
}
import ./scenes/support/days { day_at, first_day }
import ./scenes/support/draws { Few, Sender, Verdict }
import ./scenes/support/replies {
  core_ids, deposit_of, expect_conflict, expect_fields, expect_purchase, number_at, taken_ids,
}

with main

// ## Forecasts

// Five pumps were sold last year. Four came back after ten days: one was scrap, one failed in the
// workshop, and two were rebuilt. So 3 in 5 give a usable core, and two thirds of those survive.
fn add_history(dealer: Person) {
  for i in 0..5 { _ = sell(dealer, "old {i}", sold_on: "2026-01-01") }
  _ = graded_core(dealer, "old scrap", "scrap", "2026-01-11")
  for i, survived in [true, true, false] {
    _ = rebuild(graded_core(dealer, "old {i}", "good", "2026-01-11"), survived)
  }
}

test "a forecast counts the cores on hand and those to come, and says how many more to buy" {
  with_server(() => {
    Business { pumps, ann, .. } = open_business()
    add_history(ann)
    _ = send_back(ann, "ungraded", "2027-02-01")
    _ = register(ann, "promised")
    for i in 0..5 { _ = sell(ann, "new {i}", sold_on: "2027-03-01") }
    _ = sell(ann, "expires too soon", sold_on: "2027-03-01", expires_on: "2027-03-10")
    _ = sell(ann, "a motor", sold_on: "2027-03-01", part_number: "M-7")
    _ = send_back(ann, "a motor", "2027-02-01", "M-7")

    planned =
      add_person("pia", "planner").client.get("/families/{pumps}/forecast?demand=10&days=10")
    expect planned.text_at("through") == "2027-03-11"
    expect planned.json_at("expected_returns") == "3.00"
    expect planned.json_at("survival_rates")
      == `{"good":0.666667,"damaged":0.666667,"usable":0.666667,"ungraded":0.500000,"ungraded_returns":0.500000}`
    expect planned.json_at("expected_rebuilds")
      == `{"from_graded":0.00,"from_ungraded":0.50,"from_returns":2.00,"from_orders":0.00,"from_new_returns":0.00,"total":2.50}`
    expect planned.int_at("cores_to_buy") == 15

    expect forecast(pumps, "demand=10&days=9").int_at("cores_to_buy") == 19
    expect forecast(pumps, "demand=2").int_at("cores_to_buy") == 0
  })
}

test "a core stops counting once it's graded as scrap, or used" {
  with_server(() => {
    Business { pumps, ann, .. } = open_business()
    add_history(ann)
    expected = ["scrap", "damaged"].map(grade => {
      _ = graded_core(ann, grade, grade)
      forecast(pumps, "demand=1").json_at("expected_rebuilds.total")
    })

    expect expected == ["0.00", "0.67"]

    _ = rebuild(admin().get("/cores?status=awaiting_rebuild").int_at("items.0.id"), true)
    expect forecast(pumps, "demand=1").json_at("expected_rebuilds.total") == "0.00"
  })
}

test "a forecast gives each grade its own survival rate, and applies it to that grade's cores" {
  with_server(() => {
    Business { pumps, ann, .. } = open_business()
    for i, survived in [true, true, true, false] {
      _ = rebuild(graded_core(ann, "good {i}", "good"), survived)
      _ = rebuild(graded_core(ann, "damaged {i}", "damaged"), not survived)
    }

    for i, grade in ["good", "good", "damaged", "scrap"] { _ = graded_core(ann, "{i}", grade) }
    for i in 0..3 { _ = send_back(ann, "ungraded {i}", "2027-02-01") }

    // Of twelve graded cores, eleven are usable, and 6 * 0.75 + 5 * 0.25 = 5.75 should survive.
    planned = forecast(pumps, "demand=7")
    expect planned.json_at("survival_rates")
      == `{"good":0.750000,"damaged":0.250000,"usable":0.522727,"ungraded":0.479166,"ungraded_returns":0.479166}`
    expect planned.json_at("expected_rebuilds")
      == `{"from_graded":1.75,"from_ungraded":1.44,"from_returns":0.00,"from_orders":0.00,"from_new_returns":0.00,"total":3.19}`
    expect planned.int_at("demand") == 7 and planned.int_at("cores_to_buy") == 8
  })
}

test "a forecast looks 90 days ahead unless it's told otherwise" {
  with_server(() => {
    Business { pumps, ann, .. } = open_business()

    // One core came back after 90 days, and the other after 91.
    for day in ["2026-04-01", "2026-04-02"] {
      _ = sell(ann, day, "2026-01-01", "2026-12-31")
      _ = rebuild(graded_core(ann, day, "good", day), true)
    }

    _ = sell(ann, "new", "2027-03-01", "2027-12-31")
    for (days, through, returns) in [
      ("", "2027-05-30", "0.50"),
      ("&days=0", "2027-03-01", "0.00"),
      ("&days=89", "2027-05-29", "0.00"),
      ("&days=91", "2027-05-31", "1.00"),
    ] {
      planned = forecast(pumps, "demand=1{days}")
      expect planned.text_at("through") == through
      expect planned.json_at("expected_returns") == returns
    }
  })
}

test "a deposit that lapsed only counts against the delays up to its expiry" {
  with_server(() => {
    Business { pumps, ann, .. } = open_business()
    _ = sell(ann, "back after ten days", "2026-01-01")
    _ = rebuild(graded_core(ann, "r1", "good", "2026-01-11"), true)
    _ = sell(ann, "new", "2027-03-01")

    _ = sell(ann, "lapsed after nine days", "2026-06-01", "2026-06-10")
    expect forecast(pumps, "demand=1").json_at("expected_returns") == "1.00"
    _ = sell(ann, "lapsed after ten days", "2026-06-01", "2026-06-11")
    expect forecast(pumps, "demand=1").json_at("expected_returns") == "0.50"
  })
}

test "a core is expected up to its deposit's last day, even if that's tomorrow" {
  with_server(() => {
    Business { pumps, ann, .. } = open_business()
    add_history(ann)
    _ = sell(ann, "ends today", "2027-02-20", "2027-03-01")
    expect forecast(pumps, "demand=1").json_at("expected_returns") == "0.00"
    _ = sell(ann, "ends tomorrow", "2027-02-20", "2027-03-02")
    expect forecast(pumps, "demand=1").json_at("expected_returns") == "0.60"
  })
}

test "a forecast doesn't depend on any other family" {
  with_server(() => {
    Business { pumps, motors, ann } = open_business()
    _ = sell(ann, "old motor", "2026-01-01", part_number: "M-7")
    motor = inspect(send_back(ann, "old motor", "2026-01-21", "M-7").int_at("id"), "good")
    _ = rebuild(motor.int_at("id"), true)
    _ = sell(ann, "new motor", "2027-03-01", part_number: "M-7")
    alone = forecast(motors, "demand=5")
    expect alone.json_at("expected_returns") == "1.00" and alone.int_at("cores_to_buy") == 4
    expect forecast(pumps, "demand=5").text_at("code") == "no_history"

    add_history(ann)
    _ = sell(ann, "new pump", "2027-03-01")
    expect forecast(motors, "demand=5").body == alone.body
    expect forecast(pumps, "demand=5").json_at("expected_returns") == "0.60"
  })
}

test "a forecast doesn't guess where history can't say" {
  with_server(() => {
    Business { pumps, ann, .. } = open_business()
    core = graded_core(ann, "r1", "good")
    expect forecast(pumps, "demand=1").text_at("code") == "no_history"
    _ = rebuild(core, false)
    expect forecast(pumps, "demand=1").json_at("cores_to_buy") == "null"
    expect forecast(pumps, "demand=-1").status() == 400
      and forecast(999, "demand=1").status() == 404
  })
}

test "ten scrap cores don't talk a planner out of buying" {
  with_server(() => {
    Business { pumps, ann, .. } = open_business()
    for core in send_many(add_person("cy", "dealer"), 10, days_ago: 50) {
      _ = inspect(core, "good")
      _ = rebuild(core, true)
    }

    sell_many(ann, 10, days_ago: 40)
    sell_many(add_person("bo", "dealer"), 100, days_ago: 0)
    before = forecast(pumps, "demand=50")
    expect before.json_at("expected_rebuilds.total") == "0.00"
    expect before.int_at("cores_to_buy") == 50

    for core in send_many(ann, 10, days_ago: 10) { _ = inspect(core, "scrap") }
    after = forecast(pumps, "demand=50")
    expect after.json_at("expected_rebuilds.total") == "0.00"
    expect after.json_at("expected_returns") == "0.00"
    expect after.json_at("survival_rates.usable") == "1.000000"
    expect after.json_at("survival_rates.ungraded") == "0.500000"
    expect after.int_at("cores_to_buy") == 100
  })
}

test "scrap's share comes off the expected returns, and not off their rebuilds as well" {
  with_server(() => {
    Business { pumps, ann, .. } = open_business()
    sell_many(ann, 10, days_ago: 200)
    sell_many(add_person("bo", "dealer"), 20, days_ago: 0)
    ids = send_many(ann, 8, days_ago: 170)
    for at, survived in [true, true, true, false, true, false] {
      _ = inspect(ids[at], if at < 4 { "good" } else { "damaged" })
      _ = rebuild(ids[at], survived)
    }

    expect forecast(pumps, "demand=20").json_at("expected_returns") == "16.00"

    for core in ids[6..] { _ = inspect(core, "scrap") }
    planned = forecast(pumps, "demand=20")
    for (path, value) in [
      ("expected_returns", "12.00"),
      ("survival_rates.usable", "0.666666"),
      ("survival_rates.ungraded", "0.500000"),
      ("expected_rebuilds.from_returns", "8.00"),
      ("expected_rebuilds.total", "8.00"),
      ("cores_to_buy", "24"),
      ("workshop_results", `{"good":4,"damaged":2}`),
    ] {
      expect planned.json_at(path) == value
    }
  })
}

test "a backlog of inspections doesn't raise a forecast" {
  with_server(() => {
    Business { pumps, ann, .. } = open_business()
    for at, core in send_many(add_person("cy", "dealer"), 10, days_ago: 50) {
      _ = inspect(core, if at < 5 { "good" } else { "scrap" })
      if at < 5 { _ = rebuild(core, true) }
    }

    sell_many(ann, 10, days_ago: 200)
    backlog = send_many(ann, 10, days_ago: 170)
    sell_many(add_person("bo", "dealer"), 100, days_ago: 0)
    expected = [("expected_returns", "50.00"), ("expected_rebuilds.total", "55.00")]
    with_sales = [("expected_new_returns", "30.00"), ("expected_rebuilds.total", "85.00")]
    expect_fields(forecast(pumps, "demand=20"), expected)
    expect_fields(forecast(pumps, "demand=20&sales=90"), with_sales)

    for at, core in backlog {
      _ = inspect(core, if at < 5 { "good" } else { "scrap" })
    }

    expect_fields(forecast(pumps, "demand=20"), expected)
    expect_fields(forecast(pumps, "demand=20&sales=90"), with_sales)
  })
}

test "no other core is expected for a deposit that scrap has used up" {
  with_server(() => {
    Business { pumps, ann, .. } = open_business()
    bo = add_person("bo", "dealer")
    sell_many(ann, 10, days_ago: 200)
    for core in send_many(ann, 10, days_ago: 170) {
      _ = inspect(core, "good")
      _ = rebuild(core, true)
    }

    sell_many(bo, 4, days_ago: 0)
    before = forecast(pumps, "demand=1")
    _ = graded_core(bo, "r1", "scrap", day_at(0))
    after = forecast(pumps, "demand=1")
    for path in ["expected_returns", "expected_rebuilds.total"] {
      expect before.json_at(path) == "4.00" and after.json_at(path) == "3.00"
    }

    expect bo.client.get("/deposits?status=settled").int_at("items.0.refund_cents") == 0
  })
}

test "a forecast shows when 50 rebuilds rest on one workshop result" {
  with_server(() => {
    Business { pumps, ann, .. } = open_business()
    _ = rebuild(graded_core(ann, "r1", "good"), true)
    for core in send_many(ann, 50, days_ago: 0) { _ = inspect(core, "damaged") }

    planned = forecast(pumps, "demand=50")
    expect planned.json_at("expected_rebuilds.from_graded") == "50.00"
    expect planned.json_at("workshop_results") == `{"good":1,"damaged":0}`
  })
}

// The same number of parts is sold each day, and the cores that come back all take as long.
data Routine { sold: Int, returned: Int, delay: Int, return_days: Int }

// Records a routine from `days_ago` through today, in order of date.
fn add_routine(business: Business, routine: Routine, days_ago: Int) {
  set_terms(business.pumps, routine.return_days, 50, 0)
  _ = rebuild(graded_core(business.ann, "with no deposit", "good", "2026-01-01"), true)
  for day in -days_ago..=0 {
    for i in 0..routine.sold { _ = sell(business.ann, "{day} {i}", day_at(day)) }
    if day - routine.delay < -days_ago { continue }
    for i in 0..routine.returned { _ = send_back(business.ann, "{day} {i}", day_at(day)) }
  }
}

test "a dealer who keeps one core in five isn't expected to send them all back" {
  with_server(() => {
    business = open_business()
    add_routine(business, Routine { sold: 5, returned: 4, delay: 3, return_days: 90 }, 30)

    // Twelve will come in the next three days, whether or not the sales go on.
    expected = number_at(forecast(business.pumps, "demand=1&days=3"), "expected_returns")
    expect 12.0 <= expected <= 14.0
  })
}

type SpareDays = Int where 0 <= it <= 10

// The models below take a core's delay from its match, as the code does. This knows the real one.
test "a steady dealer's cores are all expected, and no faster than parts are sold" (
  counts: (Few, Few),
  delay: Few,
  spare_terms: SpareDays,
  spare_history: SpareDays,
) {
  set_time_limit(5m)
  (returned, sold) = (min(counts.0, counts.1), max(counts.0, counts.1))
  with_server(() => {
    business = open_business()
    routine = Routine { sold, returned, delay, return_days: delay + spare_terms }
    add_routine(business, routine, delay + spare_history)

    for days in 0..=routine.return_days {
      expected = number_at(forecast(business.pumps, "demand=1&days={days}"), "expected_returns")
      on_the_way = returned * min(days, delay)
      expect F64(on_the_way) <= expected <= F64(sold * days)
      if returned == sold { expect expected == F64(on_the_way) }

      // If the sales go on, so do the cores, and none is counted both as old and as new.
      going_on = forecast(business.pumps, "demand=1&days={days}&sales={sold * days}")
      all_cores = expected + number_at(going_on, "expected_new_returns")
      expect all_cores <= F64(sold * days)
      if returned == sold { expect all_cores == F64(sold * days) }
    }
  })
}

// ## Orders and planned sales in a forecast

test "an order counts if it's due from today through the forecast's last day" {
  with_server(() => {
    business = open_business()
    _ = add_mixed_history(business)
    for days in [-1, 0] { _ = order("motors {days}", 7, day_at(days), "M-7") }
    id = order("pumps", 24, day_at(90)).int_at("id")

    for (days, on_order, overdue, from_orders, total, to_buy) in [
      (90, "24", "0", "12.00", "20.00", "0"),
      (91, "0", "0", "0.00", "8.00", "24"),
      (-1, "0", "24", "0.00", "8.00", "24"),
      (0, "24", "0", "12.00", "20.00", "0"),
    ] {
      _ = move_due(id, day_at(days))
      expect_fields(forecast(business.pumps, "demand=20"), [
        ("on_order", on_order),
        ("overdue", overdue),
        ("expected_rebuilds.from_orders", from_orders),
        ("expected_rebuilds.total", total),
        ("cores_to_buy", to_buy),
      ])
    }
  })
}

test "a forecast follows a purchase as part of it comes, is graded, and the rest is given up" {
  with_server(() => {
    business = open_business()
    _ = add_mixed_history(business)
    id = order("a", 24).int_at("id")
    ids = core_ids(deliver(id, 10))
    expect_conflict(deliver(id, 15), "over_delivery")
    expect_purchase(id, "open", received: 10, outstanding: 14)
    expect_fields(forecast(business.pumps, "demand=20"), [
      ("expected_rebuilds.from_ungraded", "5.00"),
      ("expected_rebuilds.from_orders", "7.00"),
      ("expected_rebuilds.total", "20.00"),
      ("cores_to_buy", "0"),
    ])

    for core in ids[..2] { _ = inspect(core, "scrap") }
    expect_fields(forecast(business.pumps, "demand=20"), [
      ("survival_rates.ungraded", "0.400000"),
      ("expected_rebuilds.from_ungraded", "3.20"),
      ("expected_rebuilds.from_orders", "5.60"),
      ("expected_rebuilds.from_returns", "8.00"),
      ("expected_rebuilds.total", "16.80"),
      ("cores_to_buy", "8"),
    ])

    _ = close(id)
    for reply in [deliver(id, 1), move_due(id, day_at(1)), close(id)] {
      expect_conflict(reply, "not_open")
    }

    expect_purchase(id, "closed", received: 10, outstanding: 0)
    expect_fields(forecast(business.pumps, "demand=20"), [
      ("expected_rebuilds.total", "11.20"),
      ("cores_to_buy", "22"),
    ])
  })
}

test "a bought core counts in the workshop's results, and never as a return" {
  with_server(() => {
    business = open_business()
    bo = add_mixed_history(business)
    id = order("a", 1).int_at("id")
    core = core_ids(deliver(id, 1))[0]
    _ = inspect(core, "good")
    _ = rebuild(core, true)
    expect correct(core, day_at(-1)).status() == 200
    expect_fields(forecast(business.pumps, "demand=20"), [
      ("workshop_results", `{"good":5,"damaged":2}`),
      ("expected_returns", "12.00"),
    ])

    sell_many(bo, 1, days_ago: 5)
    expect all_items(bo.client, "/deposits", "status=open&").size == 21
    expect_purchase(id, "received", received: 1, outstanding: 0)
  })
}

test "no order covers a demand if no core has survived" {
  with_server(() => {
    Business { pumps, ann, .. } = open_business()
    _ = rebuild(graded_core(ann, "r1", "good"), false)
    _ = order("a", 50)
    expect_fields(forecast(pumps, "demand=20"), [
      ("on_order", "50"),
      ("expected_rebuilds.from_orders", "0.00"),
      ("cores_to_buy", "null"),
    ])
    expect forecast(pumps, "demand=0").json_at("cores_to_buy") == "0"
  })
}

test "planned sales bring the cores that have time to come back" {
  with_server(() => {
    business = open_business()
    _ = add_mixed_history(business)
    expect_fields(forecast(business.pumps, "demand=50&sales=90"), [
      ("expected_rebuilds.from_new_returns", "24.00"),
      ("expected_rebuilds.total", "32.00"),
      ("cores_to_buy", "36"),
    ])

    for (return_days, query, new_returns) in [
      (180, "sales=90", "36.00"),
      (180, "days=90", "0.00"),
      (180, "days=30&sales=90", "0.00"),
      (180, "days=31&sales=31", "0.60"),
      (180, "sales=1000000", "400000.00"),
      (29, "sales=90", "0.00"),
      (30, "sales=90", "36.00"),
    ] {
      set_terms(business.pumps, return_days, 50, 0)
      expect_fields(forecast(business.pumps, "demand=50&{query}"), [
        ("expected_new_returns", new_returns),
        ("expected_returns", "12.00"),
      ])
    }

    for sales in [-1, 1_000_001] {
      expect forecast(business.pumps, "demand=50&sales={sales}").status() == 400
    }
  })
}

// ## Dealers' cores beside bought ones

test "one bad purchase doesn't write off the dealers' cores" {
  set_time_limit(5m)
  with_server(() => {
    Business { pumps, ann, .. } = open_business()
    set_terms(pumps, 180, 50, 0)
    sell_many(ann, 100, days_ago: 300)
    for core in send_many(ann, 100, days_ago: 270)[..20] { meet_fate(core, :good_rebuilt) }
    sell_many(add_person("bo", "dealer"), 100, days_ago: 10)

    expected = [
      ("expected_returns", "100.00"),
      ("expected_rebuilds.from_ungraded", "80.00"),
      ("expected_rebuilds.total", "180.00"),
      ("cores_to_buy", "0"),
    ]
    expect_fields(forecast(pumps, "demand=180"), expected)

    buy("bad", 80, :scrap)
    expect_fields(forecast(pumps, "demand=180"), expected)
    expect_fields(forecast(pumps, "demand=200"), [
      ("survival_rates.ungraded", "0.200000"),
      ("survival_rates.ungraded_returns", "1.000000"),
      ("cores_to_buy", "100"),
    ])
    expect forecast(pumps, "demand=180&sales=90").json_at("expected_new_returns") == "60.00"
  })
}

test "a dealer's ungraded cores go by dealers' grades, and bought ones by all grades" {
  with_server(() => {
    Business { pumps, ann, .. } = open_business()
    for (fate, count) in [
      (Fate.good_rebuilt, 3),
      (:good_failed, 1),
      (:good_waiting, 2),
      (:scrap, 2),
      (:ungraded, 8),
    ] {
      for i in 0..count {
        meet_fate(send_back(ann, "{fate.name} {i}", day_at(0)).int_at("id"), fate)
      }
    }

    for (fate, count) in [
      (Fate.damaged_rebuilt, 1),
      (:damaged_failed, 1),
      (:scrap, 10),
      (:ungraded, 4),
    ] {
      buy(fate.name, count, fate)
    }

    _ = order("due today", 10)
    expect_fields(forecast(pumps, "demand=20"), [
      ("survival_rates.ungraded", "0.275000"),
      ("survival_rates.ungraded_returns", "0.562500"),
      ("expected_rebuilds.from_graded", "1.50"),
      ("expected_rebuilds.from_ungraded", "5.60"),
      ("expected_rebuilds.from_orders", "2.75"),
      ("expected_rebuilds.total", "9.85"),
      ("cores_to_buy", "37"),
    ])
  })
}

test "dealers' cores go by the bought ones until one of their own is graded" {
  with_server(() => {
    Business { pumps, ann, .. } = open_business()
    buy("good", 8, :good_rebuilt)
    buy("scrap", 2, :scrap)
    sell_many(ann, 5, days_ago: 200)
    ids = send_many(ann, 5, days_ago: 170)
    sell_many(add_person("bo", "dealer"), 10, days_ago: 0)
    expect_fields(forecast(pumps, "demand=20"), [
      ("survival_rates.ungraded_returns", "0.800000"),
      ("expected_rebuilds.from_ungraded", "4.00"),
      ("expected_returns", "8.00"),
      ("expected_rebuilds.total", "12.00"),
    ])

    _ = inspect(ids[0], "good")
    expect_fields(forecast(pumps, "demand=20"), [
      ("survival_rates.ungraded", "0.818181"),
      ("survival_rates.ungraded_returns", "1.000000"),
      ("expected_rebuilds.from_graded", "1.00"),
      ("expected_rebuilds.from_ungraded", "4.00"),
      ("expected_returns", "10.00"),
      ("expected_rebuilds.total", "15.00"),
    ])
  })
}

// ## The depot's calendar

// Runs a scene that begins within a few seconds after `utc`.
fn with_server_at(utc: Str, given: [Str], scene: fn()) {
  test_db.run(main, database.Migrations.steps, settings: given, () => {
    move_clock((time.parse(utc) else panic("that's a time")) - Clock.now())
    scene()
  })
}

test "a core that's booked in on the evening of its last day is in time, west of Greenwich" {
  with_server_at("2027-01-09T02:00:00Z", ["TIME_ZONE=America/Los_Angeles"], () => {
    ann = open_business().ann
    deposit = sell(ann, "a", expires_on: "2027-01-08")
    core = register(ann, "r1").int_at("id")
    arrived = admin().post("/cores/{core}/arrival", "\{}")
    expect arrived.text_at("arrived_on") == "2027-01-08"
    expect deposit.text_at("status") == "open" and deposit_of(arrived) == deposit.int_at("id")

    settled = inspect(core, "good")
    expect settled.int_at("refund_cents") == 40_000
    expect settled.text_at("settled_on") == "2027-01-08"
  })
}

test "the morning's date isn't the future, east of Greenwich" {
  with_server_at("2027-01-08T21:00:00Z", ["TIME_ZONE=Australia/Sydney"], () => {
    core = register(open_business().ann, "r1").int_at("id")
    expect receive(core, "2027-01-10").status() == 400
    expect receive(core, "2027-01-09").status() == 200
  })
}

test "with no TIME_ZONE the day is UTC's, whatever the machine's zone is" {
  with_server_at("2027-01-09T02:00:00Z", ["TZ=PST8"], () => {
    ann = open_business().ann
    expect sell(ann, "a", expires_on: "2027-01-08").text_at("status") == "expired"
    arrived = admin().post("/cores/{register(ann, "r1").int_at("id")}/arrival", "\{}")
    expect arrived.text_at("arrived_on") == "2027-01-09" and deposit_of(arrived) is none
  })
}

// Days at a depot, and the time in UTC when each ends.
table DepotDay   | time_zone: Str        | date: Str    | next_date: Str | ends_at: Str {
  greenwich      | "UTC"                 | "2027-01-08" | "2027-01-09"   | "2027-01-09T00:00:00Z"
  west           | "America/Los_Angeles" | "2027-01-08" | "2027-01-09"   | "2027-01-09T08:00:00Z"
  clocks_go_on   | "America/Los_Angeles" | "2027-03-14" | "2027-03-15"   | "2027-03-15T07:00:00Z"
  clocks_go_back | "America/Los_Angeles" | "2027-11-07" | "2027-11-08"   | "2027-11-08T08:00:00Z"
  east_summer    | "Australia/Sydney"    | "2027-01-08" | "2027-01-09"   | "2027-01-08T13:00:00Z"
  east_winter    | "Australia/Sydney"    | "2027-07-08" | "2027-07-09"   | "2027-07-08T14:00:00Z"
  odd_minutes    | "Asia/Kathmandu"      | "2027-01-08" | "2027-01-09"   | "2027-01-08T18:15:00Z"
  far_east       | "Pacific/Kiritimati"  | "2026-12-31" | "2027-01-01"   | "2026-12-31T10:00:00Z"
  far_west       | "Pacific/Pago_Pago"   | "2026-12-31" | "2027-01-01"   | "2027-01-01T11:00:00Z"
}

// Tries each route that gives or checks today's date, with a motor.
fn expect_today(business: Business, today: Str) {
  sale = json.object()
    .put("dealer_id", business.ann.id)
    .put("reference", today)
    .put("part_number", "M-7")
    .put("paid_cents", 700)
  expect admin().post("/deposits", sale.finish()).text_at("sold_on") == today

  core = send_back(business.ann, today, "2017-01-08", "M-7").int_at("id")
  expect correct(core, today).status() == 200
  expect inspect(core, "good").text_at("settled_on") == today
  _ = rebuild(core, true)
  expect forecast(business.motors, "demand=1&days=0").text_at("through") == today

  bought = core_ids(deliver(order(today, 1, today, "M-7").int_at("id"), 1))[0]
  expect admin().get("/cores/{bought}").text_at("arrived_on") == today
}

test "the day ends at the depot's midnight, for every route" {
  day = each(DepotDay.all)
  with_server_at(day.ends_at, ["TIME_ZONE={day.time_zone}"], () => {
    move_clock(-1m)
    business = open_business()
    ann = business.ann
    ids = ["a", "b"].map(reference => sell(ann, reference, day.date, day.date).int_at("id"))
    (in_time, late) = (register(ann, "r1").int_at("id"), register(ann, "r2").int_at("id"))
    purchase = order("a", 2, day.date, "M-7").int_at("id")

    expect_today(business, day.date)
    expect forecast(business.motors, "demand=1&days=0").int_at("on_order") == 2
    expect deliver(purchase, 1, day.next_date).status() == 400
    expect deposit_of(admin().post("/cores/{in_time}/arrival", "\{}")) == ids[0]
    expect ann.client.get("/deposits?status=open").int_at("items.0.id") == ids[1]
    expect sell(ann, "c", day.next_date).status() == 400
    expect receive(late, day.next_date).status() == 400
    expect correct(send_back(ann, "r3", "2017-01-08").int_at("id"), day.next_date).status() == 400

    move_clock(1m)
    expect_today(business, day.next_date)
    expect forecast(business.motors, "demand=1&days=0").int_at("overdue") == 2
    expect deposit_of(admin().post("/cores/{late}/arrival", "\{}")) is none
    expect ann.client.get("/deposits/{ids[1]}").text_at("status") == "expired"
  })
}

test "stored dates stay as they are when TIME_ZONE changes, even if they're now tomorrow's" {
  with_server_at("2027-01-08T21:00:00Z", ["TIME_ZONE=Australia/Sydney"], () => {
    Business { pumps, ann, .. } = open_business()
    for day in ["2027-01-01", "2027-01-09"] { _ = sell(ann, day, day) }
    _ = rebuild(graded_core(ann, "r1", "good", "2027-01-09"), true)
    stored = ["/deposits", "/cores"].map(path => admin().get(path).body)

    start(["TIME_ZONE=America/Los_Angeles"])
    expect ["/deposits", "/cores"].map(path => admin().get(path).body) == stored
    expect forecast(pumps, "demand=1&days=0").text_at("through") == "2027-01-08"
  })
}

fn table_names() -> List<List<Text?>> {
  test_db.rows("select tablename from pg_tables where schemaname = current_schema()")
}

test "an unknown TIME_ZONE stops the start, before the database is changed" {
  test_db.run(main, [], autostart: false, () => {
    for name in ["Mars/Olympus", "PST8", "+02:00", "../UTC"] {
      stopped = run_command("TIME_ZONE={name}")
      expect stopped.exit_code == 2 and stopped.stderr.contains("TIME_ZONE")
    }

    expect table_names().is_empty()
    start(["TIME_ZONE=Europe/Berlin"])
    expect becomes_true(1m, () => anonymous().get("/healthz").end is :status(200))
    expect not table_names().is_empty()
  })
}

// ## Health

test "/healthz gets 503 while Postgres can't be reached, and 200 once it's back" {
  with_server(() => {
    expect anonymous().get("/healthz").status() == 200

    set_peer("sql", :down)
    wait(10s)
    expect admin().get("/families").status() == 503
    health = anonymous().get("/healthz")
    expect health.status() == 503
    for secret in ["127.0.0.1", "5432", "app", "postgres"] {
      expect not health.body.lower_ascii().contains(secret)
    }

    set_peer("sql", :ok)
    wait(10s)
    expect anonymous().get("/healthz").status() == 200
  })
}

test "however Postgres goes away, /healthz soon says just what other calls find" {
  outage: scenarios.PeerResponse = each(:down, :drop, :stall)
  with_server(() => {
    for (state, status) in [(outage, 503), (:ok, 200), (outage, 503), (:ok, 200)] {
      set_peer("sql", state)
      wait(10s)
      asked_at = Clock.now()
      expect anonymous().get("/healthz").status() == status
      expect Clock.now() - asked_at < 5s
      expect (admin().get("/families").end is :status(200)) == (status == 200)
    }
  })
}

// ## Forecasts against a model

type FewDays = Int where 0 <= it <= 6
type Demand = Int where 0 <= it <= 20

// A sale, and its core. One whose delay would end after today is still out.
data PastSale { sender: Sender, days_ago: FewDays, lasts: FewDays, delay: FewDays, fate: Fate }
type PastSales = List<PastSale> where it.size <= 12

fn record_sale(dealer: Person, reference: Str, sale: PastSale) {
  (sold, part_number) = (-sale.days_ago, sale.sender.part_number)
  _ = sell(dealer, reference, day_at(sold), day_at(sold + sale.lasts), part_number)
  core = register(dealer, reference, part_number).int_at("id")
  if sale.fate == :still_out or sold + sale.delay > 0 { return }

  _ = receive(core, day_at(sold + sale.delay))
  meet_fate(core, sale.fate)
}

type Later = Int where 0 <= it <= 3
type PlannedSales = Int where 0 <= it <= 1_000_000

// The sales that a planner expects, and the terms that they'll be on.
data Plans { sales: PlannedSales, return_days: Few }

type DueIn = Int where -2 <= it <= 7

// A purchase of three cores that each have a fate, and of `later` more that haven't been delivered.
// At the end, a clerk asks to take back `mistyped` of its cores.
data PastPurchase {
  sender: Sender,
  due_in: DueIn,
  fates: [Fate; 3],
  later: Later,
  is_closed: Bool,
  mistyped: Later,
}

type PastPurchases = List<PastPurchase> where it.size <= 3

fn PastPurchase.undelivered(self) -> Int { @fates.count(fate => fate == :still_out) + @later }

fn PastPurchase.taken_back(self) -> Int {
  if @mistyped <= @fates.count(fate => fate == :ungraded) { @mistyped } else { 0 }
}

fn deliver_one(purchase: Int, fate: Fate) { meet_fate(core_ids(deliver(purchase, 1))[0], fate) }

fn record_purchase(reference: Str, purchase: PastPurchase) {
  PastPurchase { sender, due_in, fates, later, is_closed, mistyped } = purchase
  id = order(reference, fates.size + later, day_at(due_in), sender.part_number).int_at("id")
  for fate in fates.filter(fate => fate != :still_out) { deliver_one(id, fate) }

  if is_closed {
    expect close(id).status() == if purchase.undelivered() > 0 { 200 } else { 409 }
  }

  if mistyped > 0 {
    expect take_back(id, mistyped).status() == if purchase.taken_back() > 0 { 200 } else { 409 }
  }
}

// The pumps that are still to be delivered, and are due in one of these numbers of days. A purchase
// that had all come couldn't be closed.
fn model_due(bought: [PastPurchase], first: Int, last: Int) -> Int {
  bought
    .filter(purchase => purchase.sender.family == 0)
    .filter(purchase => not purchase.is_closed or purchase.undelivered() == 0)
    .filter(purchase => first <= purchase.due_in <= last)
    .sum(purchase => purchase.undelivered() + purchase.taken_back())
}

// The model works from the lists that anyone could read, and shares no code with the forecast.
data ListedDeposit is json.Json { id: Int, sold_on: Date, expires_on: Date }

data ListedCore is json.Json {
  dealer_id: Int?,
  status: Text,
  grade: Text?,
  arrived_on: Date?,
  deposit_id: Int?,
}

fn listed<T: json.Json + Owned>(path: Str, family: Int) -> List<T> {
  all_items(admin(), path, "family_id={family}&").map(item => json.decode<T>(item))
}

// A scrap core is as good as one that hasn't come.
fn delay_of(deposit: ListedDeposit, returned: [ListedCore]) -> Int? {
  core = try returned.first_where(core => core.deposit_id == deposit.id)
  if core.status == "scrapped" { return none }
  time.days_between(deposit.sold_on, try core.arrived_on)
}

// Of the cores that could have come back that many days after their sale, the share that did.
fn share_back_on(day: Int, sold: [ListedDeposit], returned: [ListedCore]) -> F64 {
  back = sold.count(deposit => delay_of(deposit, returned) == day)
  if back == 0 { return 0.0 }

  awaited = sold.count(deposit => {
    day <= time.days_between(deposit.sold_on, deposit.expires_on)
      and day <= time.days_between(deposit.sold_on, first_day())
      and day <= (delay_of(deposit, returned) else day)
  })

  F64(back) / F64(awaited)
}

fn model_by_deposits(sold: [ListedDeposit], returned: [ListedCore], days_ahead: Int) -> F64 {
  var total = 0.0
  for deposit in sold.filter(deposit => not returned.any(core => core.deposit_id == deposit.id)) {
    var stays_out = 1.0
    for ahead in 1..=min(days_ahead, time.days_between(first_day(), deposit.expires_on)) {
      day = time.days_between(deposit.sold_on, first_day()) + ahead
      stays_out *= 1.0 - share_back_on(day, sold, returned)
    }

    total += 1.0 - stays_out
  }

  total
}

// Follows every sale from its first day, whether or not it was matched.
fn model_by_sales(sold: [ListedDeposit], returned: [ListedCore], days_ahead: Int) -> F64 {
  var past = 0.0, future = 0.0
  for deposit in sold {
    age = time.days_between(deposit.sold_on, first_day())
    var stays_out = 1.0
    for day in 0..=min(age + days_ahead, time.days_between(deposit.sold_on, deposit.expires_on)) {
      back = stays_out * share_back_on(day, sold, returned)
      if day <= age { past += back } else { future += back }
      stays_out -= back
    }
  }

  matched = returned.count(core => core.deposit_id is not none and core.status != "scrapped")
  if matched == 0 { 0.0 } else { future * F64(matched) / past }
}

// The graded cores that a dealer's ungraded one goes by.
fn model_precedents(all_cores: [ListedCore]) -> List<ListedCore> {
  graded = all_cores.filter(core => core.grade is not none)
  dealers = graded.filter(core => core.dealer_id is not none)
  if dealers.is_empty() { graded } else { dealers }
}

// Averages the cores that count as returns, each by its chance of being usable.
fn model_usable_share(returned: [ListedCore]) -> F64 {
  graded = model_precedents(returned)
  not_scrap = F64(graded.count(core => core.status != "scrapped")) / F64(graded.size)
  counted = returned.filter(core => core.deposit_id is not none and core.status != "scrapped")
  var share = 0.0
  for core in counted {
    share += (if core.grade is none { not_scrap } else { 1.0 }) / F64(counted.size)
  }

  share
}

fn model_returns(sold: [ListedDeposit], returned: [ListedCore], days_ahead: Int) -> F64 {
  min(model_by_deposits(sold, returned, days_ahead), model_by_sales(sold, returned, days_ahead))
    * model_usable_share(returned)
}

// Follows each day's planned sales until the last day, or until their deposits would expire.
fn model_new_returns(
  sold: [ListedDeposit],
  returned: [ListedCore],
  days_ahead: Int,
  plans: Plans,
) -> F64 {
  var total = 0.0
  for sold_on in 1..=days_ahead {
    var out = F64(plans.sales) / F64(days_ahead)
    for day in sold_on..=min(days_ahead, sold_on + plans.return_days) {
      back = out * share_back_on(day - sold_on, sold, returned)
      total += back
      out -= back
    }
  }

  total * model_usable_share(returned)
}

fn model_survival(returned: [ListedCore], grade: Str) -> F64 {
  if grade == "scrap" { return 0.0 }
  tried = returned.filter(core => core.status == "rebuilt" or core.status == "failed")
  same = tried.filter(core => core.grade is some(given) and given == grade)
  known = if same.is_empty() { tried } else { same }
  F64(known.count(core => core.status == "rebuilt")) / F64(known.size)
}

fn model_survivors(some_cores: [ListedCore], all_cores: [ListedCore]) -> F64 {
  var total = 0.0
  for core in some_cores { total += model_survival(all_cores, core.grade else "scrap") }
  total
}

// The most that rounding can move a number of parts, or a rate.
const half_a_hundredth = 0.00502
const half_a_millionth = 0.000000502

test "a forecast agrees with a model of the family's records" (
  sales: PastSales,
  bought: PastPurchases,
  plans: Plans,
  demand: Demand,
  days: FewDays,
) {
  set_time_limit(5m)
  with_server(() => {
    Business { pumps, ann, .. } = open_business()
    dealers = [ann, add_person("bo", "dealer")]
    for at, sale in sales { record_sale(dealers[sale.sender.dealer], "{at}", sale) }
    for at, purchase in bought { record_purchase("{at}", purchase) }

    (sold, returned) =
      (listed<ListedDeposit>("/deposits", pumps), listed<ListedCore>("/cores", pumps))
    set_terms(pumps, plans.return_days, 50, 0)
    query = "demand={demand}&days={days}&sales={plans.sales}"
    planned = forecast(pumps, query)
    if not returned.any(core => core.status == "rebuilt" or core.status == "failed") {
      expect planned.text_at("code") == "no_history"
      return
    }

    graded = returned.filter(core => core.grade is not none)
    waiting = returned.filter(core => core.status == "awaiting_rebuild")
    rate = model_survivors(graded, returned) / F64(graded.size)
    usable = graded.filter(core => core.status != "scrapped")
    usable_rate = model_survivors(usable, returned) / F64(usable.size)
    precedents = model_precedents(returned)
    returns_rate = model_survivors(precedents, returned) / F64(precedents.size)
    var from_ungraded = 0.0
    for core in returned.filter(core => core.status == "arrived") {
      from_ungraded += if core.dealer_id is none { rate } else { returns_rate }
    }

    returns = number_at(planned, "expected_returns")
    new_returns = number_at(planned, "expected_new_returns")
    on_order = model_due(bought, 0, days)
    expect planned.int_at("on_order") == on_order
    expect planned.int_at("overdue") == model_due(bought, -2, -1)
    for (path, exact, error) in [
      ("expected_returns", model_returns(sold, returned, days), half_a_hundredth),
      ("expected_new_returns", model_new_returns(sold, returned, days, plans), half_a_hundredth),
      ("survival_rates.good", model_survival(returned, "good"), half_a_millionth),
      ("survival_rates.damaged", model_survival(returned, "damaged"), half_a_millionth),
      ("survival_rates.usable", usable_rate, 3.0 * half_a_millionth),  // It's then rounded down.
      ("survival_rates.ungraded", rate, 3.0 * half_a_millionth),       // So are these two.
      ("survival_rates.ungraded_returns", returns_rate, 3.0 * half_a_millionth),
      ("expected_rebuilds.from_graded", model_survivors(waiting, returned), 2.0 * half_a_hundredth),
      ("expected_rebuilds.from_ungraded", from_ungraded, half_a_hundredth),
      ("expected_rebuilds.from_returns", returns * usable_rate, half_a_hundredth),
      ("expected_rebuilds.from_orders", F64(on_order) * rate, half_a_hundredth),
    ] {
      expect (number_at(planned, path) - exact).abs() <= error
    }

    // There may be a million of these, so the rate's rounding shows.
    shown_rate = number_at(planned, "survival_rates.usable")
    from_new_returns = number_at(planned, "expected_rebuilds.from_new_returns")
    expect (from_new_returns - new_returns * shown_rate).abs() <= half_a_hundredth

    // Start with nothing on order, and buy one core at a time until the demand is met.
    var missing = F64(demand) - number_at(planned, "expected_rebuilds.total"), needed = 0
    missing += number_at(planned, "expected_rebuilds.from_orders")
    while missing > 0.0050001 and rate > 0.0 {
      missing -= number_at(planned, "survival_rates.ungraded")
      needed += 1
    }

    to_buy = planned.json_at("cores_to_buy").to_int()
    expect to_buy == if missing > 0.0050001 { none } else { some(max(needed - on_order, 0)) }

    if to_buy is some(quantity) and quantity > 0 {
      expect order("as told", quantity, day_at(days)).status() == 201
      expect forecast(pumps, query).int_at("cores_to_buy") == 0
    }
  })
}

// A core that comes with a purchase's due date is bought.
type ScrapArrivals = List<(Sender, FewDays, DueIn?)> where 1 <= it.size <= 6

test "a core that arrives and is graded scrap never raises a forecast" (
  sales: PastSales,
  bought: PastPurchases,
  scrap: ScrapArrivals,
) {
  set_time_limit(5m)
  with_server(() => {
    Business { pumps, ann, .. } = open_business()
    dealers = [ann, add_person("bo", "dealer")]
    for at, sale in sales { record_sale(dealers[sale.sender.dealer], "{at}", sale) }
    for at, purchase in bought { record_purchase("{at}", purchase) }

    // Whatever was drawn, there's a forecast, a deposit to take, and others to expect cores for.
    _ = rebuild(graded_core(ann, "with no deposit", "good", "2026-01-01"), true)
    for days_ago in [6, 0] { sell_many(ann, 2, days_ago) }

    for at, (sender, days_ago, due_in) in scrap {
      purchase = due_in.map(days => order("scrap {at}", 1, day_at(days), sender.part_number))
      earlier = [1, 3, 90].map(days => (days, forecast(pumps, "demand=9&days={days}&sales=50")))
      core = if purchase is some(ordered) {
        core_ids(deliver(ordered.int_at("id"), 1, day_at(-days_ago)))[0]
      } else {
        send_back(dealers[sender.dealer], "scrap {at}", day_at(-days_ago), sender.part_number)
          .int_at("id")
      }

      expect inspect(core, "scrap").status() == 200

      for (days, before) in earlier {
        after = forecast(pumps, "demand=9&days={days}&sales=50")
        for path in ["expected_rebuilds.total", "expected_returns", "expected_new_returns"] {
          expect number_at(after, path) <= number_at(before, path)
        }
      }
    }
  })
}

test "once a dealer's core is graded, bought scrap changes nothing that's expected from dealers" (
  sales: PastSales,
  bought: [Fate; 3],
  verdict: Verdict,
  scrap: Few,
) {
  set_time_limit(5m)
  with_server(() => {
    Business { pumps, ann, .. } = open_business()
    dealers = [ann, add_person("bo", "dealer")]
    for at, sale in sales { record_sale(dealers[sale.sender.dealer], "{at}", sale) }

    // No bought core is left ungraded, so `from_ungraded` is all from dealers.
    for at, fate in bought {
      if fate.grade is not none { buy("{at}", 1, fate) }
    }

    // Whatever was drawn, there's a forecast, an ungraded return, and deposits to expect cores for.
    buy("tried", 1, :good_rebuilt)
    _ = graded_core(ann, "with no deposit", verdict.name, "2026-01-01")
    for days_ago in [6, 0] { sell_many(ann, 2, days_ago) }
    _ = send_many(ann, 1, days_ago: 3)

    before = forecast(pumps, "demand=9&sales=50")
    buy("bad", scrap, :scrap)
    after = forecast(pumps, "demand=9&sales=50")
    for path in ["expected_returns", "expected_new_returns", "expected_rebuilds"] {
      expect after.json_at(path) == before.json_at(path)
    }
  })
}

test "taking back a whole delivery leaves the purchase, the cores and the forecast as they were" (
  sales: PastSales,
  bought: PastPurchases,
  earlier: [Fate; 3],
  due_in: DueIn,
  quantity: Few,
  later: Later,
  days_ago: FewDays,
) {
  set_time_limit(5m)
  with_server(() => {
    Business { pumps, ann, .. } = open_business()
    dealers = [ann, add_person("bo", "dealer")]
    for at, sale in sales { record_sale(dealers[sale.sender.dealer], "{at}", sale) }
    for at, purchase in bought { record_purchase("{at}", purchase) }
    _ = rebuild(graded_core(ann, "so that there's a forecast", "good", "2026-01-01"), true)

    arrived = earlier.filter(fate => fate != :still_out)
    id = order("mistyped", arrived.size + quantity + later, day_at(due_in)).int_at("id")
    for fate in arrived { deliver_one(id, fate) }

    paths = [
      "/purchases",
      "/cores?limit=100",
      "/families/{pumps}/forecast?demand=30&days=3&sales=9",
    ]
    before = paths.map(path => admin().get(path).body)
    delivered = core_ids(deliver(id, quantity, day_at(-days_ago)))
    expect taken_ids(take_back(id, quantity)) == delivered
    expect paths.map(path => admin().get(path).body) == before
  })
}
