// Forecasts from dealers' cores and open deposits.
import json
import ../main { with_server }
import ./support/business {
  Business, add_mixed_history_before_scrap, graded_core, open_business, sell_many, send_back,
  send_many,
}
import ./support/calls {
  Person, add_person, admin, forecast, inspect, rebuild, register, sell, set_terms,
}
import ./support/days { day_at }
import ./support/draws { Few }
import ./support/replies { expect_conflict, expect_fields, expect_invalid, number_at }

with main

// Five pumps were sold last year. Four came back after ten days: one was scrap, one failed in the
// workshop, and two were rebuilt. So 3 in 5 give a usable core, and two thirds of those survive.
fn add_history(dealer: Person) {
  for i in 0..5 { _ = sell(dealer, "old {i}", sold_on: "2026-01-01") }
  _ = graded_core(dealer, "old scrap", "scrap", "2026-01-11")
  for i, survived in [true, true, false] {
    _ = rebuild(graded_core(dealer, "old {i}", "good", "2026-01-11"), survived)
  }
}

test "a forecast counts the cores on hand and those to come, and says how many more to buy" {
  with_server(() => {
    Business { pumps, ann, .. } = open_business()
    add_history(ann)
    _ = send_back(ann, "ungraded", "2027-02-01")
    _ = register(ann, "promised")
    for i in 0..5 { _ = sell(ann, "new {i}", sold_on: "2027-03-01") }
    _ = sell(ann, "expires too soon", sold_on: "2027-03-01", expires_on: "2027-03-10")
    _ = sell(ann, "a motor", sold_on: "2027-03-01", part_number: "M-7")
    _ = send_back(ann, "a motor", "2027-02-01", "M-7")

    planned =
      add_person("pia", "planner").client.get("/families/{pumps}/forecast?demand=10&days=10")
    expect_fields(planned, [
      ("through", `"2027-03-11"`),
      ("expected_returns", "3.00"),
      (
        "survival_rates",
        `{"good":0.666667,"damaged":0.666667,"usable":0.666667,"ungraded":0.500000,"ungraded_returns":0.500000}`,
      ),
      (
        "expected_rebuilds",
        `{"from_graded":0.00,"from_ungraded":0.50,"from_returns":2.00,"from_orders":0.00,"from_new_returns":0.00,"total":2.50}`,
      ),
      ("cores_to_buy", "15"),
    ])

    expect forecast(pumps, "demand=10&days=9").int_at("cores_to_buy") == 19
    expect forecast(pumps, "demand=2").int_at("cores_to_buy") == 0
  })
}

test "a core stops counting once it's graded as scrap, or used" {
  with_server(() => {
    Business { pumps, ann, .. } = open_business()
    add_history(ann)
    expected = ["scrap", "damaged"].map(grade => {
      _ = graded_core(ann, grade, grade)
      forecast(pumps, "demand=1").json_at("expected_rebuilds.total")
    })

    expect expected == ["0.00", "0.67"]

    _ = rebuild(admin().get("/cores?status=awaiting_rebuild").int_at("items.0.id"), true)
    expect forecast(pumps, "demand=1").json_at("expected_rebuilds.total") == "0.00"
  })
}

test "a forecast gives each grade its own survival rate, and applies it to that grade's cores" {
  with_server(() => {
    Business { pumps, ann, .. } = open_business()
    for i, survived in [true, true, true, false] {
      _ = rebuild(graded_core(ann, "good {i}", "good"), survived)
      _ = rebuild(graded_core(ann, "damaged {i}", "damaged"), not survived)
    }

    for i, grade in ["good", "good", "damaged", "scrap"] { _ = graded_core(ann, "{i}", grade) }
    for i in 0..3 { _ = send_back(ann, "ungraded {i}", "2027-02-01") }

    // Of twelve graded cores, eleven are usable, and 6 * 0.75 + 5 * 0.25 = 5.75 should survive.
    expect_fields(forecast(pumps, "demand=7"), [
      ("demand", "7"),
      (
        "survival_rates",
        `{"good":0.750000,"damaged":0.250000,"usable":0.522727,"ungraded":0.479166,"ungraded_returns":0.479166}`,
      ),
      (
        "expected_rebuilds",
        `{"from_graded":1.75,"from_ungraded":1.44,"from_returns":0.00,"from_orders":0.00,"from_new_returns":0.00,"total":3.19}`,
      ),
      ("cores_to_buy", "8"),
    ])
  })
}

test "a forecast looks 90 days ahead unless it's told otherwise" {
  with_server(() => {
    Business { pumps, ann, .. } = open_business()

    // One core came back after 90 days, and the other after 91.
    for day in ["2026-04-01", "2026-04-02"] {
      _ = sell(ann, day, "2026-01-01", "2026-12-31")
      _ = rebuild(graded_core(ann, day, "good", day), true)
    }

    _ = sell(ann, "new", "2027-03-01", "2027-12-31")
    for (days, through, returns) in [
      ("", "2027-05-30", "0.50"),
      ("&days=0", "2027-03-01", "0.00"),
      ("&days=89", "2027-05-29", "0.00"),
      ("&days=91", "2027-05-31", "1.00"),
    ] {
      expect_fields(forecast(pumps, "demand=1{days}"), [
        ("through", json.quote(through)),
        ("expected_returns", returns),
      ])
    }
  })
}

test "a deposit that lapsed only counts against the delays up to its expiry" {
  with_server(() => {
    Business { pumps, ann, .. } = open_business()
    _ = sell(ann, "back after ten days", "2026-01-01")
    _ = rebuild(graded_core(ann, "r1", "good", "2026-01-11"), true)
    _ = sell(ann, "new", "2027-03-01")

    _ = sell(ann, "lapsed after nine days", "2026-06-01", "2026-06-10")
    expect forecast(pumps, "demand=1").json_at("expected_returns") == "1.00"
    _ = sell(ann, "lapsed after ten days", "2026-06-01", "2026-06-11")
    expect forecast(pumps, "demand=1").json_at("expected_returns") == "0.50"
  })
}

test "a core is expected up to its deposit's last day, even if that's tomorrow" {
  with_server(() => {
    Business { pumps, ann, .. } = open_business()
    add_history(ann)
    _ = sell(ann, "ends today", "2027-02-20", "2027-03-01")
    expect forecast(pumps, "demand=1").json_at("expected_returns") == "0.00"
    _ = sell(ann, "ends tomorrow", "2027-02-20", "2027-03-02")
    expect forecast(pumps, "demand=1").json_at("expected_returns") == "0.60"
  })
}

test "a forecast doesn't depend on any other family" {
  with_server(() => {
    Business { pumps, motors, ann } = open_business()
    _ = sell(ann, "old motor", "2026-01-01", part_number: "M-7")
    motor = inspect(send_back(ann, "old motor", "2026-01-21", "M-7").int_at("id"), "good")
    _ = rebuild(motor.int_at("id"), true)
    _ = sell(ann, "new motor", "2027-03-01", part_number: "M-7")
    alone = forecast(motors, "demand=5")
    expect_fields(alone, [("expected_returns", "1.00"), ("cores_to_buy", "4")])
    expect_conflict(forecast(pumps, "demand=5"), "no_history")

    add_history(ann)
    _ = sell(ann, "new pump", "2027-03-01")
    expect forecast(motors, "demand=5").body == alone.body
    expect forecast(pumps, "demand=5").json_at("expected_returns") == "0.60"
  })
}

test "a forecast doesn't guess where history can't say" {
  with_server(() => {
    Business { pumps, ann, .. } = open_business()
    core = graded_core(ann, "r1", "good")
    expect_conflict(forecast(pumps, "demand=1"), "no_history")
    _ = rebuild(core, false)
    expect forecast(pumps, "demand=1").json_at("cores_to_buy") == "null"
    expect_invalid(forecast(pumps, "demand=-1"), "demand")
    expect forecast(999, "demand=1").status() == 404
  })
}

test "ten scrap cores don't talk a planner out of buying" {
  with_server(() => {
    Business { pumps, ann, .. } = open_business()
    for core in send_many(add_person("cy", "dealer"), 10, days_ago: 50) {
      _ = inspect(core, "good")
      _ = rebuild(core, true)
    }

    sell_many(ann, 10, days_ago: 40)
    sell_many(add_person("bo", "dealer"), 100, days_ago: 0)
    expect_fields(forecast(pumps, "demand=50"), [
      ("expected_rebuilds.total", "0.00"),
      ("cores_to_buy", "50"),
    ])

    for core in send_many(ann, 10, days_ago: 10) { _ = inspect(core, "scrap") }
    expect_fields(forecast(pumps, "demand=50"), [
      ("expected_rebuilds.total", "0.00"),
      ("expected_returns", "0.00"),
      ("survival_rates.usable", "1.000000"),
      ("survival_rates.ungraded", "0.500000"),
      ("cores_to_buy", "100"),
    ])
  })
}

test "scrap's share comes off the expected returns, and not off their rebuilds as well" {
  with_server(() => {
    business = open_business()
    (_, ungraded) = add_mixed_history_before_scrap(business)
    expect forecast(business.pumps, "demand=20").json_at("expected_returns") == "16.00"

    for core in ungraded { _ = inspect(core, "scrap") }
    expect_fields(forecast(business.pumps, "demand=20"), [
      ("expected_returns", "12.00"),
      ("survival_rates.usable", "0.666666"),
      ("survival_rates.ungraded", "0.500000"),
      ("expected_rebuilds.from_returns", "8.00"),
      ("expected_rebuilds.total", "8.00"),
      ("cores_to_buy", "24"),
      ("workshop_results", `{"good":4,"damaged":2}`),
    ])
  })
}

test "a backlog of inspections doesn't raise a forecast" {
  with_server(() => {
    Business { pumps, ann, .. } = open_business()
    for at, core in send_many(add_person("cy", "dealer"), 10, days_ago: 50) {
      _ = inspect(core, if at < 5 { "good" } else { "scrap" })
      if at < 5 { _ = rebuild(core, true) }
    }

    sell_many(ann, 10, days_ago: 200)
    backlog = send_many(ann, 10, days_ago: 170)
    sell_many(add_person("bo", "dealer"), 100, days_ago: 0)
    expected = [("expected_returns", "50.00"), ("expected_rebuilds.total", "55.00")]
    with_sales = [("expected_new_returns", "30.00"), ("expected_rebuilds.total", "85.00")]
    expect_fields(forecast(pumps, "demand=20"), expected)
    expect_fields(forecast(pumps, "demand=20&sales=90"), with_sales)

    for at, core in backlog {
      _ = inspect(core, if at < 5 { "good" } else { "scrap" })
    }

    expect_fields(forecast(pumps, "demand=20"), expected)
    expect_fields(forecast(pumps, "demand=20&sales=90"), with_sales)
  })
}

test "no other core is expected for a deposit that scrap has used up" {
  with_server(() => {
    Business { pumps, ann, .. } = open_business()
    bo = add_person("bo", "dealer")
    sell_many(ann, 10, days_ago: 200)
    for core in send_many(ann, 10, days_ago: 170) {
      _ = inspect(core, "good")
      _ = rebuild(core, true)
    }

    sell_many(bo, 4, days_ago: 0)
    before = forecast(pumps, "demand=1")
    _ = graded_core(bo, "r1", "scrap", day_at(0))
    after = forecast(pumps, "demand=1")
    for path in ["expected_returns", "expected_rebuilds.total"] {
      expect before.json_at(path) == "4.00" and after.json_at(path) == "3.00"
    }

    expect bo.client.get("/deposits?status=settled").int_at("items.0.refund_cents") == 0
  })
}

test "a forecast shows when 50 rebuilds rest on one workshop result" {
  with_server(() => {
    Business { pumps, ann, .. } = open_business()
    _ = rebuild(graded_core(ann, "r1", "good"), true)
    for core in send_many(ann, 50, days_ago: 0) { _ = inspect(core, "damaged") }

    expect_fields(forecast(pumps, "demand=50"), [
      ("expected_rebuilds.from_graded", "50.00"),
      ("workshop_results", `{"good":1,"damaged":0}`),
    ])
  })
}

// The same number of parts is sold each day, and the cores that come back all take as long.
data Routine { sold: Int, returned: Int, delay: Int, return_days: Int }

// Records a routine from `days_ago` through today, in order of date.
fn add_routine(business: Business, routine: Routine, days_ago: Int) {
  set_terms(business.pumps, routine.return_days, 50, 0)
  _ = rebuild(graded_core(business.ann, "with no deposit", "good", "2026-01-01"), true)
  for day in -days_ago..=0 {
    for i in 0..routine.sold { _ = sell(business.ann, "{day} {i}", day_at(day)) }
    if day - routine.delay < -days_ago { continue }
    for i in 0..routine.returned { _ = send_back(business.ann, "{day} {i}", day_at(day)) }
  }
}

test "a dealer who keeps one core in five isn't expected to send them all back" {
  with_server(() => {
    business = open_business()
    add_routine(business, Routine { sold: 5, returned: 4, delay: 3, return_days: 90 }, 30)

    // Twelve will come in the next three days, whether or not the sales go on.
    expected = number_at(forecast(business.pumps, "demand=1&days=3"), "expected_returns")
    expect 12.0 <= expected <= 14.0
  })
}

type SpareDays = Int where 0 <= it <= 10

// The models below take a core's delay from its match, as the code does. This knows the real one.
test "a steady dealer's cores are all expected, and no faster than parts are sold" (
  counts: (Few, Few),
  delay: Few,
  spare_terms: SpareDays,
  spare_history: SpareDays,
) {
  set_time_limit(5m)
  (returned, sold) = (min(counts.0, counts.1), max(counts.0, counts.1))
  with_server(() => {
    business = open_business()
    routine = Routine { sold, returned, delay, return_days: delay + spare_terms }
    add_routine(business, routine, delay + spare_history)

    for days in 0..=routine.return_days {
      expected = number_at(forecast(business.pumps, "demand=1&days={days}"), "expected_returns")
      on_the_way = returned * min(days, delay)
      expect F64(on_the_way) <= expected <= F64(sold * days)
      if returned == sold { expect expected == F64(on_the_way) }

      // If the sales go on, so do the cores, and none is counted both as old and as new.
      going_on = forecast(business.pumps, "demand=1&days={days}&sales={sold * days}")
      all_cores = expected + number_at(going_on, "expected_new_returns")
      expect all_cores <= F64(sold * days)
      if returned == sold { expect all_cores == F64(sold * days) }
    }
  })
}
