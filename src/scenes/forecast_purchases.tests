// Forecasts that also count orders, planned sales and bought cores.
import ../main { with_server }
import ./support/business {
  Business, Fate, add_mixed_history, buy, graded_core, meet_fate, open_business, sell_many,
  send_back, send_many,
}
import ./support/calls {
  add_person, all_items, close, correct, deliver, forecast, inspect, move_due, order, rebuild,
  set_terms,
}
import ./support/days { day_at }
import ./support/replies {
  core_ids, expect_conflict, expect_fields, expect_invalid, expect_purchase,
}

with main

// ## Orders and planned sales

test "an order counts if it's due from today through the forecast's last day" {
  with_server(() => {
    business = open_business()
    _ = add_mixed_history(business)
    for days in [-1, 0] { _ = order("motors {days}", 7, day_at(days), "M-7") }
    id = order("pumps", 24, day_at(90)).int_at("id")

    for (days, on_order, overdue, from_orders, total, to_buy) in [
      (90, "24", "0", "12.00", "20.00", "0"),
      (91, "0", "0", "0.00", "8.00", "24"),
      (-1, "0", "24", "0.00", "8.00", "24"),
      (0, "24", "0", "12.00", "20.00", "0"),
    ] {
      _ = move_due(id, day_at(days))
      expect_fields(forecast(business.pumps, "demand=20"), [
        ("on_order", on_order),
        ("overdue", overdue),
        ("expected_rebuilds.from_orders", from_orders),
        ("expected_rebuilds.total", total),
        ("cores_to_buy", to_buy),
      ])
    }
  })
}

test "a forecast follows a purchase as part of it comes, is graded, and the rest is given up" {
  with_server(() => {
    business = open_business()
    _ = add_mixed_history(business)
    id = order("a", 24).int_at("id")
    ids = core_ids(deliver(id, 10))
    expect_conflict(deliver(id, 15), "over_delivery")
    expect_purchase(id, "open", received: 10, outstanding: 14)
    expect_fields(forecast(business.pumps, "demand=20"), [
      ("expected_rebuilds.from_ungraded", "5.00"),
      ("expected_rebuilds.from_orders", "7.00"),
      ("expected_rebuilds.total", "20.00"),
      ("cores_to_buy", "0"),
    ])

    for core in ids[..2] { _ = inspect(core, "scrap") }
    expect_fields(forecast(business.pumps, "demand=20"), [
      ("survival_rates.ungraded", "0.400000"),
      ("expected_rebuilds.from_ungraded", "3.20"),
      ("expected_rebuilds.from_orders", "5.60"),
      ("expected_rebuilds.from_returns", "8.00"),
      ("expected_rebuilds.total", "16.80"),
      ("cores_to_buy", "8"),
    ])

    _ = close(id)
    for reply in [deliver(id, 1), move_due(id, day_at(1)), close(id)] {
      expect_conflict(reply, "not_open")
    }

    expect_purchase(id, "closed", received: 10, outstanding: 0)
    expect_fields(forecast(business.pumps, "demand=20"), [
      ("expected_rebuilds.total", "11.20"),
      ("cores_to_buy", "22"),
    ])
  })
}

test "a bought core counts in the workshop's results, and never as a return" {
  with_server(() => {
    business = open_business()
    bo = add_mixed_history(business)
    id = order("a", 1).int_at("id")
    core = core_ids(deliver(id, 1))[0]
    _ = inspect(core, "good")
    _ = rebuild(core, true)
    expect correct(core, day_at(-1)).status() == 200
    expect_fields(forecast(business.pumps, "demand=20"), [
      ("workshop_results", `{"good":5,"damaged":2}`),
      ("expected_returns", "12.00"),
    ])

    sell_many(bo, 1, days_ago: 5)
    expect all_items(bo.client, "/deposits", "status=open&").size == 21
    expect_purchase(id, "received", received: 1, outstanding: 0)
  })
}

test "no order covers a demand if no core has survived" {
  with_server(() => {
    Business { pumps, ann, .. } = open_business()
    _ = rebuild(graded_core(ann, "r1", "good"), false)
    _ = order("a", 50)
    expect_fields(forecast(pumps, "demand=20"), [
      ("on_order", "50"),
      ("expected_rebuilds.from_orders", "0.00"),
      ("cores_to_buy", "null"),
    ])
    expect forecast(pumps, "demand=0").json_at("cores_to_buy") == "0"
  })
}

test "planned sales bring the cores that have time to come back" {
  with_server(() => {
    business = open_business()
    _ = add_mixed_history(business)
    expect_fields(forecast(business.pumps, "demand=50&sales=90"), [
      ("expected_rebuilds.from_new_returns", "24.00"),
      ("expected_rebuilds.total", "32.00"),
      ("cores_to_buy", "36"),
    ])

    for (return_days, query, new_returns) in [
      (180, "sales=90", "36.00"),
      (180, "days=90", "0.00"),
      (180, "days=30&sales=90", "0.00"),
      (180, "days=31&sales=31", "0.60"),
      (180, "sales=1000000", "400000.00"),
      (29, "sales=90", "0.00"),
      (30, "sales=90", "36.00"),
    ] {
      set_terms(business.pumps, return_days, 50, 0)
      expect_fields(forecast(business.pumps, "demand=50&{query}"), [
        ("expected_new_returns", new_returns),
        ("expected_returns", "12.00"),
      ])
    }

    for sales in [-1, 1_000_001] {
      expect_invalid(forecast(business.pumps, "demand=50&sales={sales}"), "sales")
    }
  })
}

test "a forecast's whole reply has these fields, in this order" {
  with_server(() => {
    business = open_business()
    _ = add_mixed_history(business)
    _ = deliver(order("due today", 24, day_at(0)).int_at("id"), 10)
    _ = order("due yesterday", 5, day_at(-1))

    expect forecast(business.pumps, "demand=80&sales=90").body
      == [
        `{"through":"2027-05-30","demand":80,"expected_returns":12.00,"expected_new_returns":36.00,`,
        `"on_order":14,"overdue":5,"survival_rates":{"good":0.750000,"damaged":0.500000,`,
        `"usable":0.666666,"ungraded":0.500000,"ungraded_returns":0.500000},`,
        `"workshop_results":{"good":4,"damaged":2},"expected_rebuilds":{"from_graded":0.00,`,
        `"from_ungraded":5.00,"from_returns":8.00,"from_orders":7.00,"from_new_returns":24.00,`,
        `"total":44.00},"cores_to_buy":72}`,
      ].join("")
  })
}

// ## Dealers' cores beside bought ones

test "one bad purchase doesn't write off the dealers' cores" {
  set_time_limit(5m)
  with_server(() => {
    Business { pumps, ann, .. } = open_business()
    set_terms(pumps, 180, 50, 0)
    sell_many(ann, 100, days_ago: 300)
    for core in send_many(ann, 100, days_ago: 270)[..20] { meet_fate(core, :good_rebuilt) }
    sell_many(add_person("bo", "dealer"), 100, days_ago: 10)

    expected = [
      ("expected_returns", "100.00"),
      ("expected_rebuilds.from_ungraded", "80.00"),
      ("expected_rebuilds.total", "180.00"),
      ("cores_to_buy", "0"),
    ]
    expect_fields(forecast(pumps, "demand=180"), expected)

    buy("bad", 80, :scrap)
    expect_fields(forecast(pumps, "demand=180"), expected)
    expect_fields(forecast(pumps, "demand=200"), [
      ("survival_rates.ungraded", "0.200000"),
      ("survival_rates.ungraded_returns", "1.000000"),
      ("cores_to_buy", "100"),
    ])
    expect forecast(pumps, "demand=180&sales=90").json_at("expected_new_returns") == "60.00"
  })
}

test "a dealer's ungraded cores go by dealers' grades, and bought ones by all grades" {
  with_server(() => {
    Business { pumps, ann, .. } = open_business()
    for (fate, count) in [
      (Fate.good_rebuilt, 3),
      (:good_failed, 1),
      (:good_waiting, 2),
      (:scrap, 2),
      (:ungraded, 8),
    ] {
      for i in 0..count {
        meet_fate(send_back(ann, "{fate.name} {i}", day_at(0)).int_at("id"), fate)
      }
    }

    for (fate, count) in [
      (Fate.damaged_rebuilt, 1),
      (:damaged_failed, 1),
      (:scrap, 10),
      (:ungraded, 4),
    ] {
      buy(fate.name, count, fate)
    }

    _ = order("due today", 10)
    expect_fields(forecast(pumps, "demand=20"), [
      ("survival_rates.ungraded", "0.275000"),
      ("survival_rates.ungraded_returns", "0.562500"),
      ("expected_rebuilds.from_graded", "1.50"),
      ("expected_rebuilds.from_ungraded", "5.60"),
      ("expected_rebuilds.from_orders", "2.75"),
      ("expected_rebuilds.total", "9.85"),
      ("cores_to_buy", "37"),
    ])
  })
}

test "dealers' cores go by the bought ones until one of their own is graded" {
  with_server(() => {
    Business { pumps, ann, .. } = open_business()
    buy("good", 8, :good_rebuilt)
    buy("scrap", 2, :scrap)
    sell_many(ann, 5, days_ago: 200)
    ids = send_many(ann, 5, days_ago: 170)
    sell_many(add_person("bo", "dealer"), 10, days_ago: 0)
    expect_fields(forecast(pumps, "demand=20"), [
      ("survival_rates.ungraded_returns", "0.800000"),
      ("expected_rebuilds.from_ungraded", "4.00"),
      ("expected_returns", "8.00"),
      ("expected_rebuilds.total", "12.00"),
    ])

    _ = inspect(ids[0], "good")
    expect_fields(forecast(pumps, "demand=20"), [
      ("survival_rates.ungraded", "0.818181"),
      ("survival_rates.ungraded_returns", "1.000000"),
      ("expected_rebuilds.from_graded", "1.00"),
      ("expected_rebuilds.from_ungraded", "4.00"),
      ("expected_returns", "10.00"),
      ("expected_rebuilds.total", "15.00"),
    ])
  })
}
