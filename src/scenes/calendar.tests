// Each route's day is the depot's, by the setting TIME_ZONE.
import time
import server/db { Schema }
import server/scenarios { move_clock, start }
import server/test_db
import ../database
import ../main
import ./support/business { Business, graded_core, open_business, send_back }
import ./support/calls {
  admin, correct, deliver, forecast, inspect, order, rebuild, receive, register, sell,
}
import ./support/replies { core_ids, deposit_of, expect_fields, expect_invalid }

with main

// Runs a scene that begins within a few seconds after `utc`.
fn with_server_at(utc: Str, given: [Str], scene: fn()) {
  test_db.run(main.main, database.Migrations.steps, settings: given, () => {
    move_clock((time.parse(utc) else panic("that's a time")) - Clock.now())
    scene()
  })
}

test "a core that's booked in on the evening of its last day is in time, west of Greenwich" {
  with_server_at("2027-01-09T02:00:00Z", ["TIME_ZONE=America/Los_Angeles"], () => {
    ann = open_business().ann
    deposit = sell(ann, "a", expires_on: "2027-01-08")
    core = register(ann, "r1").int_at("id")
    arrived = admin().post("/cores/{core}/arrival", "\{}")
    expect arrived.text_at("arrived_on") == "2027-01-08"
    expect deposit.text_at("status") == "open" and deposit_of(arrived) == deposit.int_at("id")

    expect_fields(inspect(core, "good"), [
      ("refund_cents", "40000"),
      ("settled_on", `"2027-01-08"`),
    ])
  })
}

test "the morning's date isn't the future, east of Greenwich" {
  with_server_at("2027-01-08T21:00:00Z", ["TIME_ZONE=Australia/Sydney"], () => {
    core = register(open_business().ann, "r1").int_at("id")
    expect_invalid(receive(core, "2027-01-10"), "arrived_on")
    expect receive(core, "2027-01-09").status() == 200
  })
}

test "with no TIME_ZONE the day is UTC's, whatever the machine's zone is" {
  with_server_at("2027-01-09T02:00:00Z", ["TZ=PST8"], () => {
    ann = open_business().ann
    expect sell(ann, "a", expires_on: "2027-01-08").text_at("status") == "expired"
    arrived = admin().post("/cores/{register(ann, "r1").int_at("id")}/arrival", "\{}")
    expect arrived.text_at("arrived_on") == "2027-01-09" and deposit_of(arrived) is none
  })
}

// Days at a depot, and the time in UTC when each ends.
table DepotDay   | time_zone: Str        | date: Str    | next_date: Str | ends_at: Str {
  greenwich      | "UTC"                 | "2027-01-08" | "2027-01-09"   | "2027-01-09T00:00:00Z"
  west           | "America/Los_Angeles" | "2027-01-08" | "2027-01-09"   | "2027-01-09T08:00:00Z"
  clocks_go_on   | "America/Los_Angeles" | "2027-03-14" | "2027-03-15"   | "2027-03-15T07:00:00Z"
  clocks_go_back | "America/Los_Angeles" | "2027-11-07" | "2027-11-08"   | "2027-11-08T08:00:00Z"
  east_summer    | "Australia/Sydney"    | "2027-01-08" | "2027-01-09"   | "2027-01-08T13:00:00Z"
  east_winter    | "Australia/Sydney"    | "2027-07-08" | "2027-07-09"   | "2027-07-08T14:00:00Z"
  odd_minutes    | "Asia/Kathmandu"      | "2027-01-08" | "2027-01-09"   | "2027-01-08T18:15:00Z"
  far_east       | "Pacific/Kiritimati"  | "2026-12-31" | "2027-01-01"   | "2026-12-31T10:00:00Z"
  far_west       | "Pacific/Pago_Pago"   | "2026-12-31" | "2027-01-01"   | "2027-01-01T11:00:00Z"
}

// Tries each route that gives or checks today's date, with a motor.
fn expect_today(business: Business, today: Str) {
  sale = sell(business.ann, today, sold_on: none, part_number: "M-7", paid_cents: 700)
  expect sale.text_at("sold_on") == today

  core = send_back(business.ann, today, "2017-01-08", "M-7").int_at("id")
  expect correct(core, today).status() == 200
  expect inspect(core, "good").text_at("settled_on") == today
  _ = rebuild(core, true)
  expect forecast(business.motors, "demand=1&days=0").text_at("through") == today

  bought = core_ids(deliver(order(today, 1, today, "M-7").int_at("id"), 1))[0]
  expect admin().get("/cores/{bought}").text_at("arrived_on") == today
}

test "the day ends at the depot's midnight, for every route" {
  day = each(DepotDay.all)
  with_server_at(day.ends_at, ["TIME_ZONE={day.time_zone}"], () => {
    move_clock(-1m)
    business = open_business()
    ann = business.ann
    ids = ["a", "b"].map(reference => sell(ann, reference, day.date, day.date).int_at("id"))
    (in_time, late) = (register(ann, "r1").int_at("id"), register(ann, "r2").int_at("id"))
    purchase = order("a", 2, day.date, "M-7").int_at("id")

    expect_today(business, day.date)
    expect forecast(business.motors, "demand=1&days=0").int_at("on_order") == 2
    expect_invalid(deliver(purchase, 1, day.next_date), "arrived_on")
    expect deposit_of(admin().post("/cores/{in_time}/arrival", "\{}")) == ids[0]
    expect ann.client.get("/deposits?status=open").int_at("items.0.id") == ids[1]
    expect_invalid(sell(ann, "c", day.next_date), "sold_on")
    expect_invalid(receive(late, day.next_date), "arrived_on")
    mistyped = send_back(ann, "r3", "2017-01-08").int_at("id")
    expect_invalid(correct(mistyped, day.next_date), "arrived_on")

    move_clock(1m)
    expect_today(business, day.next_date)
    expect forecast(business.motors, "demand=1&days=0").int_at("overdue") == 2
    expect deposit_of(admin().post("/cores/{late}/arrival", "\{}")) is none
    expect ann.client.get("/deposits/{ids[1]}").text_at("status") == "expired"
  })
}

test "stored dates stay as they are when TIME_ZONE changes, even if they're now tomorrow's" {
  with_server_at("2027-01-08T21:00:00Z", ["TIME_ZONE=Australia/Sydney"], () => {
    Business { pumps, ann, .. } = open_business()
    for day in ["2027-01-01", "2027-01-09"] { _ = sell(ann, day, day) }
    _ = rebuild(graded_core(ann, "r1", "good", "2027-01-09"), true)
    stored = ["/deposits", "/cores"].map(path => admin().get(path).body)

    start(["TIME_ZONE=America/Los_Angeles"])
    expect ["/deposits", "/cores"].map(path => admin().get(path).body) == stored
    expect forecast(pumps, "demand=1&days=0").text_at("through") == "2027-01-08"
  })
}
