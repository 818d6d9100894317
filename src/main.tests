// These tests run the real server beside an empty database, on a simulated network and clock, which
// starts on 2027-03-01.
import json
import time { Date }
import server/db { Schema }
import server/scenarios { anonymous, becomes_true, move_clock, run_command, set_peer, start, wait }
import server/test_db
import ./scenes/support/business {
  Business, Fate, buy, graded_core, meet_fate, open_business, sell_many, send_back, send_many,
}
import ./scenes/support/calls {
  Person, add_person, admin, all_items, close, correct, deliver, forecast, inspect, order, rebuild,
  receive, register, sell, set_terms, take_back,
}
import ./scenes/support/days { day_at, first_day }
import ./scenes/support/draws { Few, Sender, Verdict }
import ./scenes/support/replies { core_ids, deposit_of, number_at, taken_ids }

with main

// ## The depot's calendar

// Runs a scene that begins within a few seconds after `utc`.
fn with_server_at(utc: Str, given: [Str], scene: fn()) {
  test_db.run(main, database.Migrations.steps, settings: given, () => {
    move_clock((time.parse(utc) else panic("that's a time")) - Clock.now())
    scene()
  })
}

test "a core that's booked in on the evening of its last day is in time, west of Greenwich" {
  with_server_at("2027-01-09T02:00:00Z", ["TIME_ZONE=America/Los_Angeles"], () => {
    ann = open_business().ann
    deposit = sell(ann, "a", expires_on: "2027-01-08")
    core = register(ann, "r1").int_at("id")
    arrived = admin().post("/cores/{core}/arrival", "\{}")
    expect arrived.text_at("arrived_on") == "2027-01-08"
    expect deposit.text_at("status") == "open" and deposit_of(arrived) == deposit.int_at("id")

    settled = inspect(core, "good")
    expect settled.int_at("refund_cents") == 40_000
    expect settled.text_at("settled_on") == "2027-01-08"
  })
}

test "the morning's date isn't the future, east of Greenwich" {
  with_server_at("2027-01-08T21:00:00Z", ["TIME_ZONE=Australia/Sydney"], () => {
    core = register(open_business().ann, "r1").int_at("id")
    expect receive(core, "2027-01-10").status() == 400
    expect receive(core, "2027-01-09").status() == 200
  })
}

test "with no TIME_ZONE the day is UTC's, whatever the machine's zone is" {
  with_server_at("2027-01-09T02:00:00Z", ["TZ=PST8"], () => {
    ann = open_business().ann
    expect sell(ann, "a", expires_on: "2027-01-08").text_at("status") == "expired"
    arrived = admin().post("/cores/{register(ann, "r1").int_at("id")}/arrival", "\{}")
    expect arrived.text_at("arrived_on") == "2027-01-09" and deposit_of(arrived) is none
  })
}

// Days at a depot, and the time in UTC when each ends.
table DepotDay   | time_zone: Str        | date: Str    | next_date: Str | ends_at: Str {
  greenwich      | "UTC"                 | "2027-01-08" | "2027-01-09"   | "2027-01-09T00:00:00Z"
  west           | "America/Los_Angeles" | "2027-01-08" | "2027-01-09"   | "2027-01-09T08:00:00Z"
  clocks_go_on   | "America/Los_Angeles" | "2027-03-14" | "2027-03-15"   | "2027-03-15T07:00:00Z"
  clocks_go_back | "America/Los_Angeles" | "2027-11-07" | "2027-11-08"   | "2027-11-08T08:00:00Z"
  east_summer    | "Australia/Sydney"    | "2027-01-08" | "2027-01-09"   | "2027-01-08T13:00:00Z"
  east_winter    | "Australia/Sydney"    | "2027-07-08" | "2027-07-09"   | "2027-07-08T14:00:00Z"
  odd_minutes    | "Asia/Kathmandu"      | "2027-01-08" | "2027-01-09"   | "2027-01-08T18:15:00Z"
  far_east       | "Pacific/Kiritimati"  | "2026-12-31" | "2027-01-01"   | "2026-12-31T10:00:00Z"
  far_west       | "Pacific/Pago_Pago"   | "2026-12-31" | "2027-01-01"   | "2027-01-01T11:00:00Z"
}

// Tries each route that gives or checks today's date, with a motor.
fn expect_today(business: Business, today: Str) {
  sale = json.object()
    .put("dealer_id", business.ann.id)
    .put("reference", today)
    .put("part_number", "M-7")
    .put("paid_cents", 700)
  expect admin().post("/deposits", sale.finish()).text_at("sold_on") == today

  core = send_back(business.ann, today, "2017-01-08", "M-7").int_at("id")
  expect correct(core, today).status() == 200
  expect inspect(core, "good").text_at("settled_on") == today
  _ = rebuild(core, true)
  expect forecast(business.motors, "demand=1&days=0").text_at("through") == today

  bought = core_ids(deliver(order(today, 1, today, "M-7").int_at("id"), 1))[0]
  expect admin().get("/cores/{bought}").text_at("arrived_on") == today
}

test "the day ends at the depot's midnight, for every route" {
  day = each(DepotDay.all)
  with_server_at(day.ends_at, ["TIME_ZONE={day.time_zone}"], () => {
    move_clock(-1m)
    business = open_business()
    ann = business.ann
    ids = ["a", "b"].map(reference => sell(ann, reference, day.date, day.date).int_at("id"))
    (in_time, late) = (register(ann, "r1").int_at("id"), register(ann, "r2").int_at("id"))
    purchase = order("a", 2, day.date, "M-7").int_at("id")

    expect_today(business, day.date)
    expect forecast(business.motors, "demand=1&days=0").int_at("on_order") == 2
    expect deliver(purchase, 1, day.next_date).status() == 400
    expect deposit_of(admin().post("/cores/{in_time}/arrival", "\{}")) == ids[0]
    expect ann.client.get("/deposits?status=open").int_at("items.0.id") == ids[1]
    expect sell(ann, "c", day.next_date).status() == 400
    expect receive(late, day.next_date).status() == 400
    expect correct(send_back(ann, "r3", "2017-01-08").int_at("id"), day.next_date).status() == 400

    move_clock(1m)
    expect_today(business, day.next_date)
    expect forecast(business.motors, "demand=1&days=0").int_at("overdue") == 2
    expect deposit_of(admin().post("/cores/{late}/arrival", "\{}")) is none
    expect ann.client.get("/deposits/{ids[1]}").text_at("status") == "expired"
  })
}

test "stored dates stay as they are when TIME_ZONE changes, even if they're now tomorrow's" {
  with_server_at("2027-01-08T21:00:00Z", ["TIME_ZONE=Australia/Sydney"], () => {
    Business { pumps, ann, .. } = open_business()
    for day in ["2027-01-01", "2027-01-09"] { _ = sell(ann, day, day) }
    _ = rebuild(graded_core(ann, "r1", "good", "2027-01-09"), true)
    stored = ["/deposits", "/cores"].map(path => admin().get(path).body)

    start(["TIME_ZONE=America/Los_Angeles"])
    expect ["/deposits", "/cores"].map(path => admin().get(path).body) == stored
    expect forecast(pumps, "demand=1&days=0").text_at("through") == "2027-01-08"
  })
}

fn table_names() -> List<List<Text?>> {
  test_db.rows("select tablename from pg_tables where schemaname = current_schema()")
}

test "an unknown TIME_ZONE stops the start, before the database is changed" {
  test_db.run(main, [], autostart: false, () => {
    for name in ["Mars/Olympus", "PST8", "+02:00", "../UTC"] {
      stopped = run_command("TIME_ZONE={name}")
      expect stopped.exit_code == 2 and stopped.stderr.contains("TIME_ZONE")
    }

    expect table_names().is_empty()
    start(["TIME_ZONE=Europe/Berlin"])
    expect becomes_true(1m, () => anonymous().get("/healthz").end is :status(200))
    expect not table_names().is_empty()
  })
}

// ## Health

test "/healthz gets 503 while Postgres can't be reached, and 200 once it's back" {
  with_server(() => {
    expect anonymous().get("/healthz").status() == 200

    set_peer("sql", :down)
    wait(10s)
    expect admin().get("/families").status() == 503
    health = anonymous().get("/healthz")
    expect health.status() == 503
    for secret in ["127.0.0.1", "5432", "app", "postgres"] {
      expect not health.body.lower_ascii().contains(secret)
    }

    set_peer("sql", :ok)
    wait(10s)
    expect anonymous().get("/healthz").status() == 200
  })
}

test "however Postgres goes away, /healthz soon says just what other calls find" {
  outage: scenarios.PeerResponse = each(:down, :drop, :stall)
  with_server(() => {
    for (state, status) in [(outage, 503), (:ok, 200), (outage, 503), (:ok, 200)] {
      set_peer("sql", state)
      wait(10s)
      asked_at = Clock.now()
      expect anonymous().get("/healthz").status() == status
      expect Clock.now() - asked_at < 5s
      expect (admin().get("/families").end is :status(200)) == (status == 200)
    }
  })
}

// ## Forecasts against a model

type FewDays = Int where 0 <= it <= 6
type Demand = Int where 0 <= it <= 20

// A sale, and its core. One whose delay would end after today is still out.
data PastSale { sender: Sender, days_ago: FewDays, lasts: FewDays, delay: FewDays, fate: Fate }
type PastSales = List<PastSale> where it.size <= 12

fn record_sale(dealer: Person, reference: Str, sale: PastSale) {
  (sold, part_number) = (-sale.days_ago, sale.sender.part_number)
  _ = sell(dealer, reference, day_at(sold), day_at(sold + sale.lasts), part_number)
  core = register(dealer, reference, part_number).int_at("id")
  if sale.fate == :still_out or sold + sale.delay > 0 { return }

  _ = receive(core, day_at(sold + sale.delay))
  meet_fate(core, sale.fate)
}

type Later = Int where 0 <= it <= 3
type PlannedSales = Int where 0 <= it <= 1_000_000

// The sales that a planner expects, and the terms that they'll be on.
data Plans { sales: PlannedSales, return_days: Few }

type DueIn = Int where -2 <= it <= 7

// A purchase of three cores that each have a fate, and of `later` more that haven't been delivered.
// At the end, a clerk asks to take back `mistyped` of its cores.
data PastPurchase {
  sender: Sender,
  due_in: DueIn,
  fates: [Fate; 3],
  later: Later,
  is_closed: Bool,
  mistyped: Later,
}

type PastPurchases = List<PastPurchase> where it.size <= 3

fn PastPurchase.undelivered(self) -> Int { @fates.count(fate => fate == :still_out) + @later }

fn PastPurchase.taken_back(self) -> Int {
  if @mistyped <= @fates.count(fate => fate == :ungraded) { @mistyped } else { 0 }
}

fn deliver_one(purchase: Int, fate: Fate) { meet_fate(core_ids(deliver(purchase, 1))[0], fate) }

fn record_purchase(reference: Str, purchase: PastPurchase) {
  PastPurchase { sender, due_in, fates, later, is_closed, mistyped } = purchase
  id = order(reference, fates.size + later, day_at(due_in), sender.part_number).int_at("id")
  for fate in fates.filter(fate => fate != :still_out) { deliver_one(id, fate) }

  if is_closed {
    expect close(id).status() == if purchase.undelivered() > 0 { 200 } else { 409 }
  }

  if mistyped > 0 {
    expect take_back(id, mistyped).status() == if purchase.taken_back() > 0 { 200 } else { 409 }
  }
}

// The pumps that are still to be delivered, and are due in one of these numbers of days. A purchase
// that had all come couldn't be closed.
fn model_due(bought: [PastPurchase], first: Int, last: Int) -> Int {
  bought
    .filter(purchase => purchase.sender.family == 0)
    .filter(purchase => not purchase.is_closed or purchase.undelivered() == 0)
    .filter(purchase => first <= purchase.due_in <= last)
    .sum(purchase => purchase.undelivered() + purchase.taken_back())
}

// The model works from the lists that anyone could read, and shares no code with the forecast.
data ListedDeposit is json.Json { id: Int, sold_on: Date, expires_on: Date }

data ListedCore is json.Json {
  dealer_id: Int?,
  status: Text,
  grade: Text?,
  arrived_on: Date?,
  deposit_id: Int?,
}

fn listed<T: json.Json + Owned>(path: Str, family: Int) -> List<T> {
  all_items(admin(), path, "family_id={family}&").map(item => json.decode<T>(item))
}

// A scrap core is as good as one that hasn't come.
fn delay_of(deposit: ListedDeposit, returned: [ListedCore]) -> Int? {
  core = try returned.first_where(core => core.deposit_id == deposit.id)
  if core.status == "scrapped" { return none }
  time.days_between(deposit.sold_on, try core.arrived_on)
}

// Of the cores that could have come back that many days after their sale, the share that did.
fn share_back_on(day: Int, sold: [ListedDeposit], returned: [ListedCore]) -> F64 {
  back = sold.count(deposit => delay_of(deposit, returned) == day)
  if back == 0 { return 0.0 }

  awaited = sold.count(deposit => {
    day <= time.days_between(deposit.sold_on, deposit.expires_on)
      and day <= time.days_between(deposit.sold_on, first_day())
      and day <= (delay_of(deposit, returned) else day)
  })

  F64(back) / F64(awaited)
}

fn model_by_deposits(sold: [ListedDeposit], returned: [ListedCore], days_ahead: Int) -> F64 {
  var total = 0.0
  for deposit in sold.filter(deposit => not returned.any(core => core.deposit_id == deposit.id)) {
    var stays_out = 1.0
    for ahead in 1..=min(days_ahead, time.days_between(first_day(), deposit.expires_on)) {
      day = time.days_between(deposit.sold_on, first_day()) + ahead
      stays_out *= 1.0 - share_back_on(day, sold, returned)
    }

    total += 1.0 - stays_out
  }

  total
}

// Follows every sale from its first day, whether or not it was matched.
fn model_by_sales(sold: [ListedDeposit], returned: [ListedCore], days_ahead: Int) -> F64 {
  var past = 0.0, future = 0.0
  for deposit in sold {
    age = time.days_between(deposit.sold_on, first_day())
    var stays_out = 1.0
    for day in 0..=min(age + days_ahead, time.days_between(deposit.sold_on, deposit.expires_on)) {
      back = stays_out * share_back_on(day, sold, returned)
      if day <= age { past += back } else { future += back }
      stays_out -= back
    }
  }

  matched = returned.count(core => core.deposit_id is not none and core.status != "scrapped")
  if matched == 0 { 0.0 } else { future * F64(matched) / past }
}

// The graded cores that a dealer's ungraded one goes by.
fn model_precedents(all_cores: [ListedCore]) -> List<ListedCore> {
  graded = all_cores.filter(core => core.grade is not none)
  dealers = graded.filter(core => core.dealer_id is not none)
  if dealers.is_empty() { graded } else { dealers }
}

// Averages the cores that count as returns, each by its chance of being usable.
fn model_usable_share(returned: [ListedCore]) -> F64 {
  graded = model_precedents(returned)
  not_scrap = F64(graded.count(core => core.status != "scrapped")) / F64(graded.size)
  counted = returned.filter(core => core.deposit_id is not none and core.status != "scrapped")
  var share = 0.0
  for core in counted {
    share += (if core.grade is none { not_scrap } else { 1.0 }) / F64(counted.size)
  }

  share
}

fn model_returns(sold: [ListedDeposit], returned: [ListedCore], days_ahead: Int) -> F64 {
  min(model_by_deposits(sold, returned, days_ahead), model_by_sales(sold, returned, days_ahead))
    * model_usable_share(returned)
}

// Follows each day's planned sales until the last day, or until their deposits would expire.
fn model_new_returns(
  sold: [ListedDeposit],
  returned: [ListedCore],
  days_ahead: Int,
  plans: Plans,
) -> F64 {
  var total = 0.0
  for sold_on in 1..=days_ahead {
    var out = F64(plans.sales) / F64(days_ahead)
    for day in sold_on..=min(days_ahead, sold_on + plans.return_days) {
      back = out * share_back_on(day - sold_on, sold, returned)
      total += back
      out -= back
    }
  }

  total * model_usable_share(returned)
}

fn model_survival(returned: [ListedCore], grade: Str) -> F64 {
  if grade == "scrap" { return 0.0 }
  tried = returned.filter(core => core.status == "rebuilt" or core.status == "failed")
  same = tried.filter(core => core.grade is some(given) and given == grade)
  known = if same.is_empty() { tried } else { same }
  F64(known.count(core => core.status == "rebuilt")) / F64(known.size)
}

fn model_survivors(some_cores: [ListedCore], all_cores: [ListedCore]) -> F64 {
  var total = 0.0
  for core in some_cores { total += model_survival(all_cores, core.grade else "scrap") }
  total
}

// The most that rounding can move a number of parts, or a rate.
const half_a_hundredth = 0.00502
const half_a_millionth = 0.000000502

test "a forecast agrees with a model of the family's records" (
  sales: PastSales,
  bought: PastPurchases,
  plans: Plans,
  demand: Demand,
  days: FewDays,
) {
  set_time_limit(5m)
  with_server(() => {
    Business { pumps, ann, .. } = open_business()
    dealers = [ann, add_person("bo", "dealer")]
    for at, sale in sales { record_sale(dealers[sale.sender.dealer], "{at}", sale) }
    for at, purchase in bought { record_purchase("{at}", purchase) }

    (sold, returned) =
      (listed<ListedDeposit>("/deposits", pumps), listed<ListedCore>("/cores", pumps))
    set_terms(pumps, plans.return_days, 50, 0)
    query = "demand={demand}&days={days}&sales={plans.sales}"
    planned = forecast(pumps, query)
    if not returned.any(core => core.status == "rebuilt" or core.status == "failed") {
      expect planned.text_at("code") == "no_history"
      return
    }

    graded = returned.filter(core => core.grade is not none)
    waiting = returned.filter(core => core.status == "awaiting_rebuild")
    rate = model_survivors(graded, returned) / F64(graded.size)
    usable = graded.filter(core => core.status != "scrapped")
    usable_rate = model_survivors(usable, returned) / F64(usable.size)
    precedents = model_precedents(returned)
    returns_rate = model_survivors(precedents, returned) / F64(precedents.size)
    var from_ungraded = 0.0
    for core in returned.filter(core => core.status == "arrived") {
      from_ungraded += if core.dealer_id is none { rate } else { returns_rate }
    }

    returns = number_at(planned, "expected_returns")
    new_returns = number_at(planned, "expected_new_returns")
    on_order = model_due(bought, 0, days)
    expect planned.int_at("on_order") == on_order
    expect planned.int_at("overdue") == model_due(bought, -2, -1)
    for (path, exact, error) in [
      ("expected_returns", model_returns(sold, returned, days), half_a_hundredth),
      ("expected_new_returns", model_new_returns(sold, returned, days, plans), half_a_hundredth),
      ("survival_rates.good", model_survival(returned, "good"), half_a_millionth),
      ("survival_rates.damaged", model_survival(returned, "damaged"), half_a_millionth),
      ("survival_rates.usable", usable_rate, 3.0 * half_a_millionth),  // It's then rounded down.
      ("survival_rates.ungraded", rate, 3.0 * half_a_millionth),       // So are these two.
      ("survival_rates.ungraded_returns", returns_rate, 3.0 * half_a_millionth),
      ("expected_rebuilds.from_graded", model_survivors(waiting, returned), 2.0 * half_a_hundredth),
      ("expected_rebuilds.from_ungraded", from_ungraded, half_a_hundredth),
      ("expected_rebuilds.from_returns", returns * usable_rate, half_a_hundredth),
      ("expected_rebuilds.from_orders", F64(on_order) * rate, half_a_hundredth),
    ] {
      expect (number_at(planned, path) - exact).abs() <= error
    }

    // There may be a million of these, so the rate's rounding shows.
    shown_rate = number_at(planned, "survival_rates.usable")
    from_new_returns = number_at(planned, "expected_rebuilds.from_new_returns")
    expect (from_new_returns - new_returns * shown_rate).abs() <= half_a_hundredth

    // Start with nothing on order, and buy one core at a time until the demand is met.
    var missing = F64(demand) - number_at(planned, "expected_rebuilds.total"), needed = 0
    missing += number_at(planned, "expected_rebuilds.from_orders")
    while missing > 0.0050001 and rate > 0.0 {
      missing -= number_at(planned, "survival_rates.ungraded")
      needed += 1
    }

    to_buy = planned.json_at("cores_to_buy").to_int()
    expect to_buy == if missing > 0.0050001 { none } else { some(max(needed - on_order, 0)) }

    if to_buy is some(quantity) and quantity > 0 {
      expect order("as told", quantity, day_at(days)).status() == 201
      expect forecast(pumps, query).int_at("cores_to_buy") == 0
    }
  })
}

// A core that comes with a purchase's due date is bought.
type ScrapArrivals = List<(Sender, FewDays, DueIn?)> where 1 <= it.size <= 6

test "a core that arrives and is graded scrap never raises a forecast" (
  sales: PastSales,
  bought: PastPurchases,
  scrap: ScrapArrivals,
) {
  set_time_limit(5m)
  with_server(() => {
    Business { pumps, ann, .. } = open_business()
    dealers = [ann, add_person("bo", "dealer")]
    for at, sale in sales { record_sale(dealers[sale.sender.dealer], "{at}", sale) }
    for at, purchase in bought { record_purchase("{at}", purchase) }

    // Whatever was drawn, there's a forecast, a deposit to take, and others to expect cores for.
    _ = rebuild(graded_core(ann, "with no deposit", "good", "2026-01-01"), true)
    for days_ago in [6, 0] { sell_many(ann, 2, days_ago) }

    for at, (sender, days_ago, due_in) in scrap {
      purchase = due_in.map(days => order("scrap {at}", 1, day_at(days), sender.part_number))
      earlier = [1, 3, 90].map(days => (days, forecast(pumps, "demand=9&days={days}&sales=50")))
      core = if purchase is some(ordered) {
        core_ids(deliver(ordered.int_at("id"), 1, day_at(-days_ago)))[0]
      } else {
        send_back(dealers[sender.dealer], "scrap {at}", day_at(-days_ago), sender.part_number)
          .int_at("id")
      }

      expect inspect(core, "scrap").status() == 200

      for (days, before) in earlier {
        after = forecast(pumps, "demand=9&days={days}&sales=50")
        for path in ["expected_rebuilds.total", "expected_returns", "expected_new_returns"] {
          expect number_at(after, path) <= number_at(before, path)
        }
      }
    }
  })
}

test "once a dealer's core is graded, bought scrap changes nothing that's expected from dealers" (
  sales: PastSales,
  bought: [Fate; 3],
  verdict: Verdict,
  scrap: Few,
) {
  set_time_limit(5m)
  with_server(() => {
    Business { pumps, ann, .. } = open_business()
    dealers = [ann, add_person("bo", "dealer")]
    for at, sale in sales { record_sale(dealers[sale.sender.dealer], "{at}", sale) }

    // No bought core is left ungraded, so `from_ungraded` is all from dealers.
    for at, fate in bought {
      if fate.grade is not none { buy("{at}", 1, fate) }
    }

    // Whatever was drawn, there's a forecast, an ungraded return, and deposits to expect cores for.
    buy("tried", 1, :good_rebuilt)
    _ = graded_core(ann, "with no deposit", verdict.name, "2026-01-01")
    for days_ago in [6, 0] { sell_many(ann, 2, days_ago) }
    _ = send_many(ann, 1, days_ago: 3)

    before = forecast(pumps, "demand=9&sales=50")
    buy("bad", scrap, :scrap)
    after = forecast(pumps, "demand=9&sales=50")
    for path in ["expected_returns", "expected_new_returns", "expected_rebuilds"] {
      expect after.json_at(path) == before.json_at(path)
    }
  })
}

test "taking back a whole delivery leaves the purchase, the cores and the forecast as they were" (
  sales: PastSales,
  bought: PastPurchases,
  earlier: [Fate; 3],
  due_in: DueIn,
  quantity: Few,
  later: Later,
  days_ago: FewDays,
) {
  set_time_limit(5m)
  with_server(() => {
    Business { pumps, ann, .. } = open_business()
    dealers = [ann, add_person("bo", "dealer")]
    for at, sale in sales { record_sale(dealers[sale.sender.dealer], "{at}", sale) }
    for at, purchase in bought { record_purchase("{at}", purchase) }
    _ = rebuild(graded_core(ann, "so that there's a forecast", "good", "2026-01-01"), true)

    arrived = earlier.filter(fate => fate != :still_out)
    id = order("mistyped", arrived.size + quantity + later, day_at(due_in)).int_at("id")
    for fate in arrived { deliver_one(id, fate) }

    paths = [
      "/purchases",
      "/cores?limit=100",
      "/families/{pumps}/forecast?demand=30&days=3&sales=9",
    ]
    before = paths.map(path => admin().get(path).body)
    delivered = core_ids(deliver(id, quantity, day_at(-days_ago)))
    expect taken_ids(take_back(id, quantity)) == delivered
    expect paths.map(path => admin().get(path).body) == before
  })
}
