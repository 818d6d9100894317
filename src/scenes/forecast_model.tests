// Compares a forecast with a plain model, which shares no code with the server.
import json
import time { Date }
import ../main { with_server }
import ./support/calls { admin, all_items, forecast, order, set_terms }
import ./support/days { day_at, first_day }
import ./support/draws { Few }
import ./support/past { FewDays, PastPurchase, PastPurchases, PastSales, open_with_past }
import ./support/replies { expect_conflict, number_at }

with main

type Demand = Int where 0 <= it <= 20
type PlannedSales = Int where 0 <= it <= 1_000_000

// The sales that a planner expects, and the terms that they'll be on.
data Plans { sales: PlannedSales, return_days: Few }

// The pumps that are still to be delivered, and are due in one of these numbers of days. A purchase
// that had all come couldn't be closed.
fn model_due(bought: [PastPurchase], first: Int, last: Int) -> Int {
  bought
    .filter(purchase => purchase.sender.family == 0)
    .filter(purchase => not purchase.is_closed or purchase.undelivered() == 0)
    .filter(purchase => first <= purchase.due_in <= last)
    .sum(purchase => purchase.undelivered() + purchase.taken_back())
}

// The model works from the lists that any member of staff could read.
data ListedDeposit is json.Json { id: Int, sold_on: Date, expires_on: Date }

data ListedCore is json.Json {
  dealer_id: Int?,
  status: Text,
  grade: Text?,
  arrived_on: Date?,
  deposit_id: Int?,
}

fn listed<T: json.Json + Owned>(path: Str, family: Int) -> List<T> {
  all_items(admin(), path, "family_id={family}&").map(item => json.decode<T>(item))
}

// A scrap core is as good as one that hasn't come.
fn delay_of(deposit: ListedDeposit, returned: [ListedCore]) -> Int? {
  core = try returned.first_where(core => core.deposit_id == deposit.id)
  if core.status == "scrapped" { return none }
  time.days_between(deposit.sold_on, try core.arrived_on)
}

// Of the cores that could have come back that many days after their sale, the share that did.
fn share_back_on(day: Int, sold: [ListedDeposit], returned: [ListedCore]) -> F64 {
  back = sold.count(deposit => delay_of(deposit, returned) == day)
  if back == 0 { return 0.0 }

  awaited = sold.count(deposit => {
    day <= time.days_between(deposit.sold_on, deposit.expires_on)
      and day <= time.days_between(deposit.sold_on, first_day())
      and day <= (delay_of(deposit, returned) else day)
  })

  F64(back) / F64(awaited)
}

fn model_by_deposits(sold: [ListedDeposit], returned: [ListedCore], days_ahead: Int) -> F64 {
  var total = 0.0
  for deposit in sold.filter(deposit => not returned.any(core => core.deposit_id == deposit.id)) {
    var stays_out = 1.0
    for ahead in 1..=min(days_ahead, time.days_between(first_day(), deposit.expires_on)) {
      day = time.days_between(deposit.sold_on, first_day()) + ahead
      stays_out *= 1.0 - share_back_on(day, sold, returned)
    }

    total += 1.0 - stays_out
  }

  total
}

// Follows every sale from its first day, whether or not it was matched.
fn model_by_sales(sold: [ListedDeposit], returned: [ListedCore], days_ahead: Int) -> F64 {
  var past = 0.0, future = 0.0
  for deposit in sold {
    age = time.days_between(deposit.sold_on, first_day())
    var stays_out = 1.0
    for day in 0..=min(age + days_ahead, time.days_between(deposit.sold_on, deposit.expires_on)) {
      back = stays_out * share_back_on(day, sold, returned)
      if day <= age { past += back } else { future += back }
      stays_out -= back
    }
  }

  matched = returned.count(core => core.deposit_id is not none and core.status != "scrapped")
  if matched == 0 { 0.0 } else { future * F64(matched) / past }
}

// The graded cores that a dealer's ungraded one goes by.
fn model_precedents(all_cores: [ListedCore]) -> List<ListedCore> {
  graded = all_cores.filter(core => core.grade is not none)
  dealers = graded.filter(core => core.dealer_id is not none)
  if dealers.is_empty() { graded } else { dealers }
}

// Averages the cores that count as returns, each by its chance of being usable.
fn model_usable_share(returned: [ListedCore]) -> F64 {
  graded = model_precedents(returned)
  not_scrap = F64(graded.count(core => core.status != "scrapped")) / F64(graded.size)
  counted = returned.filter(core => core.deposit_id is not none and core.status != "scrapped")
  var share = 0.0
  for core in counted {
    share += (if core.grade is none { not_scrap } else { 1.0 }) / F64(counted.size)
  }

  share
}

fn model_returns(sold: [ListedDeposit], returned: [ListedCore], days_ahead: Int) -> F64 {
  min(model_by_deposits(sold, returned, days_ahead), model_by_sales(sold, returned, days_ahead))
    * model_usable_share(returned)
}

// Follows each day's planned sales until the last day, or until their deposits would expire.
fn model_new_returns(
  sold: [ListedDeposit],
  returned: [ListedCore],
  days_ahead: Int,
  plans: Plans,
) -> F64 {
  var total = 0.0
  for sold_on in 1..=days_ahead {
    var out = F64(plans.sales) / F64(days_ahead)
    for day in sold_on..=min(days_ahead, sold_on + plans.return_days) {
      back = out * share_back_on(day - sold_on, sold, returned)
      total += back
      out -= back
    }
  }

  total * model_usable_share(returned)
}

fn model_survival(returned: [ListedCore], grade: Str) -> F64 {
  if grade == "scrap" { return 0.0 }
  tried = returned.filter(core => core.status == "rebuilt" or core.status == "failed")
  same = tried.filter(core => core.grade is some(given) and given == grade)
  known = if same.is_empty() { tried } else { same }
  F64(known.count(core => core.status == "rebuilt")) / F64(known.size)
}

fn model_survivors(some_cores: [ListedCore], all_cores: [ListedCore]) -> F64 {
  var total = 0.0
  for core in some_cores { total += model_survival(all_cores, core.grade else "scrap") }
  total
}

// The most that rounding can move a number of parts, or a rate.
const half_a_hundredth = 0.00502
const half_a_millionth = 0.000000502

test "a forecast agrees with a model of the family's records" (
  sales: PastSales,
  bought: PastPurchases,
  plans: Plans,
  demand: Demand,
  days: FewDays,
) {
  set_time_limit(5m)
  with_server(() => {
    (pumps, _) = open_with_past(sales, bought)
    (sold, returned) =
      (listed<ListedDeposit>("/deposits", pumps), listed<ListedCore>("/cores", pumps))
    set_terms(pumps, plans.return_days, 50, 0)
    query = "demand={demand}&days={days}&sales={plans.sales}"
    planned = forecast(pumps, query)
    if not returned.any(core => core.status == "rebuilt" or core.status == "failed") {
      expect_conflict(planned, "no_history")
      return
    }

    graded = returned.filter(core => core.grade is not none)
    waiting = returned.filter(core => core.status == "awaiting_rebuild")
    rate = model_survivors(graded, returned) / F64(graded.size)
    usable = graded.filter(core => core.status != "scrapped")
    usable_rate = model_survivors(usable, returned) / F64(usable.size)
    precedents = model_precedents(returned)
    returns_rate = model_survivors(precedents, returned) / F64(precedents.size)
    var from_ungraded = 0.0
    for core in returned.filter(core => core.status == "arrived") {
      from_ungraded += if core.dealer_id is none { rate } else { returns_rate }
    }

    returns = number_at(planned, "expected_returns")
    new_returns = number_at(planned, "expected_new_returns")
    on_order = model_due(bought, 0, days)
    expect planned.int_at("on_order") == on_order
    expect planned.int_at("overdue") == model_due(bought, -2, -1)
    for (path, exact, error) in [
      ("expected_returns", model_returns(sold, returned, days), half_a_hundredth),
      ("expected_new_returns", model_new_returns(sold, returned, days, plans), half_a_hundredth),
      ("survival_rates.good", model_survival(returned, "good"), half_a_millionth),
      ("survival_rates.damaged", model_survival(returned, "damaged"), half_a_millionth),
      ("survival_rates.usable", usable_rate, 3.0 * half_a_millionth),  // It's then rounded down.
      ("survival_rates.ungraded", rate, 3.0 * half_a_millionth),       // So are these two.
      ("survival_rates.ungraded_returns", returns_rate, 3.0 * half_a_millionth),
      ("expected_rebuilds.from_graded", model_survivors(waiting, returned), 2.0 * half_a_hundredth),
      ("expected_rebuilds.from_ungraded", from_ungraded, half_a_hundredth),
      ("expected_rebuilds.from_returns", returns * usable_rate, half_a_hundredth),
      ("expected_rebuilds.from_orders", F64(on_order) * rate, half_a_hundredth),
    ] {
      expect (number_at(planned, path) - exact).abs() <= error
    }

    // There may be a million of these, so the rate's rounding shows.
    shown_rate = number_at(planned, "survival_rates.usable")
    from_new_returns = number_at(planned, "expected_rebuilds.from_new_returns")
    expect (from_new_returns - new_returns * shown_rate).abs() <= half_a_hundredth

    // Start with nothing on order, and buy one core at a time until the demand is met.
    var missing = F64(demand) - number_at(planned, "expected_rebuilds.total"), needed = 0
    missing += number_at(planned, "expected_rebuilds.from_orders")
    while missing > 0.0050001 and rate > 0.0 {
      missing -= number_at(planned, "survival_rates.ungraded")
      needed += 1
    }

    to_buy = planned.json_at("cores_to_buy").to_int()
    expect to_buy == if missing > 0.0050001 { none } else { some(max(needed - on_order, 0)) }

    if to_buy is some(quantity) and quantity > 0 {
      expect order("as told", quantity, day_at(days)).status() == 201
      expect forecast(pumps, query).int_at("cores_to_buy") == 0
    }
  })
}
