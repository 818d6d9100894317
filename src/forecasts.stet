// A planner asks how many rebuilt parts a family's cores will support, and how many more to buy.
import error
import json { Json }
import sql { Row }
import time { Date }
import server/db { Tx }
import server/http
import server/row
import server/verbs { Verbs }
import ./access { Planner }
import ./amounts { Count, OnOrder }
import ./catalog { Family }
import ./delays { Cohort, Sales }
import ./inputs { StrictQuery }
import ./inventory { Status }
import ./refunds { Grade }
import ./supply { Coming, Graded, Rates, Stock, Tally, are_rates_of, is_covered, is_rounded }

pub fn add_routes(edit router: http.Router<Text>) {
  router.query("GET /families/:id/forecast", forecast)
}

type DaysAhead = Int where 0 <= it <= 36_500
type PlannedSales = Int where 0 <= it <= 1_000_000
data Question is http.Query { demand: Count, days: DaysAhead = 90, sales: PlannedSales = 0 }

type Parts = Decimal(2)
type Rate = Decimal(6)

data SurvivalRates {
  good: Rate,
  damaged: Rate,
  usable: Rate,
  ungraded: Rate,
  ungraded_returns: Rate,
}

// How many tried cores the survival rates rest on.
data WorkshopResults { good: Int, damaged: Int }

data ExpectedRebuilds {
  from_graded: Parts,
  from_ungraded: Parts,
  from_returns: Parts,
  from_orders: Parts,
  from_new_returns: Parts,
  total: Parts,
}

data Forecast {
  through: Date,
  demand: Int,
  expected_returns: Parts,
  expected_new_returns: Parts,
  on_order: Int,
  overdue: Int,
  survival_rates: SurvivalRates,
  workshop_results: WorkshopResults,
  expected_rebuilds: ExpectedRebuilds,
  cores_to_buy: Int?,
}

Forecast is Json { writes_null = true }

fn forecast(
  planner: Planner,
  edit tx: Tx,
  id: Int,
  _: StrictQuery<Question>,
  question: Question,
) -> Forecast {
  Question { demand, days, sales } = question
  terms = error.found(tx.find<Family>(access.families(), id)).terms
  stock = read_stock(edit tx, planner, id)
  rates = supply.rates(stock)
    else fail error.conflict("The workshop has no results for this family yet.", code: "no_history")

  today = inputs.today()
  through = today.plus_days(days) else panic("days is at most a century")
  history = read_history(edit tx, planner, id, today)
  usable = delays.usable_share(history, stock.returns_scrap_share())
  Orders { on_order, overdue } = read_orders(edit tx, planner, id, today, through)
  coming = Coming {
    returns: delays.expected_returns(
      history,
      read_sales(edit tx, planner, id, today),
      days,
      usable,
    ),
    new_returns: delays.expected_new_returns(history, sales, terms.return_days, days, usable),
    on_order,
  }

  plan(demand, through, stock, rates, coming, overdue)
}

// The claims are about the reply's own fields, so a number can't end up under another's name.
fn plan(
  demand: Count,
  through: Date,
  stock: Stock,
  rates: Rates,
  coming: Coming,
  overdue: Int,
) -> Forecast {
  proved require are_rates_of(
    stock, rates.good, rates.damaged, rates.usable, rates.ungraded, rates.ungraded_returns,
  )

  claim result.through == through and result.demand == demand
  claim result.expected_returns.units == coming.returns
  claim result.expected_new_returns.units == coming.new_returns
  claim result.on_order == coming.on_order and result.overdue == overdue
  claim shows_rates_of(stock, result.survival_rates)
  claim result.workshop_results.good == stock.all.good.rebuilt + stock.all.good.failed
  claim result.workshop_results.damaged == stock.all.damaged.rebuilt + stock.all.damaged.failed
  claim shows_rebuilds_of(stock, result)
  claim buys_just_enough(result)
  claim (result.cores_to_buy == 0) == (result.expected_rebuilds.total.units >= 100 * demand)

  rebuilds = supply.rebuilds(stock, rates, coming)

  Forecast {
    through,
    demand,
    expected_returns: Parts.units(coming.returns),
    expected_new_returns: Parts.units(coming.new_returns),
    on_order: coming.on_order,
    overdue,
    survival_rates: SurvivalRates {
      good: Rate.units(rates.good),
      damaged: Rate.units(rates.damaged),
      usable: Rate.units(rates.usable),
      ungraded: Rate.units(rates.ungraded),
      ungraded_returns: Rate.units(rates.ungraded_returns),
    },
    workshop_results: WorkshopResults {
      good: stock.all.good.tried(),
      damaged: stock.all.damaged.tried(),
    },
    expected_rebuilds: ExpectedRebuilds {
      from_graded: Parts.units(rebuilds.from_graded),
      from_ungraded: Parts.units(rebuilds.from_ungraded),
      from_returns: Parts.units(rebuilds.from_returns),
      from_orders: Parts.units(rebuilds.from_orders),
      from_new_returns: Parts.units(rebuilds.from_new_returns),
      total: Parts.units(rebuilds.total()),
    },
    cores_to_buy: supply.more_to_buy(demand, rebuilds, coming.on_order, rates.ungraded),
  }
}

// A planner who orders what they're told to is never asked for those cores again.
pub proof fn ordering_leaves_none_to_buy(
  demand: Count,
  through: Date,
  stock: Stock,
  rates: Rates,
  coming: Coming,
  on_order: OnOrder,
  overdue: Int,
) {
  require are_rates_of(
    stock, rates.good, rates.damaged, rates.usable, rates.ungraded, rates.ungraded_returns,
  )

  claim if plan(demand, through, stock, rates, coming, overdue).cores_to_buy is some(bought)
      and on_order == coming.on_order + bought {
    plan(demand, through, stock, rates, Coming { ..coming, on_order }, overdue).cores_to_buy == 0
  }
}

spec fn shows_rates_of(stock: Stock, shown: SurvivalRates) -> Bool {
  SurvivalRates { good, damaged, usable, ungraded, ungraded_returns } = shown
  are_rates_of(
    stock, good.units, damaged.units, usable.units, ungraded.units, ungraded_returns.units,
  )
}

// Scrap, overdue orders and the cores that the workshop has used are in none of these amounts.
spec fn shows_rebuilds_of(stock: Stock, shown: Forecast) -> Bool {
  SurvivalRates { good, damaged, usable, ungraded, ungraded_returns } = shown.survival_rates
  ExpectedRebuilds {
    from_graded,
    from_ungraded,
    from_returns,
    from_orders,
    from_new_returns,
    total,
  } = shown.expected_rebuilds

  waiting =
    100 * stock.all.good.waiting * good.units + 100 * stock.all.damaged.waiting * damaged.units
  not_graded = 100 * stock.returned.ungraded * ungraded_returns.units
    + 100 * (stock.all.ungraded - stock.returned.ungraded) * ungraded.units

  is_rounded(from_graded.units, waiting, 2)
    and is_rounded(from_ungraded.units, not_graded, 1)
    and is_rounded(from_returns.units, shown.expected_returns.units * usable.units, 1)
    and is_rounded(from_orders.units, 100 * shown.on_order * ungraded.units, 1)
    and is_rounded(from_new_returns.units, shown.expected_new_returns.units * usable.units, 1)
    and total.units
      == from_graded.units
        + from_ungraded.units
        + from_returns.units
        + from_orders.units
        + from_new_returns.units
}

// A planner who checks the reply's sums finds the demand covered, and no core bought for nothing.
// The cores on order count just as those to buy do.
spec fn buys_just_enough(shown: Forecast) -> Bool {
  expected = shown.expected_rebuilds.total.units - shown.expected_rebuilds.from_orders.units
  rate = shown.survival_rates.ungraded.units
  bought = shown.cores_to_buy else return rate == 0 and expected < 100 * shown.demand

  bought >= 0
    and is_covered(shown.demand, expected, shown.on_order + bought, rate)
    and (bought == 0 or not is_covered(shown.demand, expected, shown.on_order + bought - 1, rate))
}

data Pile is Row { status: Status, grade: Grade?, is_returned: Bool, count: Count }

fn read_stock(edit tx: Tx, planner: Planner, family_id: Int) -> Stock {
  piles = tx.all<Pile>("""
    select status, grade, dealer_id is not null as is_returned, count(*) as count
    from {access.all_cores(planner.staff)}
    where family_id = {family_id} group by status, grade, is_returned
    """)

  Stock { all: tally_of(piles), returned: tally_of(piles.filter(pile => pile.is_returned)) }
}

fn tally_of(piles: [Pile]) -> Tally {
  Tally {
    ungraded: count_of(piles, :arrived, none),
    good: graded_as(piles, :good),
    damaged: graded_as(piles, :damaged),
    scrap: count_of(piles, :scrapped, :scrap),
  }
}

fn count_of(piles: [Pile], status: Status, grade: Grade?) -> Count {
  piles.filter(pile => pile.status == status and pile.grade == grade).sum(pile => pile.count)
}

fn graded_as(piles: [Pile], grade: Grade) -> Graded {
  Graded {
    waiting: count_of(piles, :awaiting_rebuild, grade),
    rebuilt: count_of(piles, :rebuilt, grade),
    failed: count_of(piles, :failed, grade),
  }
}

// A deposit whose core is scrap stays in the history just as it was before that core came, so scrap
// can't move the delays. It only loses its days left, since it can't get another core.
//
// A sale is only after `today` if another copy of the server has already seen midnight, or
// TIME_ZONE has just been moved west.
fn read_history(edit tx: Tx, planner: Planner, family_id: Int, today: Date) -> List<Cohort> {
  tx.all<Cohort>("""
    select count(*) as count,
      coalesce(returned_on, least(expires_on, {today})) - sold_on as days_out,
      returned_on is not null as is_returned,
      core_id is not null and grade is null as is_ungraded,
      case when core_id is null and expires_on > {today}
        then expires_on - {today}::date else 0 end as days_left
    from (
      select *, case when grade is distinct from 'scrap' then arrived_on end as returned_on
      from {access.with_cores(access.all_deposits(planner.staff))}) sale
    where family_id = {family_id} and sold_on <= {today}
    group by days_out, is_returned, is_ungraded, days_left
    """)
}

fn read_sales(edit tx: Tx, planner: Planner, family_id: Int, today: Date) -> List<Sales> {
  tx.all<Sales>("""
    select count(*) as count, least(expires_on, {today}) - sold_on as days_open,
      greatest(expires_on - {today}::date, 0) as days_left
    from {access.all_deposits(planner.staff)}
    where family_id = {family_id} and sold_on <= {today}
    group by days_open, days_left
    """)
}

data Orders is Row { on_order: OnOrder, overdue: Int }

// This sees the same moment as `read_stock`, so no delivery's cores are in both.
fn read_orders(
  edit tx: Tx,
  planner: Planner,
  family_id: Int,
  today: Date,
  through: Date,
) -> Orders {
  row.required(tx.one<Orders>("""
    select coalesce(sum(outstanding) filter (where due_on >= {today}), 0) as on_order,
      coalesce(sum(outstanding) filter (where due_on < {today}), 0) as overdue
    from {access.all_purchases(planner.staff)}
    where family_id = {family_id} and due_on <= {through}
    """))
}
