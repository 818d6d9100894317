// A forecast as the planner gets it, and what's proved about its numbers.
import json { Json }
import time { Date }
import ./amounts { Count, OnOrder }
import ./supply { Coming, Rates, Stock, are_rates_of, is_covered, is_rounded }

type Parts = Decimal(2)
type Rate = Decimal(6)

data SurvivalRates {
  good: Rate,
  damaged: Rate,
  usable: Rate,
  ungraded: Rate,
  ungraded_returns: Rate,
}

// How many tried cores the survival rates rest on.
data WorkshopResults { good: Int, damaged: Int }

data ExpectedRebuilds {
  from_graded: Parts,
  from_ungraded: Parts,
  from_returns: Parts,
  from_orders: Parts,
  from_new_returns: Parts,
  total: Parts,
}

pub data Forecast {
  through: Date,
  demand: Int,
  expected_returns: Parts,
  expected_new_returns: Parts,
  on_order: Int,
  overdue: Int,
  survival_rates: SurvivalRates,
  workshop_results: WorkshopResults,
  expected_rebuilds: ExpectedRebuilds,
  cores_to_buy: Int?,
}

pub Forecast is Json { writes_null = true }

// The claims are about the reply's own fields, so a number can't end up under another's name.
pub fn plan(
  demand: Count,
  through: Date,
  stock: Stock,
  rates: Rates,
  coming: Coming,
  overdue: Int,
) -> Forecast {
  proved require are_rates_of(stock, rates)

  claim result.through == through and result.demand == demand
  claim result.expected_returns.units == coming.returns
  claim result.expected_new_returns.units == coming.new_returns
  claim result.on_order == coming.on_order and result.overdue == overdue
  claim are_rates_of(stock, rates_in(result.survival_rates))
  claim result.workshop_results.good == stock.all.good.rebuilt + stock.all.good.failed
  claim result.workshop_results.damaged == stock.all.damaged.rebuilt + stock.all.damaged.failed
  claim shows_rebuilds_of(stock, result)
  claim buys_just_enough(result)
  claim (result.cores_to_buy == 0) == (result.expected_rebuilds.total.units >= 100 * demand)

  rebuilds = supply.expected_rebuilds(stock, rates, coming)

  Forecast {
    through,
    demand,
    expected_returns: Parts.units(coming.returns),
    expected_new_returns: Parts.units(coming.new_returns),
    on_order: coming.on_order,
    overdue,
    survival_rates: SurvivalRates {
      good: Rate.units(rates.good),
      damaged: Rate.units(rates.damaged),
      usable: Rate.units(rates.usable),
      ungraded: Rate.units(rates.ungraded),
      ungraded_returns: Rate.units(rates.ungraded_returns),
    },
    workshop_results: WorkshopResults {
      good: stock.all.good.tried(),
      damaged: stock.all.damaged.tried(),
    },
    expected_rebuilds: ExpectedRebuilds {
      from_graded: Parts.units(rebuilds.from_graded),
      from_ungraded: Parts.units(rebuilds.from_ungraded),
      from_returns: Parts.units(rebuilds.from_returns),
      from_orders: Parts.units(rebuilds.from_orders),
      from_new_returns: Parts.units(rebuilds.from_new_returns),
      total: Parts.units(rebuilds.total()),
    },
    cores_to_buy: supply.cores_to_buy(demand, rebuilds, coming.on_order, rates.ungraded),
  }
}

// A planner who orders what they're told to is never asked for those cores again.
pub proof fn ordering_leaves_none_to_buy(
  demand: Count,
  through: Date,
  stock: Stock,
  rates: Rates,
  coming: Coming,
  on_order: OnOrder,
  overdue: Int,
) {
  require are_rates_of(stock, rates)

  claim if plan(demand, through, stock, rates, coming, overdue).cores_to_buy is some(bought)
      and on_order == coming.on_order + bought {
    plan(demand, through, stock, rates, Coming { ..coming, on_order }, overdue).cores_to_buy == 0
  }
}

spec fn rates_in(shown: SurvivalRates) -> Rates {
  Rates {
    good: shown.good.units,
    damaged: shown.damaged.units,
    usable: shown.usable.units,
    ungraded: shown.ungraded.units,
    ungraded_returns: shown.ungraded_returns.units,
  }
}

// Scrap, overdue orders and the cores that the workshop has used are in none of these amounts.
spec fn shows_rebuilds_of(stock: Stock, shown: Forecast) -> Bool {
  SurvivalRates { good, damaged, usable, ungraded, ungraded_returns } = shown.survival_rates
  ExpectedRebuilds {
    from_graded,
    from_ungraded,
    from_returns,
    from_orders,
    from_new_returns,
    total,
  } = shown.expected_rebuilds

  waiting =
    100 * stock.all.good.waiting * good.units + 100 * stock.all.damaged.waiting * damaged.units
  not_graded = 100 * stock.from_dealers.ungraded * ungraded_returns.units
    + 100 * (stock.all.ungraded - stock.from_dealers.ungraded) * ungraded.units

  is_rounded(from_graded.units, waiting, 2)
    and is_rounded(from_ungraded.units, not_graded, 1)
    and is_rounded(from_returns.units, shown.expected_returns.units * usable.units, 1)
    and is_rounded(from_orders.units, 100 * shown.on_order * ungraded.units, 1)
    and is_rounded(from_new_returns.units, shown.expected_new_returns.units * usable.units, 1)
    and total.units
      == from_graded.units
        + from_ungraded.units
        + from_returns.units
        + from_orders.units
        + from_new_returns.units
}

// A planner who checks the reply's sums finds the demand covered, and no core bought for nothing.
// The cores on order count just as those to buy do.
spec fn buys_just_enough(shown: Forecast) -> Bool {
  expected = shown.expected_rebuilds.total.units - shown.expected_rebuilds.from_orders.units
  rate = shown.survival_rates.ungraded.units
  bought = shown.cores_to_buy else return rate == 0 and expected < 100 * shown.demand

  bought >= 0
    and is_covered(shown.demand, expected, shown.on_order + bought, rate)
    and (bought == 0 or not is_covered(shown.demand, expected, shown.on_order + bought - 1, rate))
}
