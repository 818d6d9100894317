// How many rebuilt parts a family's cores should give, and how many more cores a demand needs.
import ./amounts { Chance, Count, Hundredths, OnOrder, Share, certain }

part supply_spec, supply_proofs

// ## The cores that are here

// What has become of the cores that were given one grade.
pub data Graded { waiting: Count, rebuilt: Count, failed: Count }

pub fn Graded.tried(self) -> Int { @rebuilt + @failed }
fn Graded.total(self) -> Int { @waiting + @tried() }

// Some cores that have arrived, by their grades.
pub data Tally { ungraded: Count, good: Graded, damaged: Graded, scrap: Count }

fn Tally.graded(self) -> Int { @good.total() + @damaged.total() + @scrap }

// Every core of one family that has arrived, and those among them that dealers returned.
pub data Stock { all: Tally, from_dealers: Tally } where @from_dealers.ungraded <= @all.ungraded

fn Stock.ungraded_bought(self) -> Count { @all.ungraded - @from_dealers.ungraded }

// Returns the dealers' tally, since a supplier's grades say little about dealers' cores. Until one
// of those is graded, it returns the whole family's.
fn Stock.tally_to_judge_returns_by(self) -> Tally {
  if @from_dealers.graded() > 0 { @from_dealers } else { @all }
}

// The chance that a dealer's ungraded core is scrap. Some core has to have been graded.
pub fn Stock.returns_scrap_share(self) -> Share {
  tally = @tally_to_judge_returns_by()
  F64(tally.scrap) / F64(tally.graded())
}

// ## Survival rates

// The chance that a core of each kind becomes a rebuilt part. A usable one is good or damaged.
// `ungraded` is for a bought core, and `ungraded_returns` for a dealer's.
pub data Rates {
  good: Chance,
  damaged: Chance,
  usable: Chance,
  ungraded: Chance,
  ungraded_returns: Chance,
}

// Returns none until the workshop has tried a core, since there's nothing to go by.
pub fn survival_rates(stock: Stock) -> Rates? {
  claim (result is not none) == (has_results(stock.all.good) or has_results(stock.all.damaged))
  claim if result is some(found) { are_rates_of(stock, found) }

  tally = stock.all
  if tally.good.tried() + tally.damaged.tried() == 0 { return none }

  good = survival(tally.good, tally.damaged)
  damaged = survival(tally.damaged, tally.good)
  Rates {
    good,
    damaged,
    usable: Tally { ..tally, scrap: 0 }.average(good, damaged),
    ungraded: tally.average(good, damaged),
    ungraded_returns: stock.tally_to_judge_returns_by().average(good, damaged),
  }
}

// A grade that the workshop hasn't tried yet goes by the other one.
fn survival(grade: Graded, other: Graded) -> Chance {
  require grade.tried() + other.tried() > 0

  known = if grade.tried() > 0 { grade } else { other }
  (known.rebuilt * certain + known.tried() / 2) / known.tried()
}

// The average rate of the graded cores, with scrap as zero.
fn Tally.average(self, good: Chance, damaged: Chance) -> Chance {
  require @graded() > 0

  (@good.total() * good + @damaged.total() * damaged) / @graded()
}

// ## Expected rebuilds

// The cores that should arrive within a forecast's days. Returns, whether for open deposits or
// for planned sales, already leave out scrap.
pub data Coming { returns: Hundredths, new_returns: Hundredths, on_order: OnOrder }

// The rebuilt parts to expect, in hundredths, by where their cores are now.
pub data Rebuilds {
  from_graded: Int,
  from_ungraded: Int,
  from_returns: Int,
  from_orders: Int,
  from_new_returns: Int,
}

pub fn Rebuilds.total(self) -> Int {
  @from_graded + @from_ungraded + @from_returns + @from_orders + @from_new_returns
}

// Scrap's share isn't taken off the returns again.
pub fn expected_rebuilds(stock: Stock, rates: Rates, coming: Coming) -> Rebuilds {
  // No part is promised from scrap, or from a core that the workshop has already used.
  claim 0 <= result.from_graded <= 100 * (stock.all.good.waiting + stock.all.damaged.waiting)
  claim 0 <= result.from_ungraded <= 100 * stock.all.ungraded
  claim 0 <= result.from_returns <= coming.returns
  claim 0 <= result.from_orders <= 100 * coming.on_order
  claim 0 <= result.from_new_returns <= coming.new_returns

  // Every other core counts, at the rate for its kind.
  claim is_rounded(
    result.from_graded,
    100 * stock.all.good.waiting * rates.good + 100 * stock.all.damaged.waiting * rates.damaged,
    2,
  )
  claim is_rounded(
    result.from_ungraded,
    100 * stock.from_dealers.ungraded * rates.ungraded_returns
      + 100 * (stock.all.ungraded - stock.from_dealers.ungraded) * rates.ungraded,
    1,
  )
  claim is_rounded(result.from_returns, coming.returns * rates.usable, 1)
  claim is_rounded(result.from_orders, 100 * coming.on_order * rates.ungraded, 1)
  claim is_rounded(result.from_new_returns, coming.new_returns * rates.usable, 1)

  Rebuilds {
    from_graded: survivors(100 * stock.all.good.waiting, rates.good)
      + survivors(100 * stock.all.damaged.waiting, rates.damaged),
    from_ungraded: rounded(
      100 * stock.from_dealers.ungraded * rates.ungraded_returns
        + 100 * stock.ungraded_bought() * rates.ungraded
    ),
    from_returns: survivors(coming.returns, rates.usable),
    from_orders: survivors(100 * coming.on_order, rates.ungraded),
    from_new_returns: survivors(coming.new_returns, rates.usable),
  }
}

fn survivors(cores: Hundredths, chance: Chance) -> Int { rounded(cores * chance) }

// Rounds to the nearest hundredth, so that three cores with a chance of a third make one part.
fn rounded(exact: Int) -> Int { (exact + certain / 2) / certain }

// ## Cores to buy

// Returns the cores that are needed, less those on order. Counting the orders as cores, and not by
// their rounded rebuilds, means that ordering this many leaves exactly none.
pub fn cores_to_buy(demand: Count, expected: Rebuilds, on_order: OnOrder, chance: Chance) -> Int? {
  needed = try cores_needed(demand, expected.total() - expected.from_orders, chance)
  max(needed - on_order, 0)
}

// Returns the fewest bought cores that cover the demand, whether or not they're on order yet, or
// none if no number of them would.
fn cores_needed(demand: Count, expected: Size, chance: Chance) -> Int? {
  claim (result is none) == (chance == 0 and expected < 100 * demand)
  claim if result is some(bought) { bought >= 0 and is_covered(demand, expected, bought, chance) }
  claim if result is some(bought) and bought > 0 {
    not is_covered(demand, expected, bought - 1, chance)
  }

  shortfall = 100 * demand - expected
  if shortfall <= 0 { return 0 }
  if chance == 0 { return none }
  (shortfall * certain - certain / 2).ceil_div(100 * chance)
}
