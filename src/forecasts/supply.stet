// How many rebuilt parts a family's cores should give, and how many more cores a demand needs.
import ./amounts { Chance, Count, Hundredths, OnOrder, Share, certain }

// What has become of the cores that were given one grade.
pub data Graded { waiting: Count, rebuilt: Count, failed: Count }

pub fn Graded.tried(self) -> Int { @rebuilt + @failed }
fn Graded.total(self) -> Int { @waiting + @tried() }

// Some cores that have arrived, by their grades.
pub data Tally { ungraded: Count, good: Graded, damaged: Graded, scrap: Count }

fn Tally.graded(self) -> Int { @good.total() + @damaged.total() + @scrap }

// Every core of one family that has arrived, and those among them that dealers returned.
pub data Stock { all: Tally, returned: Tally } where @returned.ungraded <= @all.ungraded

fn Stock.ungraded_bought(self) -> Count { @all.ungraded - @returned.ungraded }

// The cores that a dealer's ungraded one goes by. A supplier's grades say little about dealers'
// cores, so they only count until one of those is graded.
fn Stock.like_returns(self) -> Tally {
  if @returned.graded() > 0 { @returned } else { @all }
}

// The chance that a dealer's ungraded core is scrap. Some core has to have been graded.
pub fn Stock.returns_scrap_share(self) -> Share {
  F64(@like_returns().scrap) / F64(@like_returns().graded())
}

// The cores that should arrive within a forecast's days. Returns, whether for open deposits or
// for planned sales, already leave out scrap.
pub data Coming { returns: Hundredths, new_returns: Hundredths, on_order: OnOrder }

// The chance that a core of each kind becomes a rebuilt part. A usable one is good or damaged.
// `ungraded` is for a bought core, and `ungraded_returns` for a dealer's.
pub data Rates {
  good: Chance,
  damaged: Chance,
  usable: Chance,
  ungraded: Chance,
  ungraded_returns: Chance,
}

// A grade that the workshop hasn't tried yet goes by the other one.
fn survival(grade: Graded, other: Graded) -> Chance {
  require grade.tried() + other.tried() > 0

  known = if grade.tried() > 0 { grade } else { other }
  (known.rebuilt * certain + known.tried() / 2) / known.tried()
}

// Whether a rate is the share of a grade's tried cores that survived, to the nearest millionth.
pub spec fn is_share_that_survived(rate: Int, grade: Graded) -> Bool {
  tried = grade.rebuilt + grade.failed
  -tried <= 2 * (rate * tried - grade.rebuilt * 1_000_000) <= tried
}

// Whether a rate is the average over the good and damaged cores and `scrap` others at 0, rounded
// down.
pub spec fn is_average_rate(
  rate: Int,
  tally: Tally,
  good_rate: Int,
  damaged_rate: Int,
  scrap: Int,
) -> Bool {
  good = tally.good.waiting + tally.good.rebuilt + tally.good.failed
  damaged = tally.damaged.waiting + tally.damaged.rebuilt + tally.damaged.failed
  graded = good + damaged + scrap
  0 <= good * good_rate + damaged * damaged_rate - rate * graded < graded
}

pub spec fn are_rates_of(
  stock: Stock,
  good: Int,
  damaged: Int,
  usable: Int,
  ungraded: Int,
  ungraded_returns: Int,
) -> Bool {
  tally = stock.all

  is_share_that_survived(good, tally.good)
    and is_share_that_survived(damaged, tally.damaged)
    and (good == damaged or (has_results(tally.good) and has_results(tally.damaged)))
    and is_average_rate(usable, tally, good, damaged, scrap: 0)
    and is_average_rate(ungraded, tally, good, damaged, scrap: tally.scrap)
    and if has_grades(stock.returned) {
      is_average_rate(ungraded_returns, stock.returned, good, damaged, scrap: stock.returned.scrap)
    } else {
      ungraded_returns == ungraded
    }
}

spec fn has_grades(tally: Tally) -> Bool {
  tally.scrap > 0
    or tally.good.waiting > 0
    or tally.damaged.waiting > 0
    or has_results(tally.good)
    or has_results(tally.damaged)
}

spec fn has_results(grade: Graded) -> Bool { grade.rebuilt > 0 or grade.failed > 0 }

// Returns none until the workshop has tried a core, since there's nothing to go by.
pub fn rates(stock: Stock) -> Rates? {
  claim (result is not none) == (has_results(stock.all.good) or has_results(stock.all.damaged))
  claim if result is some(found) {
    are_rates_of(
      stock, found.good, found.damaged, found.usable, found.ungraded, found.ungraded_returns,
    )
  }

  // An ungraded core may turn out to be scrap, and that share of them is never counted on.
  claim if result is some(found) {
    allows_for_scrap(found.ungraded, stock.all)
      and allows_for_scrap(found.ungraded_returns, stock.returned)
  }

  tally = stock.all
  if tally.good.tried() + tally.damaged.tried() == 0 { return none }

  good = survival(tally.good, tally.damaged)
  damaged = survival(tally.damaged, tally.good)
  Rates {
    good,
    damaged,
    usable: Tally { ..tally, scrap: 0 }.average(good, damaged),
    ungraded: tally.average(good, damaged),
    ungraded_returns: stock.like_returns().average(good, damaged),
  }
}

spec fn allows_for_scrap(rate: Int, tally: Tally) -> Bool {
  usable = tally.good.total() + tally.damaged.total()
  rate * (usable + tally.scrap) <= certain * usable
}

// The average rate of the graded cores, with scrap as zero.
fn Tally.average(self, good: Chance, damaged: Chance) -> Chance {
  require @graded() > 0

  (@good.total() * good + @damaged.total() * damaged) / @graded()
}

// Rounds to the nearest hundredth, so that three cores with a chance of a third make one part.
fn rounded(exact: Int) -> Int { (exact + certain / 2) / certain }

fn survivors(cores: Hundredths, chance: Chance) -> Int { rounded(cores * chance) }

// The rebuilt parts to expect, in hundredths, by where their cores are now.
pub data Rebuilds {
  from_graded: Int,
  from_ungraded: Int,
  from_returns: Int,
  from_orders: Int,
  from_new_returns: Int,
}

pub fn Rebuilds.total(self) -> Int {
  @from_graded + @from_ungraded + @from_returns + @from_orders + @from_new_returns
}

// Whether some hundredths of a part are an exact amount, in hundred-millionths, after `roundings`
// of up to half a hundredth each.
pub spec fn is_rounded(hundredths: Int, exact: Int, roundings: Int) -> Bool {
  -500_000 * roundings <= hundredths * 1_000_000 - exact <= 500_000 * roundings
}

// Scrap's share isn't taken off the returns again.
pub fn rebuilds(stock: Stock, chances: Rates, coming: Coming) -> Rebuilds {
  // No part is promised from scrap, or from a core that the workshop has already used.
  claim 0 <= result.from_graded <= 100 * (stock.all.good.waiting + stock.all.damaged.waiting)
  claim 0 <= result.from_ungraded <= 100 * stock.all.ungraded
  claim 0 <= result.from_returns <= coming.returns
  claim 0 <= result.from_orders <= 100 * coming.on_order
  claim 0 <= result.from_new_returns <= coming.new_returns

  // Every other core counts, at the rate for its kind.
  claim is_rounded(
    result.from_graded,
    100 * stock.all.good.waiting * chances.good + 100 * stock.all.damaged.waiting * chances.damaged,
    2,
  )
  claim is_rounded(
    result.from_ungraded,
    100 * stock.returned.ungraded * chances.ungraded_returns
      + 100 * (stock.all.ungraded - stock.returned.ungraded) * chances.ungraded,
    1,
  )
  claim is_rounded(result.from_returns, coming.returns * chances.usable, 1)
  claim is_rounded(result.from_orders, 100 * coming.on_order * chances.ungraded, 1)
  claim is_rounded(result.from_new_returns, coming.new_returns * chances.usable, 1)

  Rebuilds {
    from_graded: survivors(100 * stock.all.good.waiting, chances.good)
      + survivors(100 * stock.all.damaged.waiting, chances.damaged),
    from_ungraded: rounded(
      100 * stock.returned.ungraded * chances.ungraded_returns
        + 100 * stock.ungraded_bought() * chances.ungraded
    ),
    from_returns: survivors(coming.returns, chances.usable),
    from_orders: survivors(100 * coming.on_order, chances.ungraded),
    from_new_returns: survivors(coming.new_returns, chances.usable),
  }
}

// However much more scrap there is, the forecast is no higher, if no more cores are expected.
// That includes grading cores that are already here as scrap.
pub proof fn scrap_never_helps(stock: Stock, worse: Stock, coming: Coming, fewer: Coming) {
  require has_more_scrap(worse.all, stock.all) and has_more_scrap(worse.returned, stock.returned)
  require worse.ungraded_bought() <= stock.ungraded_bought()
  require fewer.returns <= coming.returns and fewer.new_returns <= coming.new_returns
  require fewer.on_order <= coming.on_order

  claim if rates(stock) is some(before) and rates(worse) is some(after) {
    rebuilds(worse, after, fewer).total() <= rebuilds(stock, before, coming).total()
  }

  if rates(stock) is some(before) and rates(worse) is some(after) {
    prove after.good == before.good and after.damaged == before.damaged
    scrap_lowers_average(stock.all, worse.all, before.good, before.damaged)
    if stock.returned.graded() > 0 {
      scrap_lowers_average(stock.returned, worse.returned, before.good, before.damaged)
    }

    // Scrap only lowers the rates for ungraded cores.
    prove after.ungraded <= before.ungraded and after.ungraded_returns <= before.ungraded_returns
    smaller_product(
      100 * worse.returned.ungraded,
      100 * stock.returned.ungraded,
      after.ungraded_returns,
      before.ungraded_returns,
    )
    smaller_product(
      100 * worse.ungraded_bought(),
      100 * stock.ungraded_bought(),
      after.ungraded,
      before.ungraded,
    )
    fewer_survivors(100 * fewer.on_order, 100 * coming.on_order, after.ungraded, before.ungraded)

    // The returns that are still to come have the usable rate, which scrap leaves alone.
    fewer_survivors(fewer.returns, coming.returns, after.usable, before.usable)
    fewer_survivors(fewer.new_returns, coming.new_returns, after.usable, before.usable)
  }
}

spec fn has_more_scrap(worse: Tally, tally: Tally) -> Bool {
  worse == Tally { ..tally, scrap: worse.scrap, ungraded: worse.ungraded }
    and worse.scrap >= tally.scrap
    and worse.ungraded <= tally.ungraded
}

// Once a dealer's core has been graded, bought scrap moves nothing that dealers' cores are counted
// by.
pub proof fn bought_scrap_spares_returns(stock: Stock, worse: Stock) {
  require has_more_scrap(worse.all, stock.all)
  require worse.returned == stock.returned and has_grades(stock.returned)

  claim worse.returns_scrap_share() == stock.returns_scrap_share()
  claim if rates(stock) is some(before) and rates(worse) is some(after) {
    after == Rates { ..before, ungraded: after.ungraded }
  }
}

proof fn scrap_lowers_average(tally: Tally, worse: Tally, good: Chance, damaged: Chance) {
  require has_more_scrap(worse, tally) and tally.graded() > 0
  claim worse.average(good, damaged) <= tally.average(good, damaged)
}

proof fn smaller_product(few: Hundredths, many: Hundredths, low: Chance, high: Chance) {
  require few <= many and low <= high
  claim few * low <= many * high
}

proof fn fewer_survivors(few: Hundredths, many: Hundredths, low: Chance, high: Chance) {
  require few <= many and low <= high
  claim survivors(few, low) <= survivors(many, high)
}

// Whether the expected parts and those from the bought cores reach the demand, to the nearest
// hundredth of a part.
pub spec fn is_covered(demand: Int, expected: Int, bought: Int, chance: Int) -> Bool {
  expected * 10_000 + bought * chance + 5_000 >= demand * 1_000_000
}

// Returns the fewest cores that cover the demand, or none if no number of them would.
pub fn cores_to_buy(demand: Count, expected: Size, chance: Chance) -> Int? {
  claim (result is none) == (chance == 0 and expected < 100 * demand)
  claim if result is some(bought) { bought >= 0 and is_covered(demand, expected, bought, chance) }
  claim if result is some(bought) and bought > 0 {
    not is_covered(demand, expected, bought - 1, chance)
  }

  shortfall = 100 * demand - expected
  if shortfall <= 0 { return 0 }
  if chance == 0 { return none }
  (shortfall * certain - certain / 2).ceil_div(100 * chance)
}

// Returns what there would be to buy with nothing on order, less what is. Counting the orders as
// cores, and not by their rounded rebuilds, means that ordering this many leaves exactly none.
pub fn more_to_buy(demand: Count, expected: Rebuilds, on_order: OnOrder, chance: Chance) -> Int? {
  needed = try cores_to_buy(demand, expected.total() - expected.from_orders, chance)
  max(needed - on_order, 0)
}
