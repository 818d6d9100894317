// What scrap can and can't do to a forecast. Each proof compares two stocks.
part of supply

// However much more scrap there is, the forecast is no higher, if no more cores are expected.
// That includes grading cores that are already here as scrap.
pub proof fn scrap_never_helps(stock: Stock, worse: Stock, coming: Coming, fewer: Coming) {
  require has_more_scrap(worse.all, stock.all)
    and has_more_scrap(worse.from_dealers, stock.from_dealers)
  require worse.ungraded_bought() <= stock.ungraded_bought()
  require fewer.returns <= coming.returns and fewer.new_returns <= coming.new_returns
  require fewer.on_order <= coming.on_order

  claim if survival_rates(stock) is some(before) and survival_rates(worse) is some(after) {
    expected_rebuilds(worse, after, fewer).total()
      <= expected_rebuilds(stock, before, coming).total()
  }

  if survival_rates(stock) is some(before) and survival_rates(worse) is some(after) {
    prove after.good == before.good and after.damaged == before.damaged
    scrap_lowers_average(stock.all, worse.all, before.good, before.damaged)
    if stock.from_dealers.graded() > 0 {
      scrap_lowers_average(stock.from_dealers, worse.from_dealers, before.good, before.damaged)
    }

    // Scrap only lowers the rates for ungraded cores.
    prove after.ungraded <= before.ungraded and after.ungraded_returns <= before.ungraded_returns
    smaller_product(
      100 * worse.from_dealers.ungraded,
      100 * stock.from_dealers.ungraded,
      after.ungraded_returns,
      before.ungraded_returns,
    )
    smaller_product(
      100 * worse.ungraded_bought(),
      100 * stock.ungraded_bought(),
      after.ungraded,
      before.ungraded,
    )
    fewer_survivors(100 * fewer.on_order, 100 * coming.on_order, after.ungraded, before.ungraded)

    // The returns that are still to come have the usable rate, which scrap leaves alone.
    fewer_survivors(fewer.returns, coming.returns, after.usable, before.usable)
    fewer_survivors(fewer.new_returns, coming.new_returns, after.usable, before.usable)
  }
}

// Once a dealer's core has been graded, bought scrap moves nothing that dealers' cores are counted
// by.
pub proof fn bought_scrap_spares_returns(stock: Stock, worse: Stock) {
  require has_more_scrap(worse.all, stock.all)
  require worse.from_dealers == stock.from_dealers and has_grades(stock.from_dealers)

  claim worse.returns_scrap_share() == stock.returns_scrap_share()
  claim if survival_rates(stock) is some(before) and survival_rates(worse) is some(after) {
    after == Rates { ..before, ungraded: after.ungraded }
  }
}

spec fn has_more_scrap(worse: Tally, tally: Tally) -> Bool {
  worse == Tally { ..tally, scrap: worse.scrap, ungraded: worse.ungraded }
    and worse.scrap >= tally.scrap
    and worse.ungraded <= tally.ungraded
}

proof fn scrap_lowers_average(tally: Tally, worse: Tally, good: Chance, damaged: Chance) {
  require has_more_scrap(worse, tally) and tally.graded() > 0
  claim worse.average(good, damaged) <= tally.average(good, damaged)
}

proof fn smaller_product(few: Hundredths, many: Hundredths, low: Chance, high: Chance) {
  require few <= many and low <= high
  claim few * low <= many * high
}

proof fn fewer_survivors(few: Hundredths, many: Hundredths, low: Chance, high: Chance) {
  require few <= many and low <= high
  claim survivors(few, low) <= survivors(many, high)
}
