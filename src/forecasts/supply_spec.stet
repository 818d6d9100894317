// The terms that the forecast's claims are written in. They repeat supply.stet's sums on purpose,
// so that one slip can't change both the code and its check.
part of supply

// Whether each rate is what the stock's grades and workshop results give.
pub spec fn are_rates_of(stock: Stock, rates: Rates) -> Bool {
  Rates { good, damaged, usable, ungraded, ungraded_returns } = rates
  tally = stock.all

  is_share_that_survived(good, tally.good)
    and is_share_that_survived(damaged, tally.damaged)
    and (good == damaged or (has_results(tally.good) and has_results(tally.damaged)))
    and is_average_rate(usable, tally, good, damaged, scrap: 0)
    and is_average_rate(ungraded, tally, good, damaged, scrap: tally.scrap)
    and if has_grades(stock.from_dealers) {
      is_average_rate(
        ungraded_returns,
        stock.from_dealers,
        good,
        damaged,
        scrap: stock.from_dealers.scrap,
      )
    } else {
      ungraded_returns == ungraded
    }
}

// Whether a rate is the share of a grade's tried cores that survived, to the nearest millionth.
pub spec fn is_share_that_survived(rate: Int, grade: Graded) -> Bool {
  tried = grade.rebuilt + grade.failed
  -tried <= 2 * (rate * tried - grade.rebuilt * 1_000_000) <= tried
}

// Whether a rate is the average over the good and damaged cores and `scrap` others at 0, rounded
// down.
pub spec fn is_average_rate(
  rate: Int,
  tally: Tally,
  good_rate: Int,
  damaged_rate: Int,
  scrap: Int,
) -> Bool {
  good = tally.good.waiting + tally.good.rebuilt + tally.good.failed
  damaged = tally.damaged.waiting + tally.damaged.rebuilt + tally.damaged.failed
  graded = good + damaged + scrap
  0 <= good * good_rate + damaged * damaged_rate - rate * graded < graded
}

spec fn has_grades(tally: Tally) -> Bool {
  tally.scrap > 0
    or tally.good.waiting > 0
    or tally.damaged.waiting > 0
    or has_results(tally.good)
    or has_results(tally.damaged)
}

spec fn has_results(grade: Graded) -> Bool { grade.rebuilt > 0 or grade.failed > 0 }

// Whether some hundredths of a part are an exact amount, in hundred-millionths, after `roundings`
// of up to half a hundredth each.
pub spec fn is_rounded(hundredths: Int, exact: Int, roundings: Int) -> Bool {
  -500_000 * roundings <= hundredths * 1_000_000 - exact <= 500_000 * roundings
}

// Whether the expected parts and those from the bought cores reach the demand, to the nearest
// hundredth of a part.
pub spec fn is_covered(demand: Int, expected: Int, bought: Int, chance: Int) -> Bool {
  expected * 10_000 + bought * chance + 5_000 >= demand * 1_000_000
}
