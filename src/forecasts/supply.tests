const unused = Graded { waiting: 0, rebuilt: 0, failed: 0 }

fn none_bought(tally: Tally) -> Stock { Stock { all: tally, from_dealers: tally } }

test "each grade has its own survival rate, and an ungraded core risks being scrap" {
  tally = Tally {
    ungraded: 10,
    good: Graded { waiting: 10, rebuilt: 9, failed: 1 },
    damaged: Graded { waiting: 6, rebuilt: 2, failed: 2 },
    scrap: 10,
  }

  // Of forty graded cores, thirty are usable, and 20 * 0.9 + 10 * 0.5 = 23 should survive.
  rates = Rates {
    good: 900_000,
    damaged: 500_000,
    usable: 766_666,
    ungraded: 575_000,
    ungraded_returns: 575_000,
  }

  expect survival_rates(none_bought(tally)) == rates
  expect expected_rebuilds(none_bought(tally), rates, Coming {
    returns: 400,
    new_returns: 300,
    on_order: 2,
  })
    == Rebuilds {
      from_graded: 1200,
      from_ungraded: 575,
      from_returns: 307,
      from_orders: 115,
      from_new_returns: 230,
    }
}

test "a grade with no results goes by the other, and with none at all there are no rates" {
  tried = Graded { waiting: 0, rebuilt: 3, failed: 1 }
  untried = Graded { ..unused, waiting: 5 }
  expect survival_rates(none_bought(Tally {
    ungraded: 0,
    good: tried,
    damaged: untried,
    scrap: 0,
  }))?.damaged == 750_000

  expect survival_rates(none_bought(Tally {
    ungraded: 0,
    good: untried,
    damaged: tried,
    scrap: 0,
  }))?.good == 750_000

  expect survival_rates(none_bought(Tally {
    ungraded: 9,
    good: untried,
    damaged: unused,
    scrap: 9,
  })) is none
}

test "cores are bought to allow for those that won't survive" {
  expect cores_needed(10, 400, 500_000) == 12
  expect cores_needed(10, 399, 500_000) == 13
  expect cores_needed(1, 0, 333_333) == 3
  expect cores_needed(10, 1000, 0) == 0
  expect cores_needed(10, 999, 0) is none
}

test "the largest counts don't overflow" (stock: Stock, returns: Count, demand: Count) {
  rates = survival_rates(stock) else return
  expected = expected_rebuilds(stock, rates, Coming {
    returns: 100 * returns,
    new_returns: 100_000_000,
    on_order: 0,
  }).total()

  expect (cores_needed(demand, expected, rates.ungraded) == 0) == (expected >= 100 * demand)
}

test "nor do the largest orders" (stock: Stock, on_order: OnOrder, demand: Count) {
  rates = survival_rates(stock) else return
  expected = expected_rebuilds(stock, rates, Coming { returns: 0, new_returns: 0, on_order })
  expect (cores_to_buy(demand, expected, on_order, rates.ungraded) == 0)
    == (expected.total() >= 100 * demand)
}
