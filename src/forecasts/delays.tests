fn returned(count: Count, days_out: Size) -> Cohort {
  Cohort { count, days_out, counts_as_back: true, days_left: 0 }
}

fn out(count: Count, days_out: Size, days_left: Size) -> Cohort {
  Cohort { count, days_out, counts_as_back: false, days_left }
}

// Of ten past sales, five came back after 10 days, three after 40, and two never did.
const past: List<Cohort> = [returned(5, 10), returned(3, 40), out(2, 90, 0)]

test "new sales come back as past ones did" {
  history = past + [out(10, 0, 90)]
  for (days_ahead, hundredths) in [(9, 0), (10, 500), (39, 500), (40, 800), (3650, 800)] {
    expect returns_by_deposits(history, days_ahead, 1.0) == hundredths
  }
}

test "a core that's already late is compared with those that were as late" {
  expect returns_by_deposits(past + [out(10, 20, 70)], 90, 1.0) == 600
}

test "no return is expected after a deposit expires" {
  expect returns_by_deposits(past + [out(10, 0, 39)], 90, 1.0) == 500
}

test "cores that are still out count against the delays that they've passed" {
  // Five of twenty came back on day 10, so 2.5 of the new ten should.
  expect returns_by_deposits(past + [out(10, 11, 1), out(10, 0, 90)], 10, 1.0) == 250
}

test "with no past returns, none are expected" {
  expect returns_by_deposits([], 90, 1.0) == 0
  expect returns_by_deposits([out(10, 5, 85)], 90, 1.0) == 0
  expect expected_returns([], [], 90, 1.0) == 0
  expect expected_returns([out(10, 5, 85)], [sold(10, 5, 85)], 90, 1.0) == 0
}

fn sold(count: Count, days_open: Size, days_left: Size) -> Sales {
  Sales { count, days_open, days_left }
}

test "new sales count for as many cores as past sales really gave" {
  history = [returned(2, 10), out(1, 90, 0), out(6, 0, 90)]
  sales = [sold(3, 90, 0), sold(6, 0, 90)]
  expect returns_by_sales(history, sales, 9, 1.0) == 0
  expect returns_by_sales(history, sales, 10, 1.0) == 400
}

test "the lower of the two estimates is used" {
  // Ten sales are 20 days old, when a quarter of all cores were back. By day 40, 70% are.
  sales = [sold(10, 90, 0), sold(10, 20, 70)]
  expect expected_returns(past + [out(10, 20, 70)], sales, 90, 1.0) == 379

  // Here their cores are all back already.
  expect expected_returns(past + [returned(10, 10)], sales, 90, 1.0) == 0
}

test "an ungraded return counts as the share of graded cores that weren't scrap" {
  history = past + [Cohort { ..returned(2, 10), is_ungraded: true }]
  expect non_scrap_share(history, scrap_share: 0.0) == 1.0
  expect non_scrap_share(history, scrap_share: 0.625) == 0.875
  expect non_scrap_share(past, scrap_share: 0.625) == 1.0
  expect non_scrap_share([out(10, 5, 85)], scrap_share: 0.625) == 1.0
}

test "a planned sale's core has until the last day, or until its deposit would expire" {
  // Of 50 days' sales, 40 have time for the ten-day delay, and 10 for the forty-day one too.
  expect expected_new_returns(past, 50, return_days: 40, days_ahead: 50, non_scrap: 1.0) == 2300
  expect expected_new_returns(past, 50, return_days: 39, days_ahead: 50, non_scrap: 1.0) == 2000
  expect expected_new_returns(past, 50, return_days: 40, days_ahead: 50, non_scrap: 0.5) == 1150
  expect expected_new_returns([], 50, return_days: 40, days_ahead: 50, non_scrap: 1.0) == 0
}

test "a core that's handed in at the sale counts even on the last day" {
  for (days_ahead, hundredths) in [(0, 0), (1, 100_000_000), (36_500, 100_000_000)] {
    expect expected_new_returns([returned(3, 0)], 1_000_000, 1, days_ahead, 1.0) == hundredths
  }
}

type Few = Int where 1 <= it <= 9
type Cohorts = List<(Few, Few, Bool, Few)> where it.size <= 8

// Follows each open deposit a day at a time, asking what share of its peers came back on that day.
fn slow_returns(history: [Cohort], days_ahead: Int) -> F64 {
  var total = 0.0
  for cohort in history.filter(cohort => not cohort.counts_as_back) {
    var left = F64(cohort.count)
    for ahead in 1..=min(days_ahead, cohort.days_left) {
      day = cohort.days_out + ahead
      peers = history.filter(peer => peer.days_out >= day)
      back = peers.filter(peer => peer.counts_as_back and peer.days_out == day)
      if back.is_empty() { continue }
      arriving = left * F64(back.sum(peer => peer.count)) / F64(peers.sum(peer => peer.count))
      total += arriving
      left -= arriving
    }
  }

  total
}

test "the estimate agrees with a day-by-day count" (cohorts: Cohorts, days_ahead: Few) {
  history = cohorts.map(((count, days, counts_as_back, left)) => {
    Cohort { count, days_out: days - 1, counts_as_back, days_left: left - 1 }
  })

  // Rounding to a hundredth costs a half, and each of up to 72 chances is rounded to a millionth.
  expect (
    F64(returns_by_deposits(history, days_ahead, 1.0)) - 100.0 * slow_returns(history, days_ahead)
  ).abs() <= 0.504
}
