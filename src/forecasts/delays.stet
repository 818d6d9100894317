// How many open deposits and planned sales will have their cores back soon, going by how long past
// ones took.
//
// The delays are a Kaplan-Meier estimate. A plain average would be too hopeful, since it leaves out
// the cores that are still out and those that never came.
import sql { Row }
import ./amounts { Chance, Count, Share, certain }

// Deposits that have the same history.
pub data Cohort is Row {
  count: Count,
  days_out: Size,  // From the sale to the return, or else to the expiry or to today.
  counts_as_back: Bool,  // Its core has come, and hasn't been graded scrap.
  days_left: Size,  // Until the expiry. It's 0 once that has passed, or any core has come.
  is_ungraded: Bool = false,  // Its core has come, and may yet turn out to be scrap.
} where @count > 0

// Sales of the same age, whether or not their deposits have been matched.
pub data Sales is Row {
  count: Count,
  days_open: Size,  // From the sale to the expiry or to today, whichever is first.
  days_left: Size,
}

// For each number of days after a sale, returns the share of cores that are still out at its end.
fn still_out_by_day(history: [Cohort]) -> List<F64> {
  longest = history.map(cohort => cohort.days_out).max() else return []
  var returned = List.filled(longest + 1, 0), last_seen = List.filled(longest + 1, 0)
  for cohort in history {
    last_seen[cohort.days_out] += cohort.count
    if cohort.counts_as_back { returned[cohort.days_out] += cohort.count }
  }

  var watched = last_seen.sum(), share = 1.0, shares = List<F64>()
  for day in 0..=longest {
    share *= F64(watched - returned[day]) / F64(watched)
    shares.push(share)
    watched -= last_seen[day]
  }

  shares
}

// Returns the share of the history's returns that shouldn't turn out to be scrap, if `scrap_share`
// of the ungraded ones do. The estimates below take no return to be scrap, and are multiplied by
// this before they're rounded.
pub fn non_scrap_share(history: [Cohort], scrap_share: Share) -> Share {
  returned = history.filter(cohort => cohort.counts_as_back)
  if returned.is_empty() { return 1.0 }

  ungraded = returned.sum(cohort => if cohort.is_ungraded { cohort.count } else { 0 })
  1.0 - scrap_share * F64(ungraded) / F64(returned.sum(cohort => cohort.count))
}

fn chance_of_return(
  cohort: Cohort,
  still_out: [F64],
  days_ahead: Size,
  non_scrap: Share,
) -> Chance {
  if cohort.counts_as_back or cohort.days_left == 0 { return 0 }

  // History says nothing about longer delays than it has seen, so no return is expected then.
  last_day = min(cohort.days_out + min(days_ahead, cohort.days_left), still_out.size - 1)
  chance = 1.0 - still_out[last_day] / still_out[cohort.days_out]
  (non_scrap * chance * F64(certain)).round().to_int(0, certain)
    else panic("this cohort is still out, so its share isn't 0")
}

// Gives each open deposit the chance that others had once they'd been out as long.
fn returns_by_deposits(history: [Cohort], days_ahead: Size, non_scrap: Share) -> Int {
  claim 0 <= result <= 100 * history.sum(cohort => open_count(cohort))

  still_out = still_out_by_day(history)
  var millionths = 0
  for at, cohort in history {
    invariant 0 <= millionths <= certain * history[..at].sum(each_cohort => open_count(each_cohort))

    millionths += cohort.count * chance_of_return(cohort, still_out, days_ahead, non_scrap)
  }

  (millionths * 100 + certain / 2) / certain
}

// Spreads every sale over the delays, and scales that to the number of cores that really came.
fn returns_by_sales(history: [Cohort], sales: [Sales], days_ahead: Size, non_scrap: Share) -> Size {
  still_out = still_out_by_day(history)
  var due_so_far = 0.0, due_ahead = 0.0
  for sold in sales {
    share_due = share_back_by(still_out, sold.days_open)
    last_day = sold.days_open + min(days_ahead, sold.days_left)
    due_so_far += F64(sold.count) * share_due
    due_ahead += F64(sold.count) * (share_back_by(still_out, last_day) - share_due)
  }

  if due_so_far == 0.0 { return 0 }

  returned = history.sum(cohort => if cohort.counts_as_back { cohort.count } else { 0 })
  (100.0 * non_scrap * F64(returned) * due_ahead / due_so_far).round().to_int(0, Size.largest())
    else panic("the share that's back only grows")
}

fn share_back_by(still_out: [F64], day: Int) -> F64 {
  1.0 - still_out[min(day, still_out.size - 1)]
}

// Returns how many cores should arrive in the next `days_ahead` days, in hundredths. `history` and
// `sales` describe the same deposits.
//
// The open deposits alone promise too much of a dealer who keeps some cores. Each core takes the
// deposit nearest expiry, so the oldest are all matched, and those that never will be pile up as
// if their cores were about to come. The sales alone don't know which cores are already here.
pub fn expected_returns(
  history: [Cohort],
  sales: [Sales],
  days_ahead: Size,
  non_scrap: Share,
) -> Int {
  // Nothing is expected for a deposit that has expired or has its core, nor two cores for any.
  claim 0 <= result <= 100 * history.sum(cohort => open_count(cohort))

  min(
    returns_by_deposits(history, days_ahead, non_scrap),
    returns_by_sales(history, sales, days_ahead, non_scrap),
  )
}

spec fn open_count(cohort: Cohort) -> Int {
  if not cohort.counts_as_back and cohort.days_left > 0 { cohort.count } else { 0 }
}

// Returns how many cores should arrive in the next `days_ahead` days for sales that are spread
// evenly over them, in hundredths.
pub fn expected_new_returns(
  history: [Cohort],
  planned_sales: Count,
  return_days: Size,
  days_ahead: Size,
  non_scrap: Share,
) -> Int {
  claim 0 <= result <= 100 * planned_sales
  claim if days_ahead == 0 { result == 0 }

  if days_ahead == 0 or history.is_empty() { return 0 }

  still_out = still_out_by_day(history)
  var chances = 0.0
  for sold_on in 1..=days_ahead {
    chances += share_back_by(still_out, min(days_ahead - sold_on, return_days))
  }

  hundredths = non_scrap * F64(100 * planned_sales) * chances / F64(days_ahead)
  hundredths.round().to_int(0, 100 * planned_sales) else panic("no day's chance is over 1")
}
