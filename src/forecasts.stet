// A planner asks how many rebuilt parts a family's cores will support, and how many more to buy.
import error
import json { Json }
import sql { Row }
import time { Date }
import server/db { Tx }
import server/http
import server/verbs { Verbs }
import ./access { Planner }
import ./amounts { Count }
import ./catalog { Family }
import ./delays { Cohort }
import ./inputs
import ./refunds { Grade }
import ./returns { Status }
import ./supply { Graded, Tally }

pub fn add_routes(edit router: http.Router<Text>) {
  router.query("GET /families/:id/forecast", forecast)
}

type DaysAhead = Int where 0 <= it <= 36_500
data Question is http.Query { demand: Count, days: DaysAhead = 90 }

type Parts = Decimal(2)
type Rate = Decimal(6)

data SurvivalRates { good: Rate, damaged: Rate, ungraded: Rate }

data ExpectedRebuilds {
  from_graded: Parts,
  from_ungraded: Parts,
  from_returns: Parts,
  total: Parts,
}

data Forecast {
  through: Date,
  demand: Int,
  expected_returns: Parts,
  survival_rates: SurvivalRates,
  expected_rebuilds: ExpectedRebuilds,
  cores_to_buy: Int?,
}

Forecast is Json { writes_null = true }

fn forecast(planner: Planner, edit tx: Tx, id: Int, question: Question) -> Forecast {
  _ = error.found(tx.find<Family>(access.families(), id))
  tally = read_tally(edit tx, planner, id)
  rates = supply.rates(tally)
    else fail error.conflict("The workshop has no results for this family yet.", code: "no_history")

  today = inputs.today()
  coming = delays.expected_returns(read_history(edit tx, planner, id, today), question.days)
  rebuilds = supply.rebuilds(tally, rates, coming)

  Forecast {
    through: today.plus_days(question.days) else panic("days is at most a century"),
    demand: question.demand,
    expected_returns: Parts.units(coming),
    survival_rates: SurvivalRates {
      good: Rate.units(rates.good),
      damaged: Rate.units(rates.damaged),
      ungraded: Rate.units(rates.ungraded),
    },
    expected_rebuilds: ExpectedRebuilds {
      from_graded: Parts.units(rebuilds.from_graded),
      from_ungraded: Parts.units(rebuilds.from_ungraded),
      from_returns: Parts.units(rebuilds.from_returns),
      total: Parts.units(rebuilds.total()),
    },

    // A bought core is taken to be as good as a returned one that nobody has looked at yet.
    cores_to_buy: supply.cores_to_buy(question.demand, rebuilds.total(), rates.ungraded),
  }
}

data Pile is Row { status: Status, grade: Grade?, count: Count }

fn read_tally(edit tx: Tx, planner: Planner, family_id: Int) -> Tally {
  piles = tx.all<Pile>("""
    select status, grade, count(*) as count from {access.all_cores(planner.staff)}
    where family_id = {family_id} group by status, grade
    """)

  Tally {
    ungraded: count_of(piles, :arrived, none),
    good: graded_as(piles, :good),
    damaged: graded_as(piles, :damaged),
    scrap: count_of(piles, :scrapped, :scrap),
  }
}

fn count_of(piles: [Pile], status: Status, grade: Grade?) -> Count {
  piles.first_where(pile => pile.status == status and pile.grade == grade)?.count else 0
}

fn graded_as(piles: [Pile], grade: Grade) -> Graded {
  Graded {
    waiting: count_of(piles, :awaiting_rebuild, grade),
    rebuilt: count_of(piles, :rebuilt, grade),
    failed: count_of(piles, :failed, grade),
  }
}

// A sale is only after `today` if another copy of the server has already seen midnight.
fn read_history(edit tx: Tx, planner: Planner, family_id: Int, today: Date) -> List<Cohort> {
  tx.all<Cohort>("""
    select count(*) as count,
      coalesce(core.arrived_on, least(deposit.expires_on, {today})) - deposit.sold_on as days_out,
      core.id is not null as is_returned,
      case when core.id is null and deposit.expires_on > {today}
        then deposit.expires_on - {today}::date else 0 end as days_left
    from {access.all_deposits(planner.staff)}
      left join {access.all_cores(planner.staff)}
        on core.deposit_id = deposit.id and core.family_id = deposit.family_id
    where deposit.family_id = {family_id} and deposit.sold_on <= {today}
    group by days_out, is_returned, days_left
    """)
}
