// A planner asks how many rebuilt parts a family's cores will support, and how many more to buy.
//
// The work is done in forecasts/. `records` reads the family's rows, `delays` estimates the cores
// that will come back, `supply` turns cores into rebuilt parts, and `reply` lays out the answer.
import error
import server/db { Tx }
import server/http
import server/verbs { Verbs }
import ./access { Planner }
import ./catalog { Family }
import ./forecasts/amounts { Count }
import ./forecasts/delays
import ./forecasts/records { Orders }
import ./forecasts/reply { Forecast }
import ./forecasts/supply { Coming }
import ./inputs { StrictQuery }

pub fn add_routes(edit router: http.Router<Text>) {
  router.query("GET /families/:id/forecast", forecast)
}

type DaysAhead = Int where 0 <= it <= 36_500
type PlannedSales = Int where 0 <= it <= 1_000_000
data Question is http.Query { demand: Count, days: DaysAhead = 90, sales: PlannedSales = 0 }

fn forecast(
  planner: Planner,
  edit tx: Tx,
  id: Int,
  _: StrictQuery<Question>,
  question: Question,
) -> Forecast {
  Question { demand, days, sales } = question
  terms = error.found(tx.find<Family>(access.families(), id)).terms
  stock = records.read_stock(edit tx, planner, id)
  rates = supply.survival_rates(stock)
    else fail error.conflict("The workshop has no results for this family yet.", code: "no_history")

  today = inputs.today()
  through = today.plus_days(days) else panic("days is at most a century")
  history = records.read_history(edit tx, planner, id, today)
  non_scrap = delays.non_scrap_share(history, stock.returns_scrap_share())
  Orders { on_order, overdue } = records.read_orders(edit tx, planner, id, today, through)
  coming = Coming {
    returns: delays.expected_returns(
      history,
      records.read_sales(edit tx, planner, id, today),
      days,
      non_scrap,
    ),
    new_returns: delays.expected_new_returns(history, sales, terms.return_days, days, non_scrap),
    on_order,
  }

  reply.plan(demand, through, stock, rates, coming, overdue)
}
