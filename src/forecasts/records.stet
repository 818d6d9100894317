// Reads what a forecast goes by: one family's cores, deposits and purchases.
import sql { Row }
import time { Date }
import server/db { Tx }
import server/row
import ../access { Planner }
import ../inventory { Status }
import ../refunds { Grade }
import ./amounts { Count, OnOrder }
import ./delays { Cohort, Sales }
import ./supply { Graded, Stock, Tally }

// How many of the family's cores are alike in these three ways.
data Pile is Row { status: Status, grade: Grade?, is_from_dealer: Bool, count: Count }

pub fn read_stock(edit tx: Tx, planner: Planner, family_id: Int) -> Stock {
  piles = tx.all<Pile>("""
    select status, grade, dealer_id is not null as is_from_dealer, count(*) as count
    from {access.all_cores(planner.staff)}
    where family_id = {family_id} group by status, grade, is_from_dealer
    """)

  Stock { all: tally_of(piles), from_dealers: tally_of(piles.filter(pile => pile.is_from_dealer)) }
}

fn tally_of(piles: [Pile]) -> Tally {
  Tally {
    ungraded: count_of(piles, :arrived, none),
    good: graded_as(piles, :good),
    damaged: graded_as(piles, :damaged),
    scrap: count_of(piles, :scrapped, :scrap),
  }
}

fn count_of(piles: [Pile], status: Status, grade: Grade?) -> Count {
  piles.filter(pile => pile.status == status and pile.grade == grade).sum(pile => pile.count)
}

fn graded_as(piles: [Pile], grade: Grade) -> Graded {
  Graded {
    waiting: count_of(piles, :awaiting_rebuild, grade),
    rebuilt: count_of(piles, :rebuilt, grade),
    failed: count_of(piles, :failed, grade),
  }
}

// A deposit whose core is scrap stays in the history just as it was before that core came, so scrap
// can't move the delays. It only loses its days left, since it can't get another core.
//
// A sale is only after `today` if another copy of the server has already seen midnight, or
// TIME_ZONE has just been moved west.
pub fn read_history(edit tx: Tx, planner: Planner, family_id: Int, today: Date) -> List<Cohort> {
  tx.all<Cohort>("""
    select count(*) as count,
      coalesce(back_on, least(expires_on, {today})) - sold_on as days_out,
      back_on is not null as counts_as_back,
      core_id is not null and grade is null as is_ungraded,
      case when core_id is null and expires_on > {today}
        then expires_on - {today}::date else 0 end as days_left
    from (
      select *, case when grade is distinct from 'scrap' then arrived_on end as back_on
      from {access.with_cores(access.all_deposits(planner.staff))}) sale
    where family_id = {family_id} and sold_on <= {today}
    group by days_out, counts_as_back, is_ungraded, days_left
    """)
}

pub fn read_sales(edit tx: Tx, planner: Planner, family_id: Int, today: Date) -> List<Sales> {
  tx.all<Sales>("""
    select count(*) as count, least(expires_on, {today}) - sold_on as days_open,
      greatest(expires_on - {today}::date, 0) as days_left
    from {access.all_deposits(planner.staff)}
    where family_id = {family_id} and sold_on <= {today}
    group by days_open, days_left
    """)
}

pub data Orders is Row { on_order: OnOrder, overdue: Int }

// This sees the same moment as `read_stock`, so no delivery's cores are in both.
pub fn read_orders(
  edit tx: Tx,
  planner: Planner,
  family_id: Int,
  today: Date,
  through: Date,
) -> Orders {
  row.required(tx.one<Orders>("""
    select coalesce(sum(outstanding) filter (where due_on >= {today}), 0) as on_order,
      coalesce(sum(outstanding) filter (where due_on < {today}), 0) as overdue
    from {access.all_purchases(planner.staff)}
    where family_id = {family_id} and due_on <= {through}
    """))
}
