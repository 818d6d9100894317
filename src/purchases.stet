// A planner records the cores that they've ordered from elsewhere, and a clerk books them in,
// or takes back those that were booked in by mistake.
import error
import json { Json }
import sql { Row }
import time { Date }
import server/db { Page, Tx }
import server/http { Created, Staff }
import server/row
import server/row_ids { Id }
import server/verbs { Verbs }
import ./access { Clerk, Planner, Purchases }
import ./catalog
import ./inputs { Day, Label, StrictQuery, Paged, Paging }

pub fn add_routes(edit router: http.Router<Text>) {
  router.read("GET /purchases", list_purchases)
  router.query("GET /purchases/:id", show_purchase)
  router.change("POST /purchases", order)
  router.change("PUT /purchases/:id/due", set_due_date)
  router.change("POST /purchases/:id/close", close)
  router.change("POST /purchases/:id/deliveries", record_delivery)
  router.change("POST /purchases/:id/take-back", take_back)
}

type Quantity = Int where 1 <= it <= 10_000

type Status = open | received | closed
Status is Json
Status is Row

// The database works out `outstanding` and `status`.
data Purchase is Json, Row {
  id: Id<Purchases>,
  reference: Text,
  part_number: Text,
  family_id: Int,
  quantity: Int,
  due_on: Date,
  received: Int,
  outstanding: Int,
  status: Status,
}

data Filter is http.Query { family_id: Int? = none, status: Status? = none }

fn list_purchases(
  staff: Staff<Text>,
  _: StrictQuery<Paged<Filter>>,
  filter: Filter,
  paging: Paging,
) -> Page<Purchase> {
  var rows = access.all_purchases(staff).read_only()
  if filter.family_id is some(id) { rows = rows.where("family_id = {id}") }
  if filter.status is some(status) { rows = rows.where("status = {status}") }
  db.page<Purchase>(rows, "id", paging.page())
}

fn show_purchase(staff: Staff<Text>, edit tx: Tx, id: Int) -> Purchase {
  error.found(tx.find<Purchase>(access.all_purchases(staff), id))
}

data NewPurchase is Json { reference: Label, part_number: Label, quantity: Quantity, due_on: Day }

fn order(planner: Planner, edit tx: Tx, new: NewPurchase) -> Created<Purchase> {
  family = catalog.family_of_part(edit tx, new.part_number)
  purchase = tx.execute_one<Purchase>("""
    insert into {access.all_purchases(planner.staff)}
      (reference, part_number, family_id, quantity, due_on)
    values ({new.reference}, {new.part_number}, {family.id}, {new.quantity}, {new.due_on})
    on conflict (reference) do nothing returning *
    """)
    else fail error.conflict("A purchase has that reference.", code: "reference_taken")

  Created(purchase)
}

// Changes to one purchase take turns, so each sees what the last one left outstanding.
fn lock_purchase(edit tx: Tx, staff: Staff<Text>, id: Int) -> Purchase {
  error.found(tx.find_for_update<Purchase>(access.all_purchases(staff), id))
}

fn lock_open_purchase(edit tx: Tx, staff: Staff<Text>, id: Int) -> Purchase {
  purchase = lock_purchase(edit tx, staff, id)
  if purchase.status != :open {
    fail error.conflict("That purchase has all come, or is closed.", code: "not_open")
  }

  purchase
}

data DueDate is Json { due_on: Day }

fn set_due_date(planner: Planner, edit tx: Tx, id: Int, due: DueDate) -> Purchase {
  purchase = lock_open_purchase(edit tx, planner.staff, id)
  moved = Purchase { ..purchase, due_on: due.due_on }
  tx.save(access.all_purchases(planner.staff), purchase, moved)
  moved
}

// Gives up what's outstanding. The cores that have come stay.
fn close(planner: Planner, edit tx: Tx, id: Int) -> Purchase {
  _ = lock_open_purchase(edit tx, planner.staff, id)
  row.required(
    tx.execute_one<Purchase>(
      "update {access.all_purchases(planner.staff)} set is_closed = true where id = {id} returning *"
    )
  )
}

// The cores that were booked in, or taken back.
data CoreIds is Json { core_ids: List<Int> }

data Delivery is Json { quantity: Quantity, arrived_on: Day? = none }

fn record_delivery(clerk: Clerk, edit tx: Tx, id: Int, delivery: Delivery) -> Created<CoreIds> {
  arrived_on = inputs.today_or_earlier("arrived_on", delivery.arrived_on)
  purchase = lock_open_purchase(edit tx, clerk.staff, id)
  if delivery.quantity > purchase.outstanding {
    fail error.conflict("That's more than is outstanding.", code: "over_delivery")
  }

  received = purchase.received + delivery.quantity
  tx.save(access.all_purchases(clerk.staff), purchase, Purchase { ..purchase, received })
  core_ids = tx.execute_all<Int>("""
    insert into {access.all_cores(clerk.staff)}
      (purchase_id, part_number, family_id, arrived_on, status)
    select {id}, {purchase.part_number}, {purchase.family_id}, {arrived_on}::date, 'arrived'
    from generate_series(1, {delivery.quantity})
    returning id
    """)

  Created(CoreIds { core_ids })
}

data TakeBack is Json { quantity: Quantity }

// A grade is final, so this only removes cores that have none.
fn take_back(clerk: Clerk, edit tx: Tx, id: Int, wanted: TakeBack) -> CoreIds {
  purchase = lock_purchase(edit tx, clerk.staff, id)
  ungraded = access.all_cores(clerk.staff).where("purchase_id = {id} and grade is null")

  // Deliveries take turns, so a later one has higher ids. An inspector only locks the core, so
  // these are locked too, and one that's graded meanwhile is passed over for the next.
  core_ids = tx.all<Int>(
    "select id from {ungraded} order by id desc limit {wanted.quantity} for update"
  ).reversed()
  if core_ids.size < wanted.quantity {
    fail error.conflict("That purchase doesn't have so many ungraded cores.", code: "too_many")
  }

  tx.must_change("delete from {ungraded} where id >= {core_ids[0]}")
  received = purchase.received - wanted.quantity
  tx.save(access.all_purchases(clerk.staff), purchase, Purchase { ..purchase, received })
  CoreIds { core_ids }
}
