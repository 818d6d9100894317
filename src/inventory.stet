// Every core that's on record, whether a dealer returned it or it was bought. Staff can follow all
// of them, and a dealer their own.
import error
import json { Json }
import sql { Row }
import time { Date }
import server/db { Page, Tx }
import server/http { MaybeStaff }
import server/row_ids { Id }
import server/verbs { Verbs }
import ./access { Cores }
import ./inputs { Day, StrictQuery, Paged, Paging }
import ./refunds { Grade }

pub fn add_routes(edit router: http.Router<Text>) {
  router.read("GET /cores", list_cores)
  router.query("GET /cores/:id", show_core)
}

pub type Status = registered | arrived | scrapped | awaiting_rebuild | rebuilt | failed
pub Status is Json
pub Status is Row

// A core has either a dealer and their reference, or a purchase.
pub data Core is Row {
  id: Id<Cores>,
  dealer_id: Int?,
  reference: Text?,
  purchase_id: Int?,
  part_number: Text,
  family_id: Int,
  status: Status,
  arrived_on: Date?,
  deposit_id: Int?,
  grade: Grade?,
  refund_cents: Int?,
  settled_on: Date?,
}

pub Core is Json { writes_null = true }

data Filter is http.Query {
  dealer_id: Int? = none,
  purchase_id: Int? = none,
  family_id: Int? = none,
  status: Status? = none,
  reference: Text? = none,
  settled_on: Day? = none,
}

fn list_cores(
  user: MaybeStaff<Text>,
  _: StrictQuery<Paged<Filter>>,
  filter: Filter,
  paging: Paging,
) -> Page<Core> {
  var rows = access.visible_cores(user)
  if filter.dealer_id is some(id) { rows = rows.where("dealer_id = {id}") }
  if filter.purchase_id is some(id) { rows = rows.where("purchase_id = {id}") }
  if filter.family_id is some(id) { rows = rows.where("family_id = {id}") }
  if filter.status is some(status) { rows = rows.where("status = {status}") }
  if filter.reference is some(reference) { rows = rows.where("reference = {reference}") }
  if filter.settled_on is some(day) { rows = rows.where("settled_on = {day}") }
  db.page<Core>(rows, "id", paging.page())
}

fn show_core(user: MaybeStaff<Text>, edit tx: Tx, id: Int) -> Core {
  error.found(tx.find<Core>(access.visible_cores(user), id))
}

pub fn already_arrived() -> error.Error {
  error.conflict("That core has already arrived.", code: "already_arrived")
}

pub fn not_arrived() -> error.Error {
  error.conflict("That core hasn't arrived.", code: "not_arrived")
}
