// A dealer registers each core before sending it back, and can follow it from there.
import error
import json { Json }
import sql { Row }
import time { Date }
import server/db { Page, Tx }
import server/http { Created, MaybeStaff }
import server/row
import server/row_ids { Id }
import server/verbs { Verbs }
import ./access { Cores, Dealer }
import ./catalog
import ./inputs { Day, Label, Only, Paged, Paging }
import ./refunds { Grade }

pub fn add_routes(edit router: http.Router<Text>) {
  router.read("GET /cores", list_cores)
  router.query("GET /cores/:id", show_core)
  router.change("POST /cores", register)
  router.change("DELETE /cores/:id", withdraw)
}

pub type Status = registered | arrived | scrapped | awaiting_rebuild | rebuilt | failed
pub Status is Json
pub Status is Row

// A core has either a dealer and their reference, or a purchase.
pub data Core is Row {
  id: Id<Cores>,
  dealer_id: Int?,
  reference: Text?,
  purchase_id: Int?,
  part_number: Text,
  family_id: Int,
  status: Status,
  arrived_on: Date?,
  deposit_id: Int?,
  grade: Grade?,
  refund_cents: Int?,
  settled_on: Date?,
}

pub Core is Json { writes_null = true }

data Filter is http.Query {
  dealer_id: Int? = none,
  purchase_id: Int? = none,
  family_id: Int? = none,
  status: Status? = none,
  reference: Text? = none,
  settled_on: Day? = none,
}

fn list_cores(
  user: MaybeStaff<Text>,
  _: Only<Paged<Filter>>,
  filter: Filter,
  paging: Paging,
) -> Page<Core> {
  var rows = access.visible_cores(user)
  if filter.dealer_id is some(id) { rows = rows.where("dealer_id = {id}") }
  if filter.purchase_id is some(id) { rows = rows.where("purchase_id = {id}") }
  if filter.family_id is some(id) { rows = rows.where("family_id = {id}") }
  if filter.status is some(status) { rows = rows.where("status = {status}") }
  if filter.reference is some(reference) { rows = rows.where("reference = {reference}") }
  if filter.settled_on is some(day) { rows = rows.where("settled_on = {day}") }
  db.page<Core>(rows, "id", paging.page())
}

fn show_core(user: MaybeStaff<Text>, edit tx: Tx, id: Int) -> Core {
  error.found(tx.find<Core>(access.visible_cores(user), id))
}

// This is all that limits how much a dealer can store. Requests that overlap may pass it by a few.
const max_cores_on_the_way = 10_000

data NewCore is Json { reference: Label, part_number: Label }

fn register(dealer: Dealer, edit tx: Tx, new: NewCore) -> Created<Core> {
  cores = access.own_cores(dealer)
  family = catalog.family_of_part(edit tx, new.part_number)

  on_the_way = row.required(tx.one<Int>("select count(*) from {cores} where status = 'registered'"))
  if on_the_way >= max_cores_on_the_way {
    fail error.conflict("Too many of your cores haven't arrived yet.", code: "too_many_returns")
  }

  core = tx.execute_one<Core>("""
    insert into {cores} (reference, part_number, family_id)
    values ({new.reference}, {new.part_number}, {family.id})
    on conflict (dealer_id, reference) do nothing returning *
    """)
    else fail error.conflict("That return is already registered.", code: "reference_taken")

  Created(core)
}

fn withdraw(dealer: Dealer, edit tx: Tx, id: Int) {
  cores = access.own_cores(dealer)
  core = error.found(tx.find_for_update<Core>(cores, id))
  if core.status != :registered { fail already_arrived() }
  tx.delete(cores, core)
}

pub fn already_arrived() -> error.Error {
  error.conflict("That core has already arrived.", code: "already_arrived")
}

pub fn not_arrived() -> error.Error {
  error.conflict("That core hasn't arrived.", code: "not_arrived")
}
