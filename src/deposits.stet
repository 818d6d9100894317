// A clerk records the deposit that a dealer paid on each rebuilt part.
import error
import json { Json }
import sql { Row }
import time { Date }
import server/db { Page, Tx }
import server/http { Created, MaybeStaff }
import server/row
import server/row_ids { Id }
import server/verbs { Verbs }
import ./access { Clerk, Deposits }
import ./accounts
import ./catalog
import ./inputs { Day, Label, StrictQuery, Paged, Paging }
import ./refunds { Cents, Percent }
import ./settling

pub fn add_routes(edit router: http.Router<Text>) {
  router.read("GET /deposits", list_deposits)
  router.query("GET /deposits/:id", show_deposit)
  router.change("POST /deposits", record_deposit)
}

// A deposit is `matched` from its core's arrival until that core is graded.
type Status = open | expired | matched | settled
Status is Json
Status is Row

data Deposit is Row {
  id: Id<Deposits>,
  dealer_id: Int,
  reference: Text,
  part_number: Text,
  family_id: Int,
  paid_cents: Cents,
  sold_on: Date,
  expires_on: Date,
  damaged_refund_percent: Percent,
  scrap_refund_percent: Percent,
  status: Status,
  core_id: Int?,
  refund_cents: Int?,
}

Deposit is Json { writes_null = true }

fn with_status(deposits: sql.Rows<Deposits>) -> sql.Rows<Deposit> {
  """
    select *,
      case when refund_cents is not null then 'settled'
        when core_id is not null then 'matched'
        when expires_on < {inputs.today()} then 'expired'
        else 'open' end as status
    from {access.with_cores(deposits)}
    """
}

data Filter is http.Query { dealer_id: Int? = none, family_id: Int? = none, status: Status? = none }

fn list_deposits(
  user: MaybeStaff<Text>,
  _: StrictQuery<Paged<Filter>>,
  filter: Filter,
  paging: Paging,
) -> Page<Deposit> {
  var rows = with_status(access.visible_deposits(user))
  if filter.dealer_id is some(id) { rows = rows.where("dealer_id = {id}") }
  if filter.family_id is some(id) { rows = rows.where("family_id = {id}") }
  if filter.status is some(status) { rows = rows.where("status = {status}") }
  db.page<Deposit>(rows, "id", paging.page())
}

fn show_deposit(user: MaybeStaff<Text>, edit tx: Tx, id: Int) -> Deposit {
  error.found(tx.find<Deposit>(with_status(access.visible_deposits(user)), id))
}

data NewDeposit is Json {
  dealer_id: Int,
  reference: Label,
  part_number: Label,
  paid_cents: Cents,
  sold_on: Day? = none,
  expires_on: Day? = none,
}

fn record_deposit(clerk: Clerk, edit tx: Tx, new: NewDeposit) -> Created<Deposit> {
  accounts.require_dealer(edit tx, clerk.staff, new.dealer_id)
  family = catalog.family_of_part(edit tx, new.part_number)
  sold_on = inputs.today_or_earlier("sold_on", new.sold_on)
  expires_on = new.expires_on
    else sold_on.plus_days(family.terms.return_days)
    else panic("return_days is at most a century")
  if expires_on < sold_on { fail inputs.invalid("expires_on", "is before the sale") }

  lock = settling.lock_dealer(edit tx, clerk.staff, new.dealer_id)
  require_new_sale(edit tx, clerk, new.dealer_id, new.reference)
  id = row.required(tx.execute_one<Int>("""
    insert into {access.deposits_to_add(clerk)} (dealer_id, reference, part_number, family_id,
      paid_cents, sold_on, expires_on, damaged_refund_percent, scrap_refund_percent)
    values ({new.dealer_id}, {new.reference}, {new.part_number}, {family.id},
      {new.paid_cents}, {sold_on}, {expires_on}, {family.terms.damaged_refund_percent},
      {family.terms.scrap_refund_percent})
    returning id
    """))

  // The paperwork may be behind, so the core may be here already.
  settling.match_waiting_cores(edit tx, lock, family.id.value, sold_on, expires_on)

  rows = with_status(access.all_deposits(clerk.staff))
  Created(row.required(tx.find<Deposit>(rows, id)))
}

const blanks: Sql = "' ' || chr(9) || chr(10) || chr(13)"

// Call this under the dealer's lock. It compares references just as the index `deposit_by_sale`
// does, so that Postgres can use that.
fn require_new_sale(edit tx: Tx, clerk: Clerk, dealer_id: Int, reference: Str) {
  is_taken = row.required(tx.one<Bool>("""
    select count(*) > 0 from {access.all_deposits(clerk.staff)}
    where dealer_id = {dealer_id}
      and lower(btrim(reference, {blanks}) collate "C")
        = lower(btrim({reference}, {blanks}) collate "C")
    """))
  if is_taken {
    fail error.conflict("That sale is already recorded.", code: "reference_taken")
  }
}
