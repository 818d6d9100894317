// Matches stored cores to stored deposits, and records their refunds. A match is made as soon as
// both are recorded, and is final, so nothing that an inspector does or delays can change it.
import error
import sql { Row }
import time { Date }
import server/db { Tx }
import server/http { Staff }
import server/row
import ./access { Cores }
import ./inputs
import ./inventory { Core }
import ./matching { Window }
import ./refunds { Payment }

// Staff's changes to one dealer's cores and deposits take turns. Otherwise a core and its deposit
// that were recorded at the same time could each miss the other. A bought core has no dealer and
// takes no deposit, so it's locked by itself.
pub check Lock { staff: Staff<Text>, scope: Scope }

type Scope = dealer(Int) | bought_core(Int)

pub fn lock_dealer(edit tx: Tx, staff: Staff<Text>, dealer_id: Int) -> Lock {
  _ = error.found(
    tx.one<Int>(
      "select id from {access.accounts_to_lock(staff)} where id = {dealer_id} for no key update"
    )
  )
  Lock { staff, scope: :dealer(dealer_id) }
}

// Locks a core and any dealer that it has, and returns the core as it is once they're locked.
pub fn lock_core(edit tx: Tx, staff: Staff<Text>, id: Int) -> (Lock, Core) {
  lock = match error.found(tx.find<Core>(access.all_cores(staff), id)).dealer_id {
    some(dealer_id) => lock_dealer(edit tx, staff, dealer_id)
    none => Lock { staff, scope: :bought_core(id) }
  }

  core = lock.read_core(edit tx, id)
  (lock, core)
}

pub fn Lock.cores(self) -> sql.Writable<Cores, sql.Everyone> {
  access.all_cores(@staff).where(match @scope {
    :dealer(id) => "dealer_id = {id}"
    :bought_core(id) => "id = {id}"
  })
}

// This locks the row too, since a dealer withdraws a return without the dealer's lock.
pub fn Lock.read_core(self, edit tx: Tx, id: Int) -> Core {
  error.found(tx.find_for_update<Core>(@cores(), id))
}

// Saves a core that has just been graded or matched. Whichever comes second settles its deposit.
pub fn save_and_settle(edit tx: Tx, lock: Lock, before: Core, take after: Core) -> Core {
  if after.deposit_id is some(deposit_id) and after.grade is some(grade) {
    deposits = access.all_deposits(lock.staff)
    payment = row.required(tx.one<Payment>("select * from {deposits} where id = {deposit_id}"))
    after.refund_cents = refunds.refund(payment, grade)
    after.settled_on = inputs.today()
  }

  tx.save(lock.cores(), before, after)
  after
}

data WaitingCore is Row { id: Int, arrived_on: Date }
data OpenDeposit is Row { id: Int, window: Window }

// Call this after recording a deposit, with its window, or a new or corrected arrival, with just
// that day. Every other pair that could match has already been made, so only the cores that arrived
// in those days and the deposits that were open on all of them are read. One of those lists has at
// most one row.
pub fn match_waiting_cores(edit tx: Tx, lock: Lock, family_id: Int, first: Date, last: Date) {
  :dealer(dealer_id) = lock.scope else return
  cores = tx.all<WaitingCore>("""
    select id, arrived_on from {lock.cores()}
    where family_id = {family_id} and deposit_id is null and arrived_on between {first} and {last}
    order by arrived_on, id
    """)
  if cores.is_empty() { return }

  deposits = tx.all<OpenDeposit>("""
    select id, sold_on, expires_on from {access.with_cores(access.all_deposits(lock.staff))}
    where dealer_id = {dealer_id} and family_id = {family_id}
      and sold_on <= {first} and expires_on >= {last} and core_id is null
    order by id
    """)

  chosen = matching.assign(cores.map(core => core.arrived_on), deposits.map(open => open.window))
  for position, waiting in cores {
    at = chosen[position] else continue
    core = lock.read_core(edit tx, waiting.id)
    _ = save_and_settle(edit tx, lock, core, Core { ..core, deposit_id: deposits[at].id })
  }
}
