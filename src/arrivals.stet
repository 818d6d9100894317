// A clerk records the day that each core arrives, which is when it's matched to a deposit.
import error
import json { Json }
import server/db { Tx }
import server/http
import server/verbs { Verbs }
import ./access { Clerk }
import ./catalog
import ./inputs { Day, Label }
import ./returns { Core }
import ./settling

pub fn add_routes(edit router: http.Router<Text>) {
  router.change("POST /cores/:id/arrival", record_arrival)
  router.change("PUT /cores/:id/arrival", correct_arrival)
}

// `part_number` is for a core that isn't the part that its dealer registered.
data Arrival is Json { arrived_on: Day? = none, part_number: Label? = none }

fn record_arrival(clerk: Clerk, edit tx: Tx, id: Int, arrival: Arrival) -> Core {
  (lock, core) = settling.lock_core(edit tx, clerk.staff, id)
  if core.status != :registered { fail returns.already_arrived() }

  arrived_on = inputs.today_or_earlier("arrived_on", arrival.arrived_on)
  part_number = arrival.part_number else core.part_number
  family_id = catalog.family_of_part(edit tx, part_number).id.value
  tx.save(lock.cores(), core, Core { ..core, status: :arrived, arrived_on, part_number, family_id })

  settling.match_waiting_cores(edit tx, lock, family_id, arrived_on, arrived_on)
  lock.read_core(edit tx, id)
}

data Correction is Json { arrived_on: Day? = none, part_number: Label? = none }

// A match is final, so only a core with no deposit can be given another date or part.
fn correct_arrival(clerk: Clerk, edit tx: Tx, id: Int, correction: Correction) -> Core {
  if correction == Correction {} {
    fail inputs.invalid("arrived_on", "is needed, unless part_number is sent")
  }

  (lock, core) = settling.lock_core(edit tx, clerk.staff, id)
  if core.status == :registered { fail returns.not_arrived() }
  if core.deposit_id is not none {
    fail error.conflict("That core already has a deposit.", code: "already_matched")
  }

  if core.purchase_id is not none and correction.part_number is not none {
    fail error.conflict("A bought core is of its purchase's part.", code: "bought_core")
  }

  arrived_on = match correction.arrived_on {
    some(day) => inputs.today_or_earlier("arrived_on", day)
    none => core.arrived_on else panic("it has arrived")
  }

  part_number = correction.part_number else core.part_number
  family_id = catalog.family_of_part(edit tx, part_number).id.value
  tx.save(lock.cores(), core, Core { ..core, arrived_on, part_number, family_id })

  settling.match_waiting_cores(edit tx, lock, family_id, arrived_on, arrived_on)
  lock.read_core(edit tx, id)
}
