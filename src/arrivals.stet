// A clerk records the day that each core arrives, which is when it's matched to a deposit.
import error
import json { Json }
import time { Date }
import server/db { Tx }
import server/http
import server/verbs { Verbs }
import ./access { Clerk }
import ./catalog
import ./inputs { Day, Label }
import ./inventory { Core, Status }
import ./settling { Lock }

pub fn add_routes(edit router: http.Router<Text>) {
  router.change("POST /cores/:id/arrival", record_arrival)
  router.change("PUT /cores/:id/arrival", correct_arrival)
}

// What a clerk sends, to record an arrival or to correct one. `part_number` is for a core that
// isn't the part that it's recorded as.
data Arrival is Json { arrived_on: Day? = none, part_number: Label? = none }

fn record_arrival(clerk: Clerk, edit tx: Tx, id: Int, arrival: Arrival) -> Core {
  (lock, core) = settling.lock_core(edit tx, clerk.staff, id)
  if core.status != :registered { fail inventory.already_arrived() }

  arrived_on = inputs.today_or_earlier("arrived_on", arrival.arrived_on)
  save_and_match(edit tx, lock, core, arrived_on, arrival.part_number)
}

// A match is final, so only a core with no deposit can be given another date or part.
fn correct_arrival(clerk: Clerk, edit tx: Tx, id: Int, correction: Arrival) -> Core {
  if correction == Arrival {} {
    fail inputs.invalid("arrived_on", "is needed, unless part_number is sent")
  }

  (lock, core) = settling.lock_core(edit tx, clerk.staff, id)
  if core.status == :registered { fail inventory.not_arrived() }
  if core.deposit_id is not none {
    fail error.conflict("That core already has a deposit.", code: "already_matched")
  }

  if core.purchase_id is not none and correction.part_number is not none {
    fail error.conflict("A bought core is of its purchase's part.", code: "bought_core")
  }

  arrived_on = match correction.arrived_on {
    some(day) => inputs.today_or_earlier("arrived_on", day)
    none => core.arrived_on else panic("it has arrived")
  }

  save_and_match(edit tx, lock, core, arrived_on, correction.part_number)
}

// Saves a core's arrival, in its part's family, and returns the core with any deposit that it gets.
fn save_and_match(
  edit tx: Tx,
  lock: Lock,
  core: Core,
  arrived_on: Date,
  new_part_number: Label?,
) -> Core {
  status: Status = if core.status == :registered { :arrived } else { core.status }
  part_number = new_part_number else core.part_number
  family_id = catalog.family_of_part(edit tx, part_number).id.value
  tx.save(lock.cores(), core, Core { ..core, status, arrived_on, part_number, family_id })

  settling.match_waiting_cores(edit tx, lock, family_id, arrived_on, arrived_on)
  lock.read_core(edit tx, core.id.value)
}
