// A dealer registers each core before sending it back, and may withdraw it until it arrives.
import error
import json { Json }
import server/db { Tx }
import server/http { Created }
import server/row
import server/verbs { Verbs }
import ./access { Dealer }
import ./catalog
import ./inputs { Label }
import ./inventory { Core }

pub fn add_routes(edit router: http.Router<Text>) {
  router.change("POST /cores", register)
  router.change("DELETE /cores/:id", withdraw)
}

// This is all that limits how much a dealer can store. Requests that overlap may pass it by a few.
const max_cores_on_the_way = 10_000

data NewCore is Json { reference: Label, part_number: Label }

fn register(dealer: Dealer, edit tx: Tx, new: NewCore) -> Created<Core> {
  cores = access.own_cores(dealer)
  family = catalog.family_of_part(edit tx, new.part_number)

  on_the_way = row.required(tx.one<Int>("select count(*) from {cores} where status = 'registered'"))
  if on_the_way >= max_cores_on_the_way {
    fail error.conflict("Too many of your cores haven't arrived yet.", code: "too_many_returns")
  }

  core = tx.execute_one<Core>("""
    insert into {cores} (reference, part_number, family_id)
    values ({new.reference}, {new.part_number}, {family.id})
    on conflict (dealer_id, reference) do nothing returning *
    """)
    else fail error.conflict("That return is already registered.", code: "reference_taken")

  Created(core)
}

fn withdraw(dealer: Dealer, edit tx: Tx, id: Int) {
  cores = access.own_cores(dealer)
  core = error.found(tx.find_for_update<Core>(cores, id))
  if core.status != :registered { fail inventory.already_arrived() }
  tx.delete(cores, core)
}
