// An inspector grades each core that has arrived, which decides its refund.
import error
import json { Json }
import server/db { Tx }
import server/http
import server/verbs { Verbs }
import ./access { Inspector }
import ./inventory { Core, Status }
import ./refunds { Grade }
import ./settling

pub fn add_routes(edit router: http.Router<Text>) {
  router.change("POST /cores/:id/inspection", inspect)
}

table status_after(grade: Grade) -> Status {
  :good or :damaged => :awaiting_rebuild
  :scrap            => :scrapped
}

data Inspection is Json { grade: Grade }

fn inspect(inspector: Inspector, edit tx: Tx, id: Int, inspection: Inspection) -> Core {
  (lock, core) = settling.lock_core(edit tx, inspector.staff, id)
  if core.status == :registered { fail inventory.not_arrived() }
  if core.grade is not none {
    fail error.conflict("That core is already graded.", code: "already_graded")
  }

  graded = Core { ..core, status: status_after(inspection.grade), grade: inspection.grade }
  settling.save_and_settle(edit tx, lock, core, graded)
}
