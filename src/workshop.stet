// The workshop records which cores survive rebuilding.
import error
import json { Json }
import server/db { Tx }
import server/http
import server/verbs { Verbs }
import ./access { Workshop }
import ./inventory { Core, Status }
import ./settling

pub fn add_routes(edit router: http.Router<Text>) {
  router.change("POST /cores/:id/rebuild", record_rebuild)
}

fn require_awaiting_rebuild(status: Status) {
  match status {
    :awaiting_rebuild => {}
    :registered | :arrived => fail error.conflict("That core isn't graded.", code: "not_graded")
    :scrapped => fail error.conflict("That core is scrap.", code: "scrapped")
    :rebuilt | :failed => fail error.conflict("That core has a result.", code: "already_recorded")
  }
}

data Rebuild is Json { survived: Bool }

// A core that fails here keeps its refund.
fn record_rebuild(workshop: Workshop, edit tx: Tx, id: Int, rebuild: Rebuild) -> Core {
  (lock, core) = settling.lock_core(edit tx, workshop.staff, id)
  require_awaiting_rebuild(core.status)

  finished = Core { ..core, status: if rebuild.survived { :rebuilt } else { :failed } }
  tx.save(lock.cores(), core, finished)
  finished
}
