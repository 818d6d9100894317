// Reads a reply, or checks what it says.
import json
import server/scenarios { Reply }
import ./calls { admin, cores_of }

pub fn deposit_of(core: Reply) -> Int? { core.json_at("deposit_id").to_int() }

// The cores that a delivery booked in, or with a `status` of 200, those that were taken back.
pub fn core_ids(reply: Reply, status: Int = 201) -> List<Int> {
  expect reply.status() == status
  json.try_decode<List<Int>>(reply.json_at("core_ids")) else panic("those aren't ids")
}

pub fn number_at(reply: Reply, path: Str) -> F64 {
  reply.json_at(path).to_float() else panic("{path} isn't a number")
}

// Each value is spelled as in the JSON, so text has its quotes.
pub fn expect_fields(reply: Reply, fields: [(Str, Str)]) {
  for (path, value) in fields { expect (path, reply.json_at(path)) == (path, value) }
}

pub fn expect_conflict(reply: Reply, code: Str) {
  expect reply.status() == 409 and reply.text_at("code") == code
}

pub fn expect_invalid(reply: Reply, field: Str) {
  expect (field, reply.status()) == (field, 400) and reply.text_at("field") == field
}

// Reads a purchase back, with its cores.
pub fn expect_purchase(id: Int, status: Str, received: Int, outstanding: Int) {
  expect_fields(admin().get("/purchases/{id}"), [
    ("status", json.quote(status)),
    ("received", "{received}"),
    ("outstanding", "{outstanding}"),
  ])
  expect cores_of(id).size == received
}
