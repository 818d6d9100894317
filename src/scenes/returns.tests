// A dealer registers and withdraws a return.
import ../main { with_server }
import ./support/business { open_business }
import ./support/calls { add_person, admin, register }
import ./support/replies { expect_conflict, expect_invalid }

with main

test "a dealer registers a return once, and only they can withdraw it" {
  with_server(() => {
    (ann, bo) = (open_business().ann, add_person("bo", "dealer"))
    id = register(ann, "r1").int_at("id")
    expect_conflict(register(ann, "r1"), "reference_taken")
    expect register(bo, "r1").status() == 201
    expect_invalid(register(ann, "r2", "X-1"), "part_number")
    expect register(add_person("cleo", "clerk"), "r1").status() == 403

    expect ann.client.get("/cores?status=registered&reference=r1").int_at("items.size") == 1
    expect admin().get("/cores?reference=r1").int_at("items.size") == 2
    expect bo.client.get("/cores/{id}").status() == 404
    expect bo.client.delete("/cores/{id}").status() == 404
    expect ann.client.delete("/cores/{id}").status() == 204
    expect ann.client.get("/cores/{id}").status() == 404
  })
}

test "a withdrawn return's reference can be used again, under a new id" {
  with_server(() => {
    ann = open_business().ann
    id = register(ann, "r1").int_at("id")
    expect ann.client.delete("/cores/{id}").status() == 204

    again = register(ann, "r1")
    expect again.status() == 201 and again.int_at("id") > id
  })
}
