// Ordering cores from a supplier, and booking in their deliveries.
import ../main { with_server }
import ./support/business { Business, open_business }
import ./support/calls {
  add_person, admin, all_items, close, cores_of, correct, deliver, inspect, move_due, order,
  rebuild, receive, register, sell,
}
import ./support/days { day_at }
import ./support/replies {
  core_ids, expect_conflict, expect_fields, expect_invalid, expect_purchase,
}

with main

test "a purchase is saved as it was sent, and only staff can read it" {
  with_server(() => {
    Business { motors, ann, .. } = open_business()
    saved = order("PO-1", 24, "2027-05-30", "M-7", add_person("pia", "planner").client)
    expect saved.status() == 201
    expect_fields(saved, [
      ("reference", `"PO-1"`),
      ("part_number", `"M-7"`),
      ("family_id", "{motors}"),
      ("quantity", "24"),
      ("due_on", `"2027-05-30"`),
      ("received", "0"),
      ("outstanding", "24"),
      ("status", `"open"`),
    ])

    path = "/purchases/{saved.int_at("id")}"
    for role in ["clerk", "inspector", "workshop", "planner"] {
      staff = add_person(role, role).client
      expect staff.get(path).body == saved.body
      expect staff.get("/purchases").json_at("items.0") == saved.body
    }

    expect ann.client.get(path).status() == 403 and ann.client.get("/purchases").status() == 403
    expect admin().get("/purchases/999").status() == 404
  })
}

test "an order is recorded once, for 1 to 10,000 of a known part, due on any day" {
  with_server(() => {
    _ = open_business()
    undated = `{"reference":"a","part_number":"P-100","quantity":1}`
    for (field, reply) in [
      ("quantity", order("a", 0)),
      ("quantity", order("a", 10_001)),
      ("part_number", order("a", 1, part_number: "X-1")),
      ("due_on", admin().post("/purchases", undated)),
      ("due_on", order("a", 1, "1969-12-31")),
    ] {
      expect_invalid(reply, field)
    }

    expect order("a", 1, "1970-01-01").status() == 201
    expect order("A", 10_000, "9999-12-31").status() == 201
    expect_conflict(order("a", 2, part_number: "M-7"), "reference_taken")
  })
}

test "a planner can move a purchase's date until they close it" {
  with_server(() => {
    _ = open_business()
    pia = add_person("pia", "planner").client
    (saved, other) = (order("a", 24, day_at(90)), order("b", 5))
    id = saved.int_at("id")

    moved = move_due(id, day_at(-1), pia)
    expect moved.status() == 200 and moved.body == saved.body.replace(day_at(90), day_at(-1))
    expect move_due(id, day_at(-1)).body == moved.body
    expect_invalid(move_due(id, "1969-12-31"), "due_on")
    expect_invalid(pia.put("/purchases/{id}/due", "\{}"), "due_on")
    expect pia.get("/purchases/{id}").body == moved.body

    closed = close(id, pia)
    expect closed.status() == 200
    expect_fields(closed, [("status", `"closed"`), ("received", "0"), ("outstanding", "0")])
    for reply in [move_due(id, day_at(1)), close(id)] { expect_conflict(reply, "not_open") }
    expect_conflict(order("a", 24), "reference_taken")
    expect all_items(pia, "/purchases") == [closed.body, other.body]
    expect move_due(999, day_at(1)).status() == 404 and close(999).status() == 404
  })
}

test "deliveries add arrived cores of the purchase's part, until it has all come" {
  with_server(() => {
    motors = open_business().motors
    cleo = add_person("cleo", "clerk").client
    id = order("a", 5, day_at(30), "M-7").int_at("id")

    first = core_ids(deliver(id, 2, day_at(-3), cleo))
    expect_purchase(id, "open", received: 2, outstanding: 3)
    expect_fields(cleo.get("/cores/{first[1]}"), [
      ("purchase_id", "{id}"),
      ("dealer_id", "null"),
      ("reference", "null"),
      ("part_number", `"M-7"`),
      ("family_id", "{motors}"),
      ("status", `"arrived"`),
      ("arrived_on", `"2027-02-26"`),
    ])

    expect_conflict(deliver(id, 4), "over_delivery")
    expect_purchase(id, "open", received: 2, outstanding: 3)

    rest = core_ids(deliver(id, 3))
    expect cleo.get("/cores/{rest[0]}").text_at("arrived_on") == day_at(0)
    expect cores_of(id) == first + rest
    for reply in [deliver(id, 1), move_due(id, day_at(1)), close(id)] {
      expect_conflict(reply, "not_open")
    }

    expect_purchase(id, "received", received: 5, outstanding: 0)
  })
}

test "a delivery is of 1 to 10,000 cores, on a day that it could have come" {
  with_server(() => {
    _ = open_business()
    id = order("a", 10_000).int_at("id")
    for (field, reply) in [
      ("quantity", deliver(id, 0)),
      ("quantity", deliver(id, 10_001)),
      ("arrived_on", deliver(id, 1, day_at(1))),
      ("arrived_on", deliver(id, 1, "1969-12-31")),
    ] {
      expect_invalid(reply, field)
    }

    expect deliver(999, 1).status() == 404
    expect_purchase(id, "open", received: 0, outstanding: 10_000)
  })
}

test "a delivery's date is checked before whether its purchase is open" {
  with_server(() => {
    _ = open_business()
    id = close(order("a", 9).int_at("id")).int_at("id")
    expect_invalid(deliver(id, 1, day_at(1)), "arrived_on")
    expect_conflict(deliver(id, 1, day_at(0)), "not_open")
  })
}

test "a bought core is graded, rebuilt and corrected, but takes no deposit and is no dealer's" {
  with_server(() => {
    ann = open_business().ann
    _ = sell(ann, "before", day_at(-9))
    id = order("a", 1).int_at("id")
    core = core_ids(deliver(id, 1))[0]
    expect_conflict(receive(core, day_at(0)), "already_arrived")
    expect inspect(core, "good").text_at("status") == "awaiting_rebuild"
    expect rebuild(core, true).text_at("status") == "rebuilt"
    expect correct(core, day_at(-1)).text_at("arrived_on") == day_at(-1)

    _ = sell(ann, "after", day_at(-5))
    expect all_items(ann.client, "/deposits", "status=open&").size == 2
    expect_fields(admin().get("/cores/{core}"), [
      ("deposit_id", "null"),
      ("refund_cents", "null"),
      ("settled_on", "null"),
    ])

    expect all_items(ann.client, "/cores").is_empty() and cores_of(id, ann.client).is_empty()
    expect ann.client.get("/cores/{core}").status() == 404
    expect ann.client.delete("/cores/{core}").status() == 404
    expect register(ann, "r1").json_at("purchase_id") == "null" and cores_of(id) == [core]
  })
}
