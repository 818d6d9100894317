// Who may do what, and what a dealer can learn of others.
import server/access_test { Customer }
import server/scenarios { Reply, anonymous }
import server/test_db
import server/two_worlds
import ../main { with_server }
import ./support/business { graded_core, open_business, send_back }
import ./support/calls {
  Person, add_family, add_part, add_person, admin, close, correct, deliver, inspect, move_due,
  order, rebuild, register, sell, take_back,
}
import ./support/days { day_at }
import ./support/replies { core_ids, expect_invalid }

with main

test "each job's routes refuse every other role" {
  with_server(() => {
    for role in ["dealer", "clerk", "inspector", "workshop", "planner"] {
      client = add_person(role, role).client
      for (job, reply) in [
        ("admin", client.post("/accounts", "")),
        ("admin", client.post("/accounts/99/token", "")),
        ("clerk", client.post("/families", "")),
        ("clerk", client.put("/families/1/terms", "")),
        ("clerk", client.post("/parts", "")),
        ("clerk", client.post("/deposits", "")),
        ("clerk", client.post("/cores/1/arrival", "")),
        ("clerk", client.put("/cores/1/arrival", "")),
        ("clerk", client.post("/purchases/1/deliveries", "")),
        ("clerk", client.post("/purchases/1/take-back", "")),
        ("dealer", client.post("/cores", "")),
        ("dealer", client.delete("/cores/1")),
        ("inspector", client.post("/cores/1/inspection", "")),
        ("workshop", client.post("/cores/1/rebuild", "")),
        ("planner", client.get("/families/1/forecast")),
        ("planner", client.post("/purchases", "")),
        ("planner", client.put("/purchases/1/due", "")),
        ("planner", client.post("/purchases/1/close", "")),
      ] {
        expect (reply.status() == 403) == (role != job)
      }
    }
  })
}

fn with_catalog(scene: fn()) {
  with_server(() => {
    _ = add_part(admin(), "P-100", add_family(admin(), "Pumps").int_at("id"))
    scene()
  })
}

fn set_up_dealer(name: Str) -> Customer {
  dealer = add_person(name, "dealer")
  for i in 0..2 { _ = sell(dealer, "{name} sale {i}") }
  _ = rebuild(graded_core(dealer, "{name} rebuilt", "good"), true)
  _ = register(dealer, "{name} on the way")
  _ = correct(send_back(dealer, "{name} mistyped", "2016-12-01").int_at("id"), "2026-12-01")
  _ = move_due(order("bought beside {name}", 9).int_at("id"), day_at(9))
  _ = deliver(order("delivered beside {name}", 999).int_at("id"), 1)
  mistyped = order("mistyped beside {name}", 99).int_at("id")
  _ = deliver(mistyped, 99)
  _ = take_back(mistyped, 1)
  _ = close(order("closed beside {name}", 9).int_at("id"))
  for list in ["/cores", "/deposits"] {
    _ = dealer.client.get("{list}?after={dealer.client.get("{list}?limit=1").text_at("next")}")
  }

  Customer {
    people: [dealer.client],
    staff: [admin()],
    staff_only: [
      "/accounts/*",
      "POST /families",
      "PUT /families/:id/terms",
      "POST /parts",
      "POST /deposits",
      "/families/:id/forecast",
      "/cores/:id/arrival",
      "/cores/:id/inspection",
      "/cores/:id/rebuild",
      "/purchases/*",
    ],
    never_changes: [
      ([dealer.client], "select * from deposit"),
      ([dealer.client], "select * from core where status <> 'registered'"),
    ],
  }
}

// This finds each route by itself, including any that's added later.
test "each route keeps dealers apart" {
  set_time_limit(5m)
  access_test.run(
    with_catalog,
    set_up_dealer,
    [:shared("GET /families"), :shared("GET /parts")],
    read_rows: test_db.rows,
  )
}

// Bo has an open deposit, a core with none, and a return on the way, which Ann's could be mixed
// with.
fn add_outsider() -> Person {
  bo = add_person("bo", "dealer")
  _ = sell(bo, "open", "2027-02-10")
  _ = graded_core(bo, "waiting", "good", "2027-01-15")
  _ = register(bo, "coming")
  bo
}

// Sells a part, and takes its core back as far as the inspection.
fn trade(dealer: Person, reference: Str, grade: Str, part_number: Str, paid_cents: Int) -> Reply {
  _ = sell(dealer, reference, part_number: part_number, paid_cents: paid_cents)
  inspect(send_back(dealer, reference, "2027-02-15", part_number).int_at("id"), grade)
}

test "a dealer can't tell that another has any records" {
  set_time_limit(5m)
  two_worlds.run(
    with_server,
    worlds => {
      (ann, bo) = (open_business().ann, add_outsider())
      _ = worlds.secretly(owner: ann.client, outsiders: [bo.client, anonymous()], () => {
        _ = register(ann, "on the way")
        trade(ann, "secret", "good", "P-100", 12_345)
      })

      worlds.also_get(["/cores?limit=1", "/deposits?limit=1", "/cores?settled_on=2027-03-01"])
    },

    // Ids are counted across dealers, so a new core's id shows how many others there are
    // (NOTES.md).
    except: ["POST /cores"],
  )
}

test "a dealer can't tell that any cores were bought" {
  set_time_limit(5m)
  two_worlds.run(
    with_server,
    worlds => {
      _ = open_business()
      bo = add_outsider()
      _ = worlds.secretly(owner: admin(), outsiders: [bo.client], () => {
        inspect(core_ids(deliver(order("secret", 3).int_at("id"), 2, "2027-02-15"))[0], "good")
      })

      worlds.also_get(["/cores?purchase_id=1", "/cores?status=arrived", "/deposits?status=open"])
    },
    except: ["POST /cores"],  // As above.
  )
}

test "a dealer's own returns and sales don't show what another's records hold" {
  set_time_limit(5m)
  two_worlds.run(with_server, worlds => {
    (ann, bo) = (open_business().ann, add_outsider())
    _ = worlds.secretly_either(
      owner: ann.client,
      outsiders: [bo.client, anonymous()],
      () => trade(ann, "secret", "good", "P-100", 12_345),
      () => trade(ann, "another", "scrap", "M-7", 999),
    )

    expect register(bo, "secret").status() == 201 and sell(bo, "secret").status() == 201
  })
}

test "a dealer who uses another's idempotency key doesn't get their reply" {
  with_server(() => {
    for dealer in [open_business().ann, add_person("bo", "dealer")] {
      keyed = Person { ..dealer, client: dealer.client.with_header("idempotency-key", "k") }
      first = register(keyed, "r1")
      expect first.int_at("dealer_id") == dealer.id and register(keyed, "r1").body == first.body
    }
  })
}

// The access test can't try these routes in this way, since each works only once.
test "a dealer can't date, grade or rebuild their own core, even when that's its next step" {
  with_server(() => {
    ann = open_business().ann
    _ = sell(ann, "a")
    core = register(ann, "r1").int_at("id")
    for (step, body) in [
      ("arrival", `{"arrived_on":"2027-02-01"}`),
      ("inspection", `{"grade":"good"}`),
      ("rebuild", `{"survived":true}`),
    ] {
      rows = test_db.rows("select * from core")
      expect ann.client.post("/cores/{core}/{step}", body).status() == 403
      expect test_db.rows("select * from core") == rows
      expect admin().post("/cores/{core}/{step}", body).status() == 200
    }

    for (field, value) in [
      ("arrived_on", `"2027-02-01"`),
      ("grade", `"good"`),
      ("dealer_id", "1"),
    ] {
      body = "\{\"reference\":\"r2\",\"part_number\":\"P-100\",\"{field}\":{value}}"
      expect_invalid(ann.client.post("/cores", body), field)
    }
  })
}
