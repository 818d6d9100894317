// Booking a core in, and correcting its date or part.
import json
import ../main { with_server }
import ./support/business { Business, graded_core, open_business, send_back }
import ./support/calls {
  add_person, admin, correct, deliver, forecast, inspect, order, rebuild, receive, register, sell,
}
import ./support/days { day_at, skip_days }
import ./support/replies { core_ids, deposit_of, expect_conflict, expect_fields, expect_invalid }

with main

// ## A first arrival

test "a core takes its own dealer's deposit that's nearest expiry, from any part in its family" {
  with_server(() => {
    (ann, bo) = (open_business().ann, add_person("bo", "dealer"))
    later = sell(ann, "later", expires_on: "2027-06-01").int_at("id")
    sooner = sell(ann, "sooner", expires_on: "2027-02-10", part_number: "P-200").int_at("id")
    _ = sell(ann, "expired", expires_on: "2027-01-31")
    _ = sell(ann, "not yet sold", sold_on: "2027-02-02", expires_on: "2027-02-03")
    _ = sell(ann, "a motor", expires_on: "2027-02-01", part_number: "M-7")
    _ = sell(bo, "another dealer's", expires_on: "2027-02-01")

    expect deposit_of(send_back(ann, "r1", "2027-02-01")) == sooner
    expect deposit_of(send_back(ann, "r2", "2027-02-01")) == later
    expect deposit_of(send_back(ann, "r3", "2027-02-01")) is none
  })
}

test "a core arrives once, and is matched as the part that it really is" {
  with_server(() => {
    ann = open_business().ann
    pump = sell(ann, "pump").int_at("id")
    motor = sell(ann, "motor", part_number: "M-7").int_at("id")
    core = register(ann, "r1").int_at("id")
    expect_invalid(receive(core, "2027-03-02"), "arrived_on")
    expect ann.client.post("/cores/{core}/arrival", "\{}").status() == 403

    arrived = admin().post("/cores/{core}/arrival", `{"part_number":"M-7"}`)
    expect deposit_of(arrived) == motor and arrived.text_at("arrived_on") == "2027-03-01"
    expect_conflict(receive(core, "2027-02-01"), "already_arrived")
    expect_conflict(ann.client.delete("/cores/{core}"), "already_arrived")

    other = register(ann, "r2").int_at("id")
    expect_invalid(admin().post("/cores/{other}/arrival", `{"part_number":"X-1"}`), "part_number")
    corrected = admin().post("/cores/{other}/arrival", `{"part_number":"P-200"}`)
    expect corrected.text_at("part_number") == "P-200" and deposit_of(corrected) == pump
  })
}

test "a deposit that's recorded late goes to the first core that arrived in time for it" {
  with_server(() => {
    ann = open_business().ann
    ids = ["2027-01-20", "2027-01-10", "2026-12-31"].map(
      day => send_back(ann, day, day).int_at("id")
    )
    deposit = sell(ann, "a").int_at("id")
    expect ids.map(id => deposit_of(admin().get("/cores/{id}"))) == [none, some(deposit), none]
  })
}

// ## Corrections

test "a core whose arrival was mistyped gets its refund once the date is put right" {
  with_server(() => {
    (ann, cleo) = (open_business().ann, add_person("cleo", "clerk").client)
    deposit = sell(ann, "a", day_at(-200), day_at(-20)).int_at("id")
    core = graded_core(ann, "r1", "damaged", "2017-01-08")
    mistyped = rebuild(core, true)

    late = correct(core, day_at(-19), clerk: cleo)
    expect late.status() == 200 and deposit_of(late) is none
    expect late.body == mistyped.body.replace("2017-01-08", day_at(-19))

    skip_days(1)
    in_time = correct(core, day_at(-20), clerk: cleo)
    expect_fields(in_time, [
      ("deposit_id", "{deposit}"),
      ("refund_cents", "20000"),
      ("arrived_on", json.quote(day_at(-20))),
      ("settled_on", json.quote(day_at(1))),
      ("status", `"rebuilt"`),
      ("grade", `"damaged"`),
    ])

    expect_conflict(correct(core, day_at(-21), clerk: cleo), "already_matched")
    expect ann.client.get("/cores/{core}").body == in_time.body
  })
}

test "only a clerk corrects an arrival, of a core that has come, to a day that it could have" {
  with_server(() => {
    ann = open_business().ann
    _ = sell(ann, "a")
    mistyped = send_back(ann, "r1", "2017-01-08")
    core = mistyped.int_at("id")

    for reply in [
      correct(core, day_at(1)),
      correct(core, "1969-12-31"),
      admin().put("/cores/{core}/arrival", "\{}"),
      admin().put("/cores/{core}/arrival", `{"arrived_on":null}`),
    ] {
      expect_invalid(reply, "arrived_on")
    }

    for client in [ann.client, add_person("ines", "inspector").client] {
      expect correct(core, "2027-01-08", clerk: client).status() == 403
    }

    expect_conflict(correct(register(ann, "r2").int_at("id"), "2027-01-08"), "not_arrived")
    expect correct(999, "2027-01-08").status() == 404
    expect ann.client.get("/cores/{core}").body == mistyped.body

    expect correct(core, "2017-01-08").body == mistyped.body
    for day in ["1970-01-01", day_at(0)] { expect correct(core, day).text_at("arrived_on") == day }
  })
}

test "a corrected core takes the free deposit nearest expiry, and never another core's" {
  with_server(() => {
    ann = open_business().ann
    ids = ["2027-03-20", "2027-03-05", "2027-03-10"].map(
      day => sell(ann, day, expires_on: day).int_at("id")
    )
    core = send_back(ann, "came first", "2017-01-08").int_at("id")
    second = inspect(send_back(ann, "came second", "2027-02-01").int_at("id"), "good")
    expect deposit_of(second) == ids[1]

    corrected = correct(core, "2027-01-08")
    expect deposit_of(corrected) == ids[2] and corrected.json_at("refund_cents") == "null"
    expect admin().get("/cores/{second.int_at("id")}").body == second.body
    expect inspect(core, "good").int_at("refund_cents") == 40_000
  })
}

test "a core that was booked in under the wrong part gets its refund once that's put right" {
  with_server(() => {
    Business { pumps, motors, ann } = open_business()
    deposit = sell(ann, "a", day_at(-10)).int_at("id")
    core = inspect(send_back(ann, "r1", day_at(-3), "M-7").int_at("id"), "damaged").int_at("id")
    _ = rebuild(core, true)

    corrected = correct(core, part_number: "P-100")
    expect corrected.status() == 200
    expect_fields(corrected, [
      ("part_number", `"P-100"`),
      ("family_id", "{pumps}"),
      ("arrived_on", json.quote(day_at(-3))),
      ("status", `"rebuilt"`),
      ("grade", `"damaged"`),
      ("deposit_id", "{deposit}"),
      ("refund_cents", "20000"),
      ("settled_on", json.quote(day_at(0))),
    ])
    expect forecast(pumps, "demand=1").json_at("workshop_results") == `{"good":0,"damaged":1}`
    expect_conflict(forecast(motors, "demand=1"), "no_history")

    for part_number in ["M-7", "P-200"] {
      expect_conflict(correct(core, part_number: part_number), "already_matched")
    }

    expect ann.client.get("/cores/{core}").body == corrected.body
  })
}

test "a correction keeps whichever of the date and the part isn't sent, and both if it's refused" {
  with_server(() => {
    Business { pumps, ann, .. } = open_business()
    deposit = sell(ann, "a", day_at(-200), day_at(-20)).int_at("id")
    first = send_back(ann, "r1", day_at(0), "M-7").int_at("id")
    mistyped = send_back(ann, "r2", day_at(0), "M-7")
    second = mistyped.int_at("id")

    late = correct(first, part_number: "P-100")
    expect late.status() == 200 and late.int_at("family_id") == pumps and deposit_of(late) is none
    expect correct(first, day_at(-19)).body == late.body.replace(day_at(0), day_at(-19))

    for body in ["\{}", `{"arrived_on":null,"part_number":null}`] {
      expect_invalid(admin().put("/cores/{second}/arrival", body), "arrived_on")
    }

    expect_invalid(correct(second, day_at(-1), "X-1"), "part_number")
    expect_invalid(correct(second, day_at(1), "P-100"), "arrived_on")
    expect ann.client.get("/cores/{second}").body == mistyped.body

    in_time = correct(second, day_at(-20), "P-100")
    expect deposit_of(in_time) == deposit and in_time.json_at("refund_cents") == "null"
    expect_conflict(correct(register(ann, "r3").int_at("id"), part_number: "M-7"), "not_arrived")
  })
}

test "a bought core's part can't be corrected, though its date can" {
  with_server(() => {
    _ = open_business()
    core = core_ids(deliver(order("a", 1).int_at("id"), 1))[0]
    before = admin().get("/cores/{core}").body
    for part_number in ["P-100", "P-200", "M-7", "X-1"] {
      expect_conflict(correct(core, part_number: part_number), "bought_core")
      expect_conflict(correct(core, day_at(-2), part_number), "bought_core")
    }

    expect admin().get("/cores/{core}").body == before
    expect correct(core, day_at(-1)).body == before.replace(day_at(0), day_at(-1))
  })
}

// ## Both

test "a core's state is checked before the date that's sent for it, and the date before the part" {
  with_server(() => {
    ann = open_business().ann
    _ = sell(ann, "a")
    registered = register(ann, "r1").int_at("id")
    matched = send_back(ann, "r2", day_at(0)).int_at("id")
    unmatched = send_back(ann, "r3", day_at(0)).int_at("id")
    bought = core_ids(deliver(order("a", 1).int_at("id"), 1))[0]
    both_wrong = json.object().put("arrived_on", day_at(1)).put("part_number", "X-1").finish()

    expect_invalid(admin().post("/cores/{registered}/arrival", both_wrong), "arrived_on")
    for core in [matched, unmatched, bought] {
      expect_conflict(admin().post("/cores/{core}/arrival", both_wrong), "already_arrived")
    }

    expect_conflict(admin().put("/cores/{registered}/arrival", both_wrong), "not_arrived")
    expect_conflict(admin().put("/cores/{matched}/arrival", both_wrong), "already_matched")
    expect_conflict(admin().put("/cores/{bought}/arrival", both_wrong), "bought_core")
    expect_invalid(admin().put("/cores/{unmatched}/arrival", both_wrong), "arrived_on")

    // An empty correction is refused before its core is looked for.
    expect admin().post("/cores/999/arrival", "\{}").status() == 404
    expect_invalid(admin().put("/cores/999/arrival", "\{}"), "arrived_on")
  })
}

test "a null date is today in a first arrival, and the stored date in a correction" {
  with_server(() => {
    ann = open_business().ann
    coming = register(ann, "r1", "M-7").int_at("id")
    arrived = admin().post("/cores/{coming}/arrival", `{"arrived_on":null,"part_number":null}`)
    expect arrived.status() == 200
    expect_fields(arrived, [("part_number", `"M-7"`), ("arrived_on", json.quote(day_at(0)))])

    here = send_back(ann, "r2", day_at(-3), "M-7").int_at("id")
    corrected = admin().put("/cores/{here}/arrival", `{"arrived_on":null,"part_number":"M-7"}`)
    expect corrected.status() == 200 and corrected.text_at("arrived_on") == day_at(-3)
  })
}
