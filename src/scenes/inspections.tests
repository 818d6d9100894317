// Grades, and the refunds that follow from them.
import ../main { with_server }
import ./support/business { Business, graded_core, open_business, send_back }
import ./support/calls { admin, inspect, sell, set_terms, usual_terms }
import ./support/days { skip_days }
import ./support/replies { expect_fields, expect_invalid }

with main

test "a refund follows the core's grade, and the terms at the time of the sale" {
  with_server(() => {
    Business { pumps, ann, .. } = open_business()
    for reference in ["a", "b", "c"] { _ = sell(ann, reference, paid_cents: 10_001) }
    expect admin().put("/families/{pumps}/terms", usual_terms.replace("50", "10")).status() == 200

    for (grade, cents) in [("good", 10_001), ("damaged", 5_000), ("scrap", 0)] {
      core = send_back(ann, grade, "2027-02-01").int_at("id")
      expect inspect(core, grade).int_at("refund_cents") == cents
    }

    expect inspect(send_back(ann, "extra", "2027-02-01").int_at("id"), "good")
        .json_at("refund_cents")
      == "null"
    expect ann.client.get("/cores?settled_on=2027-03-01").int_at("items.size") == 3
  })
}

test "scrap earns what its deposit's terms promised, whether it's graded before or after" {
  with_server(() => {
    Business { pumps, ann, .. } = open_business()
    set_terms(pumps, 90, 50, 20)
    _ = sell(ann, "a")
    set_terms(pumps, 90, 50, 5)
    expect inspect(send_back(ann, "r1", "2027-02-01").int_at("id"), "scrap").int_at("refund_cents")
      == 8_000

    _ = inspect(send_back(ann, "r2", "2027-02-01").int_at("id"), "scrap")
    expect sell(ann, "b").int_at("refund_cents") == 2_000
  })
}

test "the smallest and the largest deposits are settled, and a cent more is refused" {
  with_server(() => {
    ann = open_business().ann
    for (paid_cents, refund) in [(0, "0"), (1_000_000_000_000, "500000000000")] {
      id = sell(ann, "{paid_cents}", paid_cents: paid_cents).int_at("id")
      _ = graded_core(ann, "{paid_cents}", "damaged")
      expect_fields(admin().get("/deposits/{id}"), [
        ("status", `"settled"`),
        ("refund_cents", refund),
      ])
    }

    expect_invalid(sell(ann, "more", paid_cents: 1_000_000_000_001), "paid_cents")
  })
}

test "a core that arrived on the last day is refunded a year later, though another overtook it" {
  with_server(() => {
    ann = open_business().ann
    _ = sell(ann, "a", expires_on: "2027-03-01")
    first = send_back(ann, "r1", "2027-03-01").int_at("id")
    second = send_back(ann, "r2", "2027-03-01").int_at("id")
    expect inspect(second, "good").json_at("refund_cents") == "null"

    skip_days(366)
    expect_fields(inspect(first, "good"), [
      ("refund_cents", "40000"),
      ("settled_on", `"2028-03-01"`),
    ])
  })
}

test "a graded core is refunded as soon as its deposit is recorded" {
  with_server(() => {
    ann = open_business().ann
    core = inspect(send_back(ann, "r1", "2027-02-01").int_at("id"), "damaged").int_at("id")
    expect sell(ann, "a").text_at("status") == "settled"
    expect ann.client.get("/cores/{core}").int_at("refund_cents") == 20_000
  })
}

test "a deposit shows whether it's open, expired, matched or settled" {
  with_server(() => {
    ann = open_business().ann
    expect sell(ann, "a", expires_on: "2027-03-01").text_at("status") == "open"
    skip_days(1)
    expect ann.client.get("/deposits?status=open").int_at("items.size") == 0
    expect ann.client.get("/deposits?status=expired").int_at("items.size") == 1

    // The core came yesterday, and is only booked in today.
    core = send_back(ann, "r1", "2027-03-01").int_at("id")
    expect ann.client.get("/deposits?status=matched").int_at("items.0.core_id") == core
    _ = inspect(core, "damaged")
    expect ann.client.get("/deposits?status=settled").int_at("items.0.refund_cents") == 20_000
  })
}
