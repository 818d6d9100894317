// The lists' filters and pages, and the parameters that a list or a forecast refuses.
import json
import server/scenarios { TestClient }
import ../main { with_server }
import ./support/business { Business, graded_core, open_business, send_back }
import ./support/calls {
  Person, add_person, admin, all_items, close, deliver, forecast, order, rebuild, register, sell,
}
import ./support/days { day_at, skip_days }
import ./support/replies { expect_invalid }

with main

// Returns a field as a query would spell it, or none if it's null.
fn query_value(item: Str, field: Str) -> Text? {
  value = json.parse(item).at(field).json()
  if value == "null" { none } else { value.replace(`"`, "") }
}

// Tries the filter with each value that the list has, so that there's one on either side of some.
fn expect_exact_filter(client: TestClient, path: Str, field: Str) {
  everything = all_items(client, path)
  values = Set.of(all_items(admin(), path).filter_map(item => query_value(item, field)))
  expect values.size >= 2
  for value in values {
    expect all_items(client, path, "{field}={value}&")
      == everything.filter(item => query_value(item, field) == value)
  }
}

// Gives a dealer a core and a deposit of each status, and refunds on two days.
fn add_every_status(dealer: Person) {
  for reference in ["a", "b", "c"] { _ = sell(dealer, reference) }
  _ = sell(dealer, "expired", expires_on: "2027-01-31")
  _ = sell(dealer, "open", part_number: "M-7")
  _ = register(dealer, "r", "M-7")
  _ = rebuild(graded_core(dealer, "r1", "good"), true)
  skip_days(1)
  _ = graded_core(dealer, "r2", "scrap")
  _ = send_back(dealer, "r3", "2027-02-01")
  _ = graded_core(dealer, "r4", "damaged")
  _ = rebuild(graded_core(dealer, "r5", "good"), false)
}

// Adds a purchase of each status, of pumps and of motors.
fn add_every_purchase() {
  for part_number in ["P-100", "M-7"] {
    _ = order("open {part_number}", 2, part_number: part_number)
    _ = close(order("closed {part_number}", 2, part_number: part_number).int_at("id"))
    _ = deliver(order("received {part_number}", 2, part_number: part_number).int_at("id"), 2)
  }
}

test "each filter gives just the rows that have its value" {
  with_server(() => {
    ann = open_business().ann
    for dealer in [ann, add_person("bo", "dealer")] { add_every_status(dealer) }
    add_every_purchase()
    for field in ["family_id", "status"] { expect_exact_filter(admin(), "/purchases", field) }

    for client in [admin(), ann.client] {
      expect_exact_filter(client, "/parts", "family_id")
      for field in ["dealer_id", "family_id", "status"] {
        expect_exact_filter(client, "/deposits", field)
        expect_exact_filter(client, "/cores", field)
      }

      for field in ["reference", "settled_on", "purchase_id"] {
        expect_exact_filter(client, "/cores", field)
      }
    }
  })
}

test "filters combine, and pages give each row once, in the order recorded" {
  with_server(() => {
    Business { pumps, ann, .. } = open_business()
    for dealer in [ann, add_person("bo", "dealer")] { add_every_status(dealer) }

    for (path, query, references) in [
      ("/cores", "dealer_id={ann.id}&family_id={pumps}&", "r1 r2 r3 r4 r5"),
      ("/cores", "settled_on=2027-03-02&", "r2 r1"),
      ("/cores", "settled_on=2027-03-02&dealer_id={ann.id}&", "r2"),
      ("/cores", "status=scrapped&reference=r1&", ""),
      ("/deposits", "dealer_id={ann.id}&family_id={pumps}&status=settled&", "a b"),
    ] {
      found = all_items(admin(), path, query, limit: 1)
      expect found.filter_map(item => query_value(item, "reference")).join(" ") == references
    }

    for (path, size) in [
      ("/accounts", 3),
      ("/families", 2),
      ("/parts", 3),
      ("/deposits", 10),
      ("/cores", 12),
    ] {
      ids = all_items(admin(), path, limit: 2).map(item => json.parse(item).at("id").int())
      expect ids == List.filled_by(size, at => at + 1)
    }
  })
}

test "a slip in a filter is refused, and doesn't list every refund again" {
  with_server(() => {
    Business { pumps, ann, .. } = open_business()
    for reference in ["a", "b"] { _ = sell(ann, reference) }
    settled = ["r1", "r2"].map(reference => graded_core(ann, reference, "good"))
    _ = send_back(ann, "r3", "2027-02-01")

    for (target, field) in [
      ("/cores?settled_on=", "settled_on"),
      ("/cores?settled=2027-01-01", "settled"),
      ("/cores?reference=", "reference"),
      ("/cores?status=", "status"),
      ("/deposits?reference=INV-1", "reference"),
      ("/accounts?role=dealer", "role"),
      ("/families?name=Pumps", "name"),
      ("/parts?family=1", "family"),
      ("/purchases?status=", "status"),
    ] {
      expect_invalid(admin().get(target), field)
    }

    expect_invalid(forecast(pumps, "demand=1&day=3"), "day")
    expect_invalid(forecast(pumps, "demand=1&sale=450"), "sale")

    todays = "/cores?family_id={pumps}&settled_on={day_at(0)}&limit=1&after="
    first = admin().get(todays)
    expect first.int_at("items.size") == 1 and first.int_at("items.0.id") == settled[0]
    expect admin().get(todays + first.text_at("next")).int_at("items.0.id") == settled[1]
  })
}

test "a list's limit and a forecast's days and demand are refused just past their ranges" {
  with_server(() => {
    pumps = open_business().pumps
    for limit in [0, 101] { expect_invalid(admin().get("/cores?limit={limit}"), "limit") }
    expect_invalid(forecast(pumps, "demand=1&days=36501"), "days")
    expect_invalid(forecast(pumps, "demand=1000000001"), "demand")
  })
}

// Each route that reads a query, and the parameters that README.md gives it.
const queries: List<(Str, Str)> = [
  ("/accounts?", "limit after"),
  ("/families?", "limit after"),
  ("/parts?", "limit after family_id"),
  ("/deposits?", "limit after dealer_id family_id status"),
  ("/cores?", "limit after dealer_id purchase_id family_id status reference settled_on"),
  ("/purchases?", "limit after family_id status"),
  ("/families/1/forecast?demand=5&", "demand days sales"),
]

// For each parameter, a value that changes the reply of any route that takes it.
fn telling_value(target: Str, name: Str) -> Text {
  match name {
    "after" => json.parse(admin().get("{target}limit=1").body).at("next").opt_text() else "1"
    "status" => if target == "/cores?" { "arrived" } else { "open" }
    "reference" => "r1"
    "settled_on" => day_at(0)
    else => "1"
  }
}

test "each parameter of a list or a forecast either changes the reply, or is refused by name" {
  set_time_limit(5m)
  with_server(() => {
    ann = open_business().ann
    add_every_status(ann)
    add_every_purchase()
    names = Set.of(queries.flat_map(((_, taken)) => taken.words().list()))

    for (usual_target, taken) in queries {
      usual = admin().get(usual_target)
      expect usual.status() == 200
      for name in names {
        target = if name == "demand" { usual_target.trim_suffix("demand=5&") } else { usual_target }
        value = telling_value(usual_target, name)
        is_taken = taken.words().has(name)

        // A name may be percent-encoded.
        for spelling in ["{name}", "%{name[0].hex(2)}{name[1..]}"] {
          reply = admin().get("{target}{spelling}={value}")
          if is_taken {
            expect reply.status() == 200 and reply.body != usual.body
          } else {
            expect_invalid(reply, name)
          }
        }

        for empty in ["{name}=", "{name}"] {
          reply = admin().get("{target}{empty}")
          if is_taken and name == "after" {
            expect reply.body == usual.body
          } else {
            expect_invalid(reply, name)
          }
        }

        if not is_taken { continue }
        for twice in ["{name}={value}&{name}={value}", "{name}=&{name}={value}"] {
          expect_invalid(admin().get("{target}{twice}"), name)
        }

        for slip in ["{name}s", "{name[..name.size - 1]}", name.upper_ascii()] {
          expect_invalid(admin().get("{target}{slip}={value}"), slip)
        }
      }
    }
  })
}
