// Recording a deposit, and refusing a second for the same sale.
import sql
import server/db { Schema }
import server/test_db
import ../database
import ../database/tables
import ../main { with_server }
import ./support/business { open_business, send_back }
import ./support/calls {
  Person, add_family, add_part, add_person, admin, order, register, sell, set_terms, with_token,
}
import ./support/days { day_at }
import ./support/replies { deposit_of, expect_conflict, expect_fields, expect_invalid }

with main

test "a deposit expires by its family's terms, unless it has a date of its own" {
  with_server(() => {
    ann = open_business().ann
    expect sell(ann, "a").text_at("expires_on") == "2027-04-01"
    expect sell(ann, "b", expires_on: "2027-01-01").text_at("expires_on") == "2027-01-01"
  })
}

test "a deposit is saved as it was sent, dated today, and on its own family's terms" {
  with_server(() => {
    ann = open_business().ann
    terms = `{"return_days":30,"damaged_refund_percent":60,"scrap_refund_percent":15}`
    valves = add_family(admin(), "Valves", terms).int_at("id")
    _ = add_part(admin(), "V-1", valves)

    saved = sell(ann, "a", sold_on: none, part_number: "V-1", paid_cents: 12_345)
    expect_fields(saved, [
      ("dealer_id", "{ann.id}"),
      ("reference", `"a"`),
      ("part_number", `"V-1"`),
      ("family_id", "{valves}"),
      ("paid_cents", "12345"),
      ("sold_on", `"2027-03-01"`),
      ("expires_on", `"2027-03-31"`),
      ("damaged_refund_percent", "60"),
      ("scrap_refund_percent", "15"),
    ])

    set_terms(valves, 1, 2, 3)
    expect ann.client.get("/deposits/{saved.int_at("id")}").body == saved.body
  })
}

test "a sale is recorded once, and only if it could have happened" {
  with_server(() => {
    ann = open_business().ann
    expect sell(ann, "a", sold_on: "2027-03-01").status() == 201
    expect_conflict(sell(ann, "a"), "reference_taken")

    for (field, reply) in [
      ("sold_on", sell(ann, "b", sold_on: "2027-03-02")),
      ("sold_on", sell(ann, "b", sold_on: "0027-01-01")),
      ("expires_on", sell(ann, "b", expires_on: "2026-12-31")),
      ("part_number", sell(ann, "b", part_number: "X-1")),
      ("paid_cents", sell(ann, "b", paid_cents: -1)),
      ("dealer_id", sell(add_person("cleo", "clerk"), "b")),
    ] {
      expect_invalid(reply, field)
    }
  })
}

test "a sale's date is checked before whether its reference is taken" {
  with_server(() => {
    ann = open_business().ann
    _ = sell(ann, "a")
    expect_invalid(sell(ann, "A", day_at(1)), "sold_on")
  })
}

test "a reference has 1 to 100 characters, however many bytes they take" {
  with_server(() => {
    ann = open_business().ann
    expect sell(ann, "é".repeat(100)).status() == 201
    for size in [0, 101] { expect_invalid(sell(ann, "é".repeat(size)), "reference") }
  })
}

test "a sale isn't recorded again in other capitals, or with spaces around it" {
  with_server(() => {
    ann = open_business().ann
    expect sell(ann, "INV-1").status() == 201
    for twin in ["inv-1", "INV-1 ", " Inv-1"] {
      expect_conflict(sell(ann, twin), "reference_taken")
    }

    for other in ["INV-10", "INV 1"] { expect sell(ann, other).status() == 201 }
    expect sell(add_person("bo", "dealer"), "inv-1").status() == 201

    typed = sell(ann, "Ab-2 ").int_at("id")
    expect ann.client.get("/deposits/{typed}").text_at("reference") == "Ab-2 "
    expect_conflict(sell(ann, "AB-2"), "reference_taken")

    // Other references are compared exactly.
    for reference in ["INV-1", "inv-1", "INV-1 "] {
      expect register(ann, reference).status() == 201 and order(reference, 1).status() == 201
    }
  })
}

// Besides ASCII's letters and blanks, these have some that a looser comparison would take for them.
const pieces: List<Text> = [
  "t",
  "T",
  "k",
  "\u{212A}",
  "é",
  "É",
  "%",
  " ",
  "\t",
  "\n",
  "\r",
  "\u{A0}",
]

type Piece = Int where 0 <= it < 12
type Spelling = List<Piece> where 1 <= it.size <= 3
type Spellings = List<Spelling> where it.size <= 30

test "a deposit is refused just if its dealer has that sale under any spelling" (drawn: Spellings) {
  set_time_limit(5m)
  with_server(() => {
    ann = open_business().ann
    var sales = Set<Text>()
    for reference in pieces + drawn.map(spelling => spelling.map(at => pieces[at]).join("")) {
      sale = reference.trim().lower_ascii()
      if sales.has(sale) {
        expect_conflict(sell(ann, reference), "reference_taken")
      } else {
        expect sell(ann, reference).text_at("reference") == reference
      }

      sales.add(sale)
    }
  })
}

const stored_twins: Sql = """
  insert into account (name, role) values ('ann', 'dealer');
  insert into family (name, return_days, damaged_refund_percent, scrap_refund_percent)
  values ('Pumps', 180, 50, 0);
  insert into part (part_number, family_id) values ('P-100', 1);
  insert into deposit (dealer_id, reference, part_number, family_id, paid_cents, sold_on,
    expires_on, damaged_refund_percent, scrap_refund_percent)
  select 2, reference, 'P-100', 1, 40000, '2027-01-01', '2027-06-30', 50, 0
  from unnest(array['INV-1', 'inv-1']) reference
  """

// The database as it was in the last build that stored twin references.
fn steps_before_twins_were_refused() -> List<db.Step> {
  steps = database.Migrations.steps
  first_new =
    steps.find_where(step => step.statement() == tables.index_deposits_by_sale.statement())
  steps[..first_new else panic("that step has shipped")]
}

test "twin references that an earlier build stored stay, and each can take a core" {
  test_db.run(main.main, steps_before_twins_were_refused(), inserts: [stored_twins], () => {
    token = admin().post("/accounts/2/token", "").text_at("token")
    ann = Person { id: 2, client: with_token("ann", token) }
    for (id, reference) in [(1, "INV-1"), (2, "inv-1")] {
      expect ann.client.get("/deposits/{id}").text_at("reference") == reference
      expect deposit_of(send_back(ann, reference, "2027-02-01")) == id
    }

    expect_conflict(sell(ann, "Inv-1"), "reference_taken")
  })
}

test "a dealer sees only their own deposits" {
  with_server(() => {
    (ann, bo) = (open_business().ann, add_person("bo", "dealer"))
    id = sell(ann, "a").int_at("id")
    expect ann.client.get("/deposits/{id}").int_at("paid_cents") == 40_000
    expect bo.client.get("/deposits/{id}").status() == 404
    expect bo.client.get("/deposits?dealer_id={ann.id}").int_at("items.size") == 0
    expect admin().get("/deposits?dealer_id={ann.id}").int_at("items.size") == 1
  })
}
