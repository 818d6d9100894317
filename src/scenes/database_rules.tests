// The database refuses a write that breaks a rule, even one that no route would send.
import sql
import server/db { Db }
import server/test_db
import ../main { with_server }
import ./support/business { Business, graded_core, open_business, send_back }
import ./support/calls {
  Person, add_person, close, deliver, inspect, order, rebuild, register, sell,
}
import ./support/replies { deposit_of }

with main

fn expect_refused(rule: Str, statement: sql.Statement) {
  with db.Pool = db.new_pool(), Db = test_db.of_scene() {
    db.transaction(tx => tx.execute(statement)) catch e {
      expect e.operator_message().contains(rule)
      return
    }
  }

  panic("{rule} didn't refuse the write")
}

test "the database refuses a write that breaks a rule, whoever sends it" {
  with_server(() => {
    // Each reference begins with the id that its row gets.
    (ann, bo) = (open_business().ann, add_person("bo", "dealer"))
    _ = sell(ann, "1: settled")
    _ = graded_core(ann, "1: settled", "scrap")
    _ = sell(ann, "2: matched")
    _ = send_back(ann, "2: matched", "2027-02-01")
    _ = graded_core(ann, "3: unmatched", "good")
    _ = send_back(ann, "4: unmatched", "2027-02-01")
    _ = sell(ann, "3: expired", expires_on: "2027-01-31")
    _ = sell(bo, "4: another dealer's")
    _ = sell(ann, "5: a motor", part_number: "M-7")

    expect_refused("first_admin_has_no_token", "update account set token_hash = 'a' where id = 1")
    expect_refused("deposit_matched_once", "update core set deposit_id = 1 where id = 4")
    expect_refused("core_arrived_in_time", "update core set deposit_id = 3 where id = 4")
    expect_refused(
      "core_arrived_in_time",
      "update core set arrived_on = '2026-12-31', deposit_id = 3 where id = 4",
    )
    expect_refused("same_dealer_and_family", "update core set deposit_id = 4 where id = 4")
    expect_refused("same_dealer_and_family", "update core set deposit_id = 5 where id = 4")
    expect_refused("match_is_final", "update core set deposit_id = null where id = 2")
    expect_refused("refund_is_final", "update core set refund_cents = 1 where id = 1")
    expect_refused("deposit_is_final", "update deposit set paid_cents = 1 where id = 2")
    expect_refused("returned_or_graded_core_is_kept", "delete from core where id = 1")
    expect_refused("scrap_stays_scrap", "update core set status = 'rebuilt' where id = 1")
    expect_refused(
      "grade_is_final",
      "update core set grade = 'good', status = 'rebuilt' where id = 1",
    )
    expect_refused(
      "settled_when_ready",
      "update core set refund_cents = 1, settled_on = arrived_on where id = 3",
    )
    expect_refused(
      "refund_within_deposit",
      """
        update core
        set grade = 'good', status = 'rebuilt', refund_cents = 40001, settled_on = arrived_on
        where id = 2
        """,
    )
  })
}

test "the database keeps an arrival, a workshop result and a deposit as they were recorded" {
  with_server(() => {
    Business { motors, ann, .. } = open_business()
    bo = add_person("bo", "dealer")
    _ = sell(ann, "1: settled")
    _ = rebuild(graded_core(ann, "1: rebuilt", "good"), true)
    _ = rebuild(graded_core(ann, "2: failed", "good"), false)
    _ = send_back(ann, "3: unmatched", "2027-02-01")
    _ = register(ann, "4: on the way")
    _ = sell(ann, "2: expired", expires_on: "2027-01-31")

    expect_refused(
      "date_and_part_are_final_once_matched",
      "update core set arrived_on = '2027-02-02' where id = 1",
    )
    expect_refused(
      "date_and_part_are_final_once_matched",
      "update core set arrived_on = null, status = 'registered' where id = 3",
    )
    expect_refused(
      "date_and_part_are_final_once_matched",
      "update core set part_number = 'P-200' where id = 1",
    )
    expect_refused(
      "same_dealer_and_family",
      "update core set part_number = 'M-7', family_id = {motors} where id = 1",
    )
    expect_refused("part_number_family_id_fkey", "update core set part_number = 'M-7' where id = 3")
    expect_refused("core_keeps_its_source", "update core set dealer_id = {bo.id} where id = 3")
    expect_refused("core_keeps_its_source", "update core set dealer_id = {bo.id} where id = 4")

    for (id, status) in [
      (1, "failed"),
      (1, "awaiting_rebuild"),
      (2, "rebuilt"),
      (2, "awaiting_rebuild"),
    ] {
      expect_refused(
        "workshop_result_is_final",
        "update core set status = {status} where id = {id}",
      )
    }

    expect_refused(
      "settlement_date_is_final",
      "update core set settled_on = '2027-02-02' where id = 1",
    )
    expect_refused("deposit_is_kept", "delete from deposit where id = 2")
  })
}

test "the database keeps what was ordered, and never reopens a closed purchase" {
  with_server(() => {
    _ = open_business()
    _ = order("1: open", 5)
    _ = close(order("2: closed", 5).int_at("id"))

    rule = "purchase_is_final_but_for_take_backs"
    expect_refused(rule, "update purchase set quantity = 6 where id = 1")
    expect_refused(rule, "update purchase set reference = 'a' where id = 1")
    expect_refused(rule, "update purchase set part_number = 'P-200' where id = 1")
    expect_refused(rule, "update purchase set is_closed = false where id = 2")
    expect_refused(rule, "update purchase set due_on = '2027-04-01' where id = 2")
  })
}

fn insert_bought_core(purchase: Int?, part_number: Str, family: Int) -> sql.Statement {
  """
    insert into core (purchase_id, part_number, family_id, arrived_on, status)
    values ({purchase}, {part_number}, {family}, '2027-02-01', 'arrived')
    """
}

test "the database keeps a bought core from dealers, deposits and refunds, and to its order" {
  with_server(() => {
    Business { pumps, ann, .. } = open_business()
    _ = sell(ann, "1: free")
    _ = deliver(order("1: partly here", 3).int_at("id"), 2)
    _ = order("2: to come", 3)
    _ = inspect(2, "good")

    expect_refused("returned_or_bought", "update core set deposit_id = 1 where id = 1")
    expect_refused("returned_or_bought", "update core set dealer_id = {ann.id} where id = 1")
    expect_refused("returned_or_bought", insert_bought_core(none, "P-100", pumps))
    expect_refused(
      "settled_when_ready",
      "update core set refund_cents = 1, settled_on = arrived_on where id = 2",
    )
    expect_refused(
      "core_keeps_its_source",
      "update core set purchase_id = null, dealer_id = {ann.id}, reference = 'a' where id = 1",
    )
    expect_refused("core_keeps_its_source", "update core set purchase_id = 2 where id = 1")
    expect_refused("same_part_as_purchase", insert_bought_core(1, "P-200", pumps))
    expect_refused("same_part_as_purchase", "update core set part_number = 'P-200' where id = 1")

    expect_refused("received_within_order", "update purchase set received = 4 where id = 1")
    expect_refused("received_counts_its_cores", insert_bought_core(1, "P-100", pumps))
    for received in [1, 3] {
      expect_refused(
        "received_counts_its_cores",
        "update purchase set received = {received} where id = 1",
      )
    }
  })
}

test "the database lets only ungraded bought cores go, and a finished purchase only lose cores" {
  with_server(() => {
    ann = open_business().ann
    _ = deliver(order("1: received", 4).int_at("id"), 4)
    _ = deliver(order("2: closed", 4).int_at("id"), 2)
    _ = close(2)
    for (core, grade) in [(1, "scrap"), (2, "good"), (3, "good")] { _ = inspect(core, grade) }
    _ = rebuild(3, true)
    _ = send_back(ann, "7: unmatched", "2027-02-01")

    // These lower `received` too, so that it's no other rule that refuses them.
    for core in [1, 2, 3, 7] {
      expect_refused(
        "returned_or_graded_core_is_kept",
        """
          with gone as (delete from core where id = {core} returning purchase_id)
          update purchase set received = received - 1 where id = (select purchase_id from gone)
          """,
      )
    }

    for (core, due_on, is_closed) in [
      (4, "2027-04-01", false),
      (4, "2027-03-01", true),
      (6, "2027-04-01", true),
      (6, "2027-03-01", false),
    ] {
      expect_refused(
        "purchase_is_final_but_for_take_backs",
        """
          with gone as (delete from core where id = {core} returning purchase_id)
          update purchase
          set received = received - 1, due_on = {due_on}::text::date, is_closed = {is_closed}
          where id = (select purchase_id from gone)
          """,
      )
    }

    expect_refused(
      "purchase_is_final_but_for_take_backs",
      """
        with added as (
          insert into core (purchase_id, part_number, family_id, arrived_on, status)
          select id, part_number, family_id, due_on, 'arrived' from purchase where id = 2)
        update purchase set received = 3 where id = 2
        """,
    )
    expect_refused("received_counts_its_cores", "delete from core where id = 4")
    expect_refused("received_counts_its_cores", "update purchase set received = 3 where id = 1")
  })
}

fn insert_deposit(dealer: Person, family: Int, sold_on: Str, expires_on: Str) -> sql.Statement {
  """
    insert into deposit (dealer_id, reference, part_number, family_id, paid_cents, sold_on,
      expires_on, damaged_refund_percent, scrap_refund_percent)
    values ({dealer.id}, 'by hand', 'P-100', {family}, 40000, {sold_on}::text::date,
      {expires_on}::text::date, 50, 0)
    """
}

test "the database refuses another spelling of a sale" {
  with_server(() => {
    Business { pumps, ann, .. } = open_business()
    _ = sell(ann, " \tBy Hand\r\n")
    expect_refused("sale_is_recorded_once", insert_deposit(ann, pumps, "2027-01-01", "2027-02-01"))
  })
}

test "the database refuses to leave a core waiting beside a free deposit that it was in time for" {
  with_server(() => {
    Business { pumps, ann, .. } = open_business()
    _ = send_back(ann, "1: waiting", "2027-01-10")
    _ = register(ann, "2: on the way")
    _ = sell(ann, "1: free", "2027-02-01", "2027-02-10")

    for (sold_on, expires_on) in [("2027-01-01", "2027-01-10"), ("2027-01-10", "2027-01-20")] {
      expect_refused("no_core_waits_at_sale", insert_deposit(ann, pumps, sold_on, expires_on))
    }

    for day in ["2027-02-01", "2027-02-10"] {
      // For the first core that's a correction, and for the second an arrival.
      for id in [1, 2] {
        expect_refused(
          "no_core_waits_on_date_or_family",
          "update core set status = 'arrived', arrived_on = {day}::text::date where id = {id}",
        )
      }
    }

    motor = send_back(ann, "3: booked in as a motor", "2027-02-05", "M-7").int_at("id")
    expect_refused(
      "no_core_waits_on_date_or_family",
      "update core set part_number = 'P-100', family_id = {pumps} where id = {motor}",
    )

    // A day outside either end isn't in time, so these are saved, and nothing is matched.
    expect sell(ann, "too early", "2027-01-01", "2027-01-09").text_at("status") == "expired"
    expect sell(ann, "too late", "2027-01-11", "2027-01-20").text_at("status") == "expired"
    for day in ["2027-01-31", "2027-02-11"] { expect deposit_of(send_back(ann, day, day)) is none }
  })
}
