// Searches for a request that breaks a rule, or gets a 500.
import server/access_test { Customer }
import server/db { Schema }
import server/db_rules
import server/request_search
import server/test_db
import ../database
import ../main
import ./support/business { graded_core, send_back }
import ./support/calls {
  add_family, add_part, add_person, admin, close, correct, deliver, inspect, move_due, order,
  rebuild, register, sell, set_terms, take_back,
}
import ./support/days { day_at }
import ./support/replies { core_ids }

with main

// These would slow every write, so only this search has them. A route that breaks one gets a 500.
const audit_rules: List<db.Step> = [
  db_rules.always(
    "audit_no_core_waits",
    "core",
    """
      deposit_id is not null or not exists (
        select 1 from deposit
        where deposit.dealer_id = core.dealer_id and deposit.family_id = core.family_id
          and core.arrived_on between deposit.sold_on and deposit.expires_on
          and not exists (select 1 from core other where other.deposit_id = deposit.id))
      """,
  ),
  db_rules.on_update(
    "audit_nearest_expiry",
    "core",
    """
      old.deposit_id is not null or not exists (
        select 1 from deposit taken, deposit free
        where taken.id = new.deposit_id
          and free.dealer_id = new.dealer_id and free.family_id = new.family_id
          and new.arrived_on between free.sold_on and free.expires_on
          and (free.expires_on, free.id) < (taken.expires_on, taken.id)
          and not exists (select 1 from core where core.deposit_id = free.id))
      """,
  ),
  db_rules.always(
    "audit_refund_follows_terms",
    "core",
    """
      refund_cents is null or refund_cents = (
        select paid_cents * case core.grade
          when 'good' then 100
          when 'damaged' then damaged_refund_percent
          else scrap_refund_percent end / 100
        from deposit where deposit.id = core.deposit_id)
      """,
  ),
]

fn with_audit(scene: fn()) {
  test_db.run(main.main, database.Migrations.steps + audit_rules, () => {
    pumps = add_family(admin(), "Pumps").int_at("id")
    _ = add_part(admin(), "P-100", pumps)
    set_terms(pumps, 90, 50, 20)
    scene()
  })
}

// Leaves deposits that compete, and a core at each step, for the admin and the dealer to go on
// with.
fn set_up_trade(name: Str) -> Customer {
  dealer = add_person(name, "dealer")
  for day in ["2027-03-20", "2027-03-05", "2027-03-10"] { _ = sell(dealer, day, "2027-01-01", day) }
  _ = rebuild(graded_core(dealer, "rebuilt", "damaged"), true)
  _ = graded_core(dealer, "graded", "good", "2026-12-01")
  _ = send_back(dealer, "arrived", "2027-02-01")
  _ = correct(send_back(dealer, "mistyped", "2016-12-01").int_at("id"), "2026-12-01")
  for i in 0..2 { _ = register(dealer, "on the way {i}") }
  _ = move_due(order("{name} open", 9).int_at("id"), day_at(9))
  _ = inspect(core_ids(deliver(order("{name} partly here", 9).int_at("id"), 2))[0], "good")
  mistyped = order("{name} mistyped", 4).int_at("id")
  _ = deliver(mistyped, 4)
  _ = take_back(mistyped, 1)
  _ = close(order("{name} closed", 9).int_at("id"))
  Customer { people: [admin(), dealer.client] }
}

// All 128 seeds take nine minutes.
type FewSeeds = request_search.Seed where it < 8

// This finds each route by itself, including any that's added later.
test "no request breaks a rule, or gets a 500" (seed: FewSeeds) {
  set_time_limit(5m)
  request_search.run(with_audit, seed, set_up_trade)
}
