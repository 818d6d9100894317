// The rules that the database checks today, whoever writes, beside the constraints in tables.stet.
// To change one, move it to dropped.stet, add its successor here under a new name, and end
// database.stet's steps with the new rule and then the old one's `db_rules.drop`.
import server/db_rules

// ## Deposits

pub const deposit_is_final = db_rules.on_update("deposit_is_final", "deposit", "false")

pub const deposit_is_kept = db_rules.on_delete("deposit_is_kept", "deposit", "false")

// Two references are one sale if they differ only in the case of A to Z, or in blanks at either
// end. Such twins may already be stored, so this is a rule for new rows and not a unique index.
pub const sale_is_recorded_once = db_rules.on_insert(
  "sale_is_recorded_once",
  "deposit",
  """
    not exists (
      select 1 from deposit
      where deposit.dealer_id = new.dealer_id and deposit.id <> new.id
        and lower(btrim(deposit.reference, E' \\t\\n\\r') collate "C")
          = lower(btrim(new.reference, E' \\t\\n\\r') collate "C"))
    """,
)

// ## Matches and refunds

pub const core_arrived_in_time = db_rules.always(
  "core_arrived_in_time",
  "core",
  """
    deposit_id is null or exists (
      select 1 from deposit
      where deposit.id = core.deposit_id and core.arrived_on between sold_on and expires_on)
    """,
)

pub const match_is_final = db_rules.on_update(
  "match_is_final",
  "core",
  "old.deposit_id is null or new.deposit_id = old.deposit_id",
)

pub const refund_within_deposit = db_rules.always(
  "refund_within_deposit",
  "core",
  """
    refund_cents is null
      or refund_cents <= (select paid_cents from deposit where deposit.id = core.deposit_id)
    """,
)

pub const refund_is_final = db_rules.on_update(
  "refund_is_final",
  "core",
  "old.refund_cents is null or new.refund_cents = old.refund_cents",
)

pub const settlement_date_is_final = db_rules.on_update(
  "settlement_date_is_final",
  "core",
  "old.settled_on is null or new.settled_on = old.settled_on",
)

// ## No core is left waiting beside a free deposit that it was in time for

// A match and a deposit are final, so only a new deposit, or a core's new date or family, could
// leave one. `always` would read all of the dealer's cores at each write. Neither rule covers a
// dealer's core that's inserted as already arrived, which no route does. A bought core is inserted
// that way, but takes no deposit.
pub const no_core_waits_at_sale = db_rules.on_insert(
  "no_core_waits_at_sale",
  "deposit",
  """
    exists (
      select 1 from core
      where core.dealer_id = new.dealer_id and core.family_id = new.family_id
        and core.deposit_id = new.id)
    or not exists (
      select 1 from core
      where core.dealer_id = new.dealer_id and core.family_id = new.family_id
        and core.deposit_id is null and core.arrived_on between new.sold_on and new.expires_on)
    """,
)

// This covers a first arrival and a correction. `new` is the core as one statement left it, and a
// later one may match it, so it's read again. `except` reads the cores once, whatever Postgres's
// statistics say (see `access.with_cores`). A rule has to name the dealer, or all writers would
// take turns.
pub const no_core_waits_on_date_or_family = db_rules.on_update(
  "no_core_waits_on_date_or_family",
  "core",
  """
    (new.arrived_on is not distinct from old.arrived_on and new.family_id = old.family_id)
      or exists (
        select 1 from core
        where core.dealer_id = new.dealer_id and core.family_id = new.family_id
          and core.id = new.id and core.deposit_id is not null)
      or not exists (
        select deposit.id from deposit
        where deposit.dealer_id = new.dealer_id and deposit.family_id = new.family_id
          and deposit.sold_on <= new.arrived_on and deposit.expires_on >= new.arrived_on
        except
        select core.deposit_id from core
        where core.dealer_id = new.dealer_id and core.family_id = new.family_id)
    """,
)

// ## Cores

// Which deposits a core may take rests on its dealer, and a bought one counts toward its purchase.
pub const core_keeps_its_source = db_rules.on_update(
  "core_keeps_its_source",
  "core",
  """
    new.dealer_id is not distinct from old.dealer_id
      and new.purchase_id is not distinct from old.purchase_id
    """,
)

// An arrival's date and part may be corrected until the core has a deposit. The constraint
// `same_part_as_purchase` keeps a bought core's part.
pub const date_and_part_are_final_once_matched = db_rules.on_update(
  "date_and_part_are_final_once_matched",
  "core",
  """
    old.arrived_on is null or (
      new.arrived_on is not null and (old.deposit_id is null or (
        new.arrived_on = old.arrived_on
          and new.part_number = old.part_number and new.family_id = old.family_id)))
    """,
)

pub const grade_is_final =
  db_rules.on_update("grade_is_final", "core", "old.grade is null or new.grade = old.grade")

pub const workshop_result_is_final = db_rules.on_update(
  "workshop_result_is_final",
  "core",
  "old.status not in ('rebuilt', 'failed') or new.status = old.status",
)

// A return may be withdrawn until it arrives, and a bought core taken back until it's graded.
// Deleting it later would erase its grade.
pub const returned_or_graded_core_is_kept = db_rules.on_delete(
  "returned_or_graded_core_is_kept",
  "core",
  "old.status = 'registered' or (old.purchase_id is not null and old.grade is null)",
)

// ## Purchases

pub const received_counts_its_cores = db_rules.always(
  "received_counts_its_cores",
  "purchase",
  "received = (select count(*) from core where core.purchase_id = purchase.id)",
)

// While a purchase is open, its date and what's outstanding may change. After that it may only lose
// cores.
pub const purchase_is_final_but_for_take_backs = db_rules.on_update(
  "purchase_is_final_but_for_take_backs",
  "purchase",
  """
    new.reference = old.reference
      and new.part_number = old.part_number and new.quantity = old.quantity
      and (old.status = 'open' or (
        new.received < old.received
          and new.due_on = old.due_on and new.is_closed = old.is_closed))
    """,
)
