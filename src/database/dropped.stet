// None of these rules is in force. They're kept, unedited, because every database runs them before
// it drops them.
import server/db_rules

// ## Replaced by `rules.date_and_part_are_final_once_matched`

pub const arrival_is_final = db_rules.on_update(
  "arrival_is_final",
  "core",
  """
    old.arrived_on is null or (
      new.arrived_on = old.arrived_on
        and new.part_number = old.part_number and new.family_id = old.family_id)
    """,
)

pub const arrival_is_final_once_matched = db_rules.on_update(
  "arrival_is_final_once_matched",
  "core",
  """
    old.arrived_on is null or (
      new.arrived_on is not null
        and (new.arrived_on = old.arrived_on or old.deposit_id is null)
        and new.part_number = old.part_number and new.family_id = old.family_id)
    """,
)

// ## Replaced by `rules.no_core_waits_on_date_or_family`

pub const no_core_waits_at_arrival = db_rules.on_update(
  "no_core_waits_at_arrival",
  "core",
  """
    old.arrived_on is not null or new.arrived_on is null
      or exists (
        select 1 from core
        where core.dealer_id = new.dealer_id and core.family_id = new.family_id
          and core.id = new.id and core.deposit_id is not null)
      or not exists (
        select 1 from deposit
        where deposit.dealer_id = new.dealer_id and deposit.family_id = new.family_id
          and deposit.sold_on <= new.arrived_on and deposit.expires_on >= new.arrived_on
          and not exists (
            select 1 from core
            where core.dealer_id = new.dealer_id and core.family_id = new.family_id
              and core.deposit_id = deposit.id))
    """,
)

pub const no_core_waits_on_arrival = db_rules.on_update(
  "no_core_waits_on_arrival",
  "core",
  """
    old.arrived_on is not null or new.arrived_on is null
      or exists (
        select 1 from core
        where core.dealer_id = new.dealer_id and core.family_id = new.family_id
          and core.id = new.id and core.deposit_id is not null)
      or not exists (
        select deposit.id from deposit
        where deposit.dealer_id = new.dealer_id and deposit.family_id = new.family_id
          and deposit.sold_on <= new.arrived_on and deposit.expires_on >= new.arrived_on
        except
        select core.deposit_id from core
        where core.dealer_id = new.dealer_id and core.family_id = new.family_id)
    """,
)

pub const no_core_waits_on_arrival_date = db_rules.on_update(
  "no_core_waits_on_arrival_date",
  "core",
  """
    new.arrived_on is not distinct from old.arrived_on
      or exists (
        select 1 from core
        where core.dealer_id = new.dealer_id and core.family_id = new.family_id
          and core.id = new.id and core.deposit_id is not null)
      or not exists (
        select deposit.id from deposit
        where deposit.dealer_id = new.dealer_id and deposit.family_id = new.family_id
          and deposit.sold_on <= new.arrived_on and deposit.expires_on >= new.arrived_on
        except
        select core.deposit_id from core
        where core.dealer_id = new.dealer_id and core.family_id = new.family_id)
    """,
)

// ## Replaced by `rules.core_keeps_its_source`

pub const core_keeps_its_dealer =
  db_rules.on_update("core_keeps_its_dealer", "core", "new.dealer_id = old.dealer_id")

// ## Replaced by `rules.returned_or_graded_core_is_kept`

pub const arrived_core_is_kept =
  db_rules.on_delete("arrived_core_is_kept", "core", "old.status = 'registered'")

// ## Replaced by `rules.purchase_is_final_but_for_take_backs`

pub const purchase_is_final = db_rules.on_update(
  "purchase_is_final",
  "purchase",
  """
    old.status = 'open' and new.reference = old.reference
      and new.part_number = old.part_number and new.quantity = old.quantity
    """,
)
