// The tables. `stet test` checks every statement in the program against them.
import server/db
import server/db_rules
import server/idempotency_sql

pub type Migrations {}

// At startup the server runs any of these that it hasn't run before. To change a table, add a step
// at the end, and never edit one that has run. For a rule that spans rows, such as a total, add a
// step from server/db_rules (`stet doc SQL-RULES.checked`).
pub Migrations is db.Schema {
  steps = [
    // Another app has another id, so neither starts on the other's database. Only change it if you
    // copy this project to begin a new app.
    db.app_id("ba391a2d66538f2f"),
    idempotency_sql.create_table,
    db.step(
      "create_account",
      """
        create table account (
          id bigserial primary key,
          name text not null,
          role text not null,
          token_hash bytea unique);
        insert into account (name, role) values ('admin', 'admin')
        """,
    ),
    db.step(
      "create_family",
      """
        create table family (
          id bigserial primary key,
          name text not null unique,
          return_days integer not null check (return_days > 0),
          damaged_refund_percent integer not null check (damaged_refund_percent between 0 and 100),
          scrap_refund_percent integer not null check (scrap_refund_percent between 0 and 100))
        """,
    ),
    db.step(
      "create_part",
      """
        create table part (
          id bigserial primary key,
          part_number text not null unique,
          family_id bigint not null references family,
          unique (part_number, family_id));
        create index part_by_family on part (family_id, id)
        """,
    ),
    db.step(
      "create_deposit",
      """
        create table deposit (
          id bigserial primary key,
          dealer_id bigint not null references account,
          reference text not null,
          part_number text not null,
          family_id bigint not null,
          paid_cents bigint not null check (paid_cents >= 0),
          sold_on date not null,
          expires_on date not null check (expires_on >= sold_on),
          damaged_refund_percent integer not null check (damaged_refund_percent between 0 and 100),
          scrap_refund_percent integer not null check (scrap_refund_percent between 0 and 100),
          unique (dealer_id, reference),
          foreign key (part_number, family_id) references part (part_number, family_id));
        create index deposit_by_dealer on deposit (dealer_id, id);
        create index deposit_by_family on deposit (family_id, dealer_id, expires_on)
        """,
    ),
    db_rules.on_update("deposit_is_final", "deposit", "false"),
    db.step(
      "create_core",
      """
        create table core (
          id bigserial primary key,
          dealer_id bigint not null references account,
          reference text not null,
          part_number text not null,
          family_id bigint not null,
          arrived_on date,
          status text not null default 'registered',
          unique (dealer_id, reference),
          foreign key (part_number, family_id) references part (part_number, family_id),
          constraint arrival_has_date check ((status = 'registered') = (arrived_on is null)));
        create index core_by_dealer on core (dealer_id, id);
        create index core_by_family on core (family_id, id);
        create index core_by_status on core (status, id);
        create index core_on_the_way on core (dealer_id) where status = 'registered'
        """,
    ),
    db.step(
      "match_cores",
      """
        alter table deposit add unique (id, dealer_id, family_id);
        alter table core
          add deposit_id bigint constraint deposit_matched_once unique,
          add constraint same_dealer_and_family foreign key (deposit_id, dealer_id, family_id)
            references deposit (id, dealer_id, family_id);
        create index core_unmatched on core (dealer_id, family_id, arrived_on)
          where deposit_id is null
        """,
    ),
    db_rules.always(
      "core_arrived_in_time",
      "core",
      """
        deposit_id is null or exists (
          select 1 from deposit
          where deposit.id = core.deposit_id and core.arrived_on between sold_on and expires_on)
        """,
    ),
    db_rules.on_update(
      "match_is_final",
      "core",
      "old.deposit_id is null or new.deposit_id = old.deposit_id",
    ),
    db.step(
      "grade_cores",
      """
        alter table core
          add grade text,
          add refund_cents bigint check (refund_cents >= 0),
          add settled_on date,
          add constraint graded_after_arrival
            check ((grade is null) = (status in ('registered', 'arrived'))),
          add constraint scrap_stays_scrap
            check ((grade is not distinct from 'scrap') = (status = 'scrapped')),
          add constraint settled_when_ready
            check ((refund_cents is not null) = (grade is not null and deposit_id is not null)),
          add constraint settlement_has_date check ((refund_cents is null) = (settled_on is null));
        create index core_by_settlement on core (settled_on, id)
        """,
    ),
    db_rules.always(
      "refund_within_deposit",
      "core",
      """
        refund_cents is null
          or refund_cents <= (select paid_cents from deposit where deposit.id = core.deposit_id)
        """,
    ),
    db_rules.on_update("grade_is_final", "core", "old.grade is null or new.grade = old.grade"),
    db_rules.on_update(
      "refund_is_final",
      "core",
      "old.refund_cents is null or new.refund_cents = old.refund_cents",
    ),
    db_rules.on_delete("arrived_core_is_kept", "core", "old.status = 'registered'"),

    // Which deposits a core may take rests on its dealer, its family and the day that it arrived.
    db_rules.on_update("core_keeps_its_dealer", "core", "new.dealer_id = old.dealer_id"),
    db_rules.on_update(
      "arrival_is_final",
      "core",
      """
        old.arrived_on is null or (
          new.arrived_on = old.arrived_on
            and new.part_number = old.part_number and new.family_id = old.family_id)
        """,
    ),
    db_rules.on_update(
      "workshop_result_is_final",
      "core",
      "old.status not in ('rebuilt', 'failed') or new.status = old.status",
    ),
    db_rules.on_update(
      "settlement_date_is_final",
      "core",
      "old.settled_on is null or new.settled_on = old.settled_on",
    ),
    db_rules.on_delete("deposit_is_kept", "deposit", "false"),

    // No core is left waiting beside a free deposit that it was in time for. The rules above keep
    // a match, an arrival and a deposit final, so only a new deposit or arrival could leave one.
    // `always` would read all of the dealer's cores at each write. No route inserts a core that has
    // already arrived, and one that did would need a third rule.
    db_rules.on_insert(
      "no_core_waits_at_sale",
      "deposit",
      """
        exists (
          select 1 from core
          where core.dealer_id = new.dealer_id and core.family_id = new.family_id
            and core.deposit_id = new.id)
        or not exists (
          select 1 from core
          where core.dealer_id = new.dealer_id and core.family_id = new.family_id
            and core.deposit_id is null and core.arrived_on between new.sold_on and new.expires_on)
        """,
    ),

    // `new` is the core as one statement left it. A later one may match it, so it's read again.
    db_rules.on_update(
      "no_core_waits_at_arrival",
      "core",
      """
        old.arrived_on is not null or new.arrived_on is null
          or exists (
            select 1 from core
            where core.dealer_id = new.dealer_id and core.family_id = new.family_id
              and core.id = new.id and core.deposit_id is not null)
          or not exists (
            select 1 from deposit
            where deposit.dealer_id = new.dealer_id and deposit.family_id = new.family_id
              and deposit.sold_on <= new.arrived_on and deposit.expires_on >= new.arrived_on
              and not exists (
                select 1 from core
                where core.dealer_id = new.dealer_id and core.family_id = new.family_id
                  and core.deposit_id = deposit.id))
        """,
    ),

    // This replaces the last rule. `except` reads the cores once, whatever Postgres's statistics
    // say (see `access.with_cores`). A rule has to name the dealer, or all writers would take
    // turns.
    db_rules.on_update(
      "no_core_waits_on_arrival",
      "core",
      """
        old.arrived_on is not null or new.arrived_on is null
          or exists (
            select 1 from core
            where core.dealer_id = new.dealer_id and core.family_id = new.family_id
              and core.id = new.id and core.deposit_id is not null)
          or not exists (
            select deposit.id from deposit
            where deposit.dealer_id = new.dealer_id and deposit.family_id = new.family_id
              and deposit.sold_on <= new.arrived_on and deposit.expires_on >= new.arrived_on
            except
            select core.deposit_id from core
            where core.dealer_id = new.dealer_id and core.family_id = new.family_id)
        """,
    ),
    db_rules.drop("no_core_waits_at_arrival"),

    // The first admin's token is the setting ADMIN_TOKEN. A stored one would be a second.
    db.step(
      "keep_first_admin_to_one_token",
      """
        update account set token_hash = null where id = 1;
        alter table account
          add constraint first_admin_has_no_token check (id <> 1 or token_hash is null)
        """,
    ),

    // The date of an arrival may be corrected until the core has a deposit. Its part never may.
    db_rules.on_update(
      "arrival_is_final_once_matched",
      "core",
      """
        old.arrived_on is null or (
          new.arrived_on is not null
            and (new.arrived_on = old.arrived_on or old.deposit_id is null)
            and new.part_number = old.part_number and new.family_id = old.family_id)
        """,
    ),

    // So a corrected date could leave a core waiting, just as a first one could. This is added
    // before `arrival_is_final` is dropped, so that no correction goes unchecked.
    db_rules.on_update(
      "no_core_waits_on_arrival_date",
      "core",
      """
        new.arrived_on is not distinct from old.arrived_on
          or exists (
            select 1 from core
            where core.dealer_id = new.dealer_id and core.family_id = new.family_id
              and core.id = new.id and core.deposit_id is not null)
          or not exists (
            select deposit.id from deposit
            where deposit.dealer_id = new.dealer_id and deposit.family_id = new.family_id
              and deposit.sold_on <= new.arrived_on and deposit.expires_on >= new.arrived_on
            except
            select core.deposit_id from core
            where core.dealer_id = new.dealer_id and core.family_id = new.family_id)
        """,
    ),
    db_rules.drop("no_core_waits_on_arrival"),
    db_rules.drop("arrival_is_final"),
    db.step(
      "create_purchase",
      """
        create table purchase (
          id bigserial primary key,
          reference text not null unique,
          part_number text not null,
          family_id bigint not null,
          quantity integer not null check (quantity > 0),
          due_on date not null,
          received integer not null default 0
            constraint received_within_order check (received between 0 and quantity),
          is_closed boolean not null default false,
          outstanding integer not null generated always as (
            case when is_closed then 0 else quantity - received end) stored,
          status text not null generated always as (
            case when received = quantity then 'received'
              when is_closed then 'closed'
              else 'open' end) stored,
          unique (id, part_number),
          foreign key (part_number, family_id) references part (part_number, family_id));
        create index purchase_by_family on purchase (family_id, id);
        create index purchase_by_status on purchase (status, id)
        """,
    ),

    // Only its date and what's outstanding can change, and only while it's open.
    db_rules.on_update(
      "purchase_is_final",
      "purchase",
      """
        old.status = 'open' and new.reference = old.reference
          and new.part_number = old.part_number and new.quantity = old.quantity
        """,
    ),

    // A core is either a dealer's or bought. `same_dealer_and_family` lets a null dealer through,
    // so this is what keeps a bought core from a deposit, and so from a refund.
    db.step(
      "buy_cores",
      """
        alter table core
          alter dealer_id drop not null,
          alter reference drop not null,
          add purchase_id bigint,
          add constraint same_part_as_purchase foreign key (purchase_id, part_number)
            references purchase (id, part_number) not valid,
          add constraint returned_or_bought check (
            case when purchase_id is null then dealer_id is not null and reference is not null
              else dealer_id is null and reference is null and deposit_id is null
                and status <> 'registered' end) not valid
        """,
    ),
    db.step(
      "validate_bought_cores",
      """
        alter table core
          validate constraint same_part_as_purchase, validate constraint returned_or_bought
        """,
    ),
    db.step(
      "index_bought_cores",
      """
        create index concurrently if not exists core_by_purchase on core (purchase_id, id)
          where purchase_id is not null
        """,
    ),

    // This replaces `core_keeps_its_dealer`, which a null dealer would break at every update.
    db_rules.on_update(
      "core_keeps_its_source",
      "core",
      """
        new.dealer_id is not distinct from old.dealer_id
          and new.purchase_id is not distinct from old.purchase_id
        """,
    ),
    db_rules.drop("core_keeps_its_dealer"),
    db_rules.always(
      "received_counts_its_cores",
      "purchase",
      "received = (select count(*) from core where core.purchase_id = purchase.id)",
    ),

    // A bought core may be taken back until it's graded. Deleting it later would erase its grade.
    db_rules.on_delete(
      "returned_or_graded_core_is_kept",
      "core",
      "old.status = 'registered' or (old.purchase_id is not null and old.grade is null)",
    ),
    db_rules.drop("arrived_core_is_kept"),

    // So a purchase that isn't open may still lose cores, though nothing else about it may change.
    db_rules.on_update(
      "purchase_is_final_but_for_take_backs",
      "purchase",
      """
        new.reference = old.reference
          and new.part_number = old.part_number and new.quantity = old.quantity
          and (old.status = 'open' or (
            new.received < old.received
              and new.due_on = old.due_on and new.is_closed = old.is_closed))
        """,
    ),
    db_rules.drop("purchase_is_final"),

    // Two references are one sale if they differ only in the case of A to Z, or in blanks at either
    // end. Such twins may already be stored, so this is a rule for new rows and not a unique index.
    db.step(
      "index_deposits_by_sale",
      """
        create index concurrently if not exists deposit_by_sale
          on deposit (lower(btrim(reference, E' \\t\\n\\r') collate "C"), dealer_id)
        """,
    ),
    db_rules.on_insert(
      "sale_is_recorded_once",
      "deposit",
      """
        not exists (
          select 1 from deposit
          where deposit.dealer_id = new.dealer_id and deposit.id <> new.id
            and lower(btrim(deposit.reference, E' \\t\\n\\r') collate "C")
              = lower(btrim(new.reference, E' \\t\\n\\r') collate "C"))
        """,
    ),

    // A core's part may be corrected too, until it has a deposit. `same_part_as_purchase` still
    // keeps a bought core's.
    db_rules.on_update(
      "date_and_part_are_final_once_matched",
      "core",
      """
        old.arrived_on is null or (
          new.arrived_on is not null and (old.deposit_id is null or (
            new.arrived_on = old.arrived_on
              and new.part_number = old.part_number and new.family_id = old.family_id)))
        """,
    ),

    // So a move to another family could leave a core waiting, just as a new date could.
    db_rules.on_update(
      "no_core_waits_on_date_or_family",
      "core",
      """
        (new.arrived_on is not distinct from old.arrived_on and new.family_id = old.family_id)
          or exists (
            select 1 from core
            where core.dealer_id = new.dealer_id and core.family_id = new.family_id
              and core.id = new.id and core.deposit_id is not null)
          or not exists (
            select deposit.id from deposit
            where deposit.dealer_id = new.dealer_id and deposit.family_id = new.family_id
              and deposit.sold_on <= new.arrived_on and deposit.expires_on >= new.arrived_on
            except
            select core.deposit_id from core
            where core.dealer_id = new.dealer_id and core.family_id = new.family_id)
        """,
    ),
    db_rules.drop("no_core_waits_on_arrival_date"),
    db_rules.drop("arrival_is_final_once_matched"),
  ]
}
