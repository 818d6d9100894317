// The steps that make and alter the tables, grouped by table. Their constraints are in force,
// beside the rules in rules.stet. A step that has run can't be edited.
import server/db

// ## Accounts and the catalog

pub const create_account = db.step(
  "create_account",
  """
    create table account (
      id bigserial primary key,
      name text not null,
      role text not null,
      token_hash bytea unique);
    insert into account (name, role) values ('admin', 'admin')
    """,
)

// The first admin's token is the setting ADMIN_TOKEN. A stored one would be a second.
pub const keep_first_admin_to_one_token = db.step(
  "keep_first_admin_to_one_token",
  """
    update account set token_hash = null where id = 1;
    alter table account
      add constraint first_admin_has_no_token check (id <> 1 or token_hash is null)
    """,
)

pub const create_family = db.step(
  "create_family",
  """
    create table family (
      id bigserial primary key,
      name text not null unique,
      return_days integer not null check (return_days > 0),
      damaged_refund_percent integer not null check (damaged_refund_percent between 0 and 100),
      scrap_refund_percent integer not null check (scrap_refund_percent between 0 and 100))
    """,
)

pub const create_part = db.step(
  "create_part",
  """
    create table part (
      id bigserial primary key,
      part_number text not null unique,
      family_id bigint not null references family,
      unique (part_number, family_id));
    create index part_by_family on part (family_id, id)
    """,
)

// ## Deposits

pub const create_deposit = db.step(
  "create_deposit",
  """
    create table deposit (
      id bigserial primary key,
      dealer_id bigint not null references account,
      reference text not null,
      part_number text not null,
      family_id bigint not null,
      paid_cents bigint not null check (paid_cents >= 0),
      sold_on date not null,
      expires_on date not null check (expires_on >= sold_on),
      damaged_refund_percent integer not null check (damaged_refund_percent between 0 and 100),
      scrap_refund_percent integer not null check (scrap_refund_percent between 0 and 100),
      unique (dealer_id, reference),
      foreign key (part_number, family_id) references part (part_number, family_id));
    create index deposit_by_dealer on deposit (dealer_id, id);
    create index deposit_by_family on deposit (family_id, dealer_id, expires_on)
    """,
)

// This finds the other spellings of a reference, for `rules.sale_is_recorded_once`.
pub const index_deposits_by_sale = db.step(
  "index_deposits_by_sale",
  """
    create index concurrently if not exists deposit_by_sale
      on deposit (lower(btrim(reference, E' \\t\\n\\r') collate "C"), dealer_id)
    """,
)

// ## Cores

// `buy_cores` later lets a bought core have no dealer and no reference.
pub const create_core = db.step(
  "create_core",
  """
    create table core (
      id bigserial primary key,
      dealer_id bigint not null references account,
      reference text not null,
      part_number text not null,
      family_id bigint not null,
      arrived_on date,
      status text not null default 'registered',
      unique (dealer_id, reference),
      foreign key (part_number, family_id) references part (part_number, family_id),
      constraint arrival_has_date check ((status = 'registered') = (arrived_on is null)));
    create index core_by_dealer on core (dealer_id, id);
    create index core_by_family on core (family_id, id);
    create index core_by_status on core (status, id);
    create index core_on_the_way on core (dealer_id) where status = 'registered'
    """,
)

pub const match_cores = db.step(
  "match_cores",
  """
    alter table deposit add unique (id, dealer_id, family_id);
    alter table core
      add deposit_id bigint constraint deposit_matched_once unique,
      add constraint same_dealer_and_family foreign key (deposit_id, dealer_id, family_id)
        references deposit (id, dealer_id, family_id);
    create index core_unmatched on core (dealer_id, family_id, arrived_on)
      where deposit_id is null
    """,
)

pub const grade_cores = db.step(
  "grade_cores",
  """
    alter table core
      add grade text,
      add refund_cents bigint check (refund_cents >= 0),
      add settled_on date,
      add constraint graded_after_arrival
        check ((grade is null) = (status in ('registered', 'arrived'))),
      add constraint scrap_stays_scrap
        check ((grade is not distinct from 'scrap') = (status = 'scrapped')),
      add constraint settled_when_ready
        check ((refund_cents is not null) = (grade is not null and deposit_id is not null)),
      add constraint settlement_has_date check ((refund_cents is null) = (settled_on is null));
    create index core_by_settlement on core (settled_on, id)
    """,
)

// A core is either a dealer's or bought. `same_dealer_and_family` lets a null dealer through, so
// this is what keeps a bought core from a deposit, and so from a refund.
pub const buy_cores = db.step(
  "buy_cores",
  """
    alter table core
      alter dealer_id drop not null,
      alter reference drop not null,
      add purchase_id bigint,
      add constraint same_part_as_purchase foreign key (purchase_id, part_number)
        references purchase (id, part_number) not valid,
      add constraint returned_or_bought check (
        case when purchase_id is null then dealer_id is not null and reference is not null
          else dealer_id is null and reference is null and deposit_id is null
            and status <> 'registered' end) not valid
    """,
)

pub const validate_bought_cores = db.step(
  "validate_bought_cores",
  """
    alter table core
      validate constraint same_part_as_purchase, validate constraint returned_or_bought
    """,
)

pub const index_bought_cores = db.step(
  "index_bought_cores",
  """
    create index concurrently if not exists core_by_purchase on core (purchase_id, id)
      where purchase_id is not null
    """,
)

// ## Purchases

pub const create_purchase = db.step(
  "create_purchase",
  """
    create table purchase (
      id bigserial primary key,
      reference text not null unique,
      part_number text not null,
      family_id bigint not null,
      quantity integer not null check (quantity > 0),
      due_on date not null,
      received integer not null default 0
        constraint received_within_order check (received between 0 and quantity),
      is_closed boolean not null default false,
      outstanding integer not null generated always as (
        case when is_closed then 0 else quantity - received end) stored,
      status text not null generated always as (
        case when received = quantity then 'received'
          when is_closed then 'closed'
          else 'open' end) stored,
      unique (id, part_number),
      foreign key (part_number, family_id) references part (part_number, family_id));
    create index purchase_by_family on purchase (family_id, id);
    create index purchase_by_status on purchase (status, id)
    """,
)
