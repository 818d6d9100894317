// The tables. `stet test` checks every statement in the program against them.
import server/db
import server/idempotency_sql

pub type Migrations {}

// At startup the server runs any of these that it hasn't run before. To change a table, add a step
// at the end, and never edit one that has run. For a rule that spans rows, such as a total, add a
// step from server/db_rules (`stet doc SQL-RULES.checked`).
pub Migrations is db.Schema {
  steps = [
    // Another app has another id, so neither starts on the other's database. Only change it if you
    // copy this project to begin a new app.
    db.app_id("ba391a2d66538f2f"),
    idempotency_sql.create_table,
    db.step(
      "create_account",
      """
        create table account (
          id bigserial primary key,
          name text not null,
          role text not null,
          token_hash bytea unique);
        insert into account (name, role) values ('admin', 'admin')
        """,
    ),
    db.step(
      "create_family",
      """
        create table family (
          id bigserial primary key,
          name text not null unique,
          return_days integer not null check (return_days > 0),
          damaged_refund_percent integer not null check (damaged_refund_percent between 0 and 100),
          scrap_refund_percent integer not null check (scrap_refund_percent between 0 and 100))
        """,
    ),
    db.step(
      "create_part",
      """
        create table part (
          id bigserial primary key,
          part_number text not null unique,
          family_id bigint not null references family,
          unique (part_number, family_id));
        create index part_by_family on part (family_id, id)
        """,
    ),
  ]
}
