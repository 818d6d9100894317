// The order in which the database is built. To see what it's like today, read database/tables.stet
// and database/rules.stet. `stet test` checks every statement in the program against it.
import server/db
import server/db_rules
import server/idempotency_sql
import ./database/dropped
import ./database/rules
import ./database/tables

pub type Migrations {}

// At startup the server runs any of these that it hasn't run before. To change a table, add a step
// at the end, and never edit one that has run. For a rule that spans rows, such as a total, add a
// step from server/db_rules (`stet doc SQL-RULES.checked`). A rule's successor comes before its
// drop, so that no write goes unchecked.
pub Migrations is db.Schema {
  steps = [
    // Another app has another id, so neither starts on the other's database. Only change it if you
    // copy this project to begin a new app.
    db.app_id("ba391a2d66538f2f"),
    idempotency_sql.create_table,

    // Deposits, returns and refunds.
    tables.create_account,
    tables.create_family,
    tables.create_part,
    tables.create_deposit,
    rules.deposit_is_final,
    tables.create_core,
    tables.match_cores,
    rules.core_arrived_in_time,
    rules.match_is_final,
    tables.grade_cores,
    rules.refund_within_deposit,
    rules.grade_is_final,
    rules.refund_is_final,
    dropped.arrived_core_is_kept,
    dropped.core_keeps_its_dealer,
    dropped.arrival_is_final,
    rules.workshop_result_is_final,
    rules.settlement_date_is_final,
    rules.deposit_is_kept,
    rules.no_core_waits_at_sale,
    dropped.no_core_waits_at_arrival,
    dropped.no_core_waits_on_arrival,
    db_rules.drop("no_core_waits_at_arrival"),
    tables.keep_first_admin_to_one_token,

    // Correcting an arrival's date.
    dropped.arrival_is_final_once_matched,
    dropped.no_core_waits_on_arrival_date,
    db_rules.drop("no_core_waits_on_arrival"),
    db_rules.drop("arrival_is_final"),

    // Buying cores.
    tables.create_purchase,
    dropped.purchase_is_final,
    tables.buy_cores,
    tables.validate_bought_cores,
    tables.index_bought_cores,
    rules.core_keeps_its_source,
    db_rules.drop("core_keeps_its_dealer"),
    rules.received_counts_its_cores,

    // Taking back bought cores.
    rules.returned_or_graded_core_is_kept,
    db_rules.drop("arrived_core_is_kept"),
    rules.purchase_is_final_but_for_take_backs,
    db_rules.drop("purchase_is_final"),

    // Refusing another spelling of a sale.
    tables.index_deposits_by_sale,
    rules.sale_is_recorded_once,

    // Correcting an arrival's part.
    rules.date_and_part_are_final_once_matched,
    rules.no_core_waits_on_date_or_family,
    db_rules.drop("no_core_waits_on_arrival_date"),
    db_rules.drop("arrival_is_final_once_matched"),
  ]
}
