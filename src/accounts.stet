// An admin adds accounts, and hands out their tokens.
import error
import json { Json }
import sql { Row }
import server/auth
import server/db { Page, Tx }
import server/http { Created, Staff }
import server/row
import server/verbs { Verbs }
import ./access { Admin, Role }
import ./inputs { Label, StrictQuery, Paging }

pub fn add_routes(edit router: http.Router<Text>) {
  router.read("GET /accounts", list_accounts)
  router.change("POST /accounts", add_account)

  // A token is never stored, so a retry can't be sent the same one. It gets a new one.
  router.change("POST /accounts/:id/token", replace_token, key: :ignored)
}

data Account is Json, Row { id: Int, name: Text, role: Role }

fn list_accounts(staff: Staff<Text>, _: StrictQuery<Paging>, paging: Paging) -> Page<Account> {
  db.page<Account>(access.accounts_for_staff(staff), "id", paging.page())
}

pub fn require_dealer(edit tx: Tx, staff: Staff<Text>, id: Int) {
  account = tx.find<Account>(access.accounts_for_staff(staff), id)
  if account?.role != :dealer { fail inputs.invalid("dealer_id", "isn't a dealer") }
}

data NewAccount is Json { name: Label, role: Role }
data Added is Json, Row { id: Int }

fn add_account(admin: Admin, edit tx: Tx, new: NewAccount) -> Created<Added> {
  Created(row.required(tx.execute_one<Added>("""
    insert into {access.accounts_to_edit(admin)} (name, role) values ({new.name}, {new.role})
    returning *
    """)))
}

// The account's last token stops working. `must_change` fails with 404 if no row matches.
fn replace_token(admin: Admin, edit tx: Tx, id: Int) -> http.Response {
  if id == access.first_admin_id {
    fail error.conflict("To replace that token, change ADMIN_TOKEN.", code: "token_is_a_setting")
  }

  token = auth.new_token()
  tx.must_change(
    "update {access.accounts_to_edit(admin)} set token_hash = {token.hash} where id = {id}"
  )
  http.json_with_token(201, "token", token)
}
