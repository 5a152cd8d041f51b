// A manager adds accounts, and hands out their tokens.
import error
import json { Json }
import sql { Row }
import server/auth
import server/db { Page, Tx }
import server/http { Created }
import server/row
import ../access { Manager, Role }
import ../crews
import ../inputs { Name, Paging }
import ../routes

pub fn add_routes(edit router: http.Router<Text>) {
  routes.read(edit router, "GET /accounts", list_accounts)
  routes.change(edit router, "POST /accounts", add_account)

  // A token is never stored, so a retry can't be sent the same one. It gets a new one.
  routes.change(edit router, "POST /accounts/:id/token", replace_token, key: :ignored)
  routes.change(edit router, "DELETE /accounts/:id/token", revoke_token)
}

data Account is Json, Row { id: Int, name: Text, role: Role, crew_id: Int? }

fn list_accounts(manager: Manager, paging: Paging) -> Page<Account> {
  db.page<Account>(access.accounts(manager), "id", paging.page())
}

data NewAccount is Json { name: Name, role: Role, crew_id: Int? }
data Added is Json, Row { id: Int }

fn add_account(manager: Manager, edit tx: Tx, new: NewAccount) -> Created<Added> {
  error.check(
    (new.role == :lead) == (new.crew_id is not none),
    "A lead has a crew_id, and nobody else does.",
  )
  if new.crew_id is some(id) { crews.check_in_body(edit tx, id) }

  Created(row.required(tx.execute_one<Added>("""
    insert into {access.accounts(manager)} (name, role, crew_id)
    values ({new.name}, {new.role}, {new.crew_id}) returning *
    """)))
}

// The account's last token stops working.
fn replace_token(manager: Manager, edit tx: Tx, id: Int) -> http.Response {
  token = auth.new_token()
  tx.must_change("update {access.accounts(manager)} set token_hash = {token.hash} where id = {id}")
  http.json_with_token(201, "token", token)
}

fn revoke_token(manager: Manager, edit tx: Tx, id: Int) {
  tx.must_change("update {access.accounts(manager)} set token_hash = null where id = {id}")
}
