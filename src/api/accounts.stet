// The chief adds the crew's accounts, and hands out their tokens.
import error
import json { Json }
import sql { Row }
import server/auth
import server/db { Tx }
import server/http { Created }
import server/owned
import server/row
import server/verbs { Verbs }
import ../access { Chief, Role }
import ../core/units { AccountId, Name }

pub fn add_routes(edit router: http.Router<Text>) {
  router.read("GET /accounts", list_accounts)
  router.change("POST /accounts", add_account)

  // A token is never stored, so a retry can't be sent the same one. It gets a new one.
  router.change("POST /accounts/:id/token", replace_token, key: :ignored)
}

data Account is Json, Row { id: AccountId, name: Name, role: Role }

// Fails with 400 if a job is being given to someone who doesn't have its role.
pub fn check_role(edit tx: Tx, chief: Chief, assignee: AccountId?, role: Role) {
  id = assignee else return
  if tx.find<Account>(access.accounts_for(chief), id)?.role != role {
    fail error.bad_request("no account has that id and the role for this job", code: "wrong_role")
  }
}

fn list_accounts(chief: Chief, paging: owned.Wanted<200>) -> db.Page<Account> {
  db.page<Account>(access.accounts_for(chief), "id", paging.page())
}

data NewAccount is Json { name: Name, role: Role }
data Added is Json, Row { id: AccountId }

fn add_account(chief: Chief, edit tx: Tx, new: NewAccount) -> Created<Added> {
  Created(row.required(tx.execute_one<Added>("""
    insert into {access.accounts_for(chief)} (name, role) values ({new.name}, {new.role})
    returning *
    """)))
}

// The account's last token stops working. `must_change` fails with 404 if no row matches.
fn replace_token(chief: Chief, edit tx: Tx, id: AccountId) -> http.Response {
  token = auth.new_token()
  tx.must_change(
    "update {access.accounts_for(chief)} set token_hash = {token.hash} where id = {id}"
  )
  http.json_with_token(201, "token", token)
}
