// Leads add and list accounts, and hand out their tokens.
import error
import json { Json }
import sql { Row }
import server/auth
import server/db { Page, Tx }
import server/http { Created, Staff }
import server/row
import server/verbs { Verbs }
import ./access { Lead, Login, Role }
import ./catalog { Paging }

pub fn add_routes(edit router: http.Router<Login>) {
  router.change("POST /accounts", add_account)
  router.query("GET /accounts", list_accounts)

  // A token is never stored, so a retry can't be sent the same one. It gets a new one.
  router.change("POST /accounts/:id/token", replace_token, key: :ignored)
}

type PersonName = Text where 1 <= it.char_count() <= 100

data NewAccount is Json { name: PersonName, role: Role }
data Added is Json, Row { id: Int }

fn add_account(lead: Lead, edit tx: Tx, new: NewAccount) -> Created<Added> {
  Created(row.required(tx.execute_one<Added>("""
    insert into {access.accounts_for_lead(lead)} (name, role, added_by)
    values ({new.name}, {new.role}, (select account.id from {access.own_account(lead.caller)}))
    returning *
    """)))
}

// Nobody added the admin, and the oldest accounts have no record of who added them.
data Listed is Json, Row { id: Int, name: Text, role: Role, added_by: Int? }

fn list_accounts(lead: Staff<Login>, edit tx: Tx, paging: Paging) -> Page<Listed> {
  tx.page<Listed>(access.accounts(lead), "id", paging.page())
}

// The account's last token stops working. `must_change` fails with 404 if no row matches.
fn replace_token(lead: Lead, edit tx: Tx, id: Int) -> http.Response {
  if id == access.admin_id {
    fail error.conflict("to replace the admin's token, change ADMIN_TOKEN", code: "admin_account")
  }

  token = auth.new_token()
  tx.must_change(
    "update {access.accounts_for_lead(lead)} set token_hash = {token.hash} where id = {id}"
  )
  http.json_with_token(201, "token", token)
}
