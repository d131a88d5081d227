// Leads add, list and close accounts, and hand out their tokens.
import error
import json { Json }
import sql { Row }
import server/auth
import server/db { Page, Tx }
import server/http { Created }
import server/row
import server/verbs { Verbs }
import ./access { Lead, LeadReader, Login, Role }
import ./catalog { Paging }

pub fn add_routes(edit router: http.Router<Login>) {
  router.change("POST /accounts", add_account)
  router.query("GET /accounts", list_accounts)
  router.change("DELETE /accounts/:id", close_account)

  // A token is never stored, so a retry can't be sent the same one. It gets a new one.
  router.change("POST /accounts/:id/token", replace_token, key: :ignored)
}

type PersonName = Text where 1 <= it.char_count() <= 100

data NewAccount is Json { name: PersonName, role: Role }
data Added is Json, Row { id: Int }

fn add_account(lead: Lead, edit tx: Tx, new: NewAccount) -> Created<Added> {
  Created(row.required(tx.execute_one<Added>("""
    insert into {access.accounts_for_lead(lead)} (name, role, added_by)
    values ({new.name}, {new.role}, (select account.id from {access.own_account(lead.caller)}))
    returning *
    """)))
}

// Nobody added the admin, and the oldest accounts have no record of who added them.
data Listed is Json, Row { id: Int, name: Text, role: Role, is_closed: Bool, added_by: Int? }

fn list_accounts(lead: LeadReader, edit tx: Tx, paging: Paging) -> Page<Listed> {
  tx.page<Listed>(access.accounts(lead), "id", paging.page())
}

// The row stays, since history and reservations refer to it. `must_change` fails with 404 if no row
// matches.
fn close_account(lead: Lead, edit tx: Tx, id: Int) {
  if id == access.admin_id {
    fail error.conflict("the admin's account can't be closed", code: "admin_account")
  }

  tx.must_change("""
    update {access.accounts_for_lead(lead)} set is_closed = true, token_hash = null where id = {id}
    """)
}

// The account's last token stops working.
fn replace_token(lead: Lead, edit tx: Tx, id: Int) -> http.Response {
  if id == access.admin_id {
    fail error.conflict("to replace the admin's token, change ADMIN_TOKEN", code: "admin_account")
  }

  accounts = access.accounts_for_lead(lead)
  if error.found(tx.one<Bool>("select is_closed from {accounts} where id = {id}")) {
    fail error.conflict("that account has been closed", code: "account_closed")
  }

  token = auth.new_token()
  tx.must_change("update {accounts} set token_hash = {token.hash} where id = {id}")
  http.json_with_token(201, "token", token)
}
