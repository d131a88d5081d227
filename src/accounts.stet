// Leads add, list and close accounts, and hand out their tokens.
import error
import json { Json }
import sql { Row }
import server/auth
import server/db { Page, Tx }
import server/http { Created }
import server/row
import server/verbs { Verbs }
import ./access { Lead, LeadReader, Login, Role }
import ./catalog { Paging }

pub fn add_routes(edit router: http.Router<Login>) {
  router.change("POST /accounts", add_account)
  router.query("GET /accounts", list_accounts)

  // These need no idempotency key. Closing twice is harmless, and since a token is never stored, a
  // retry has to get a new one.
  router.write("DELETE /accounts/:id", close_account)
  router.write("POST /accounts/:id/token", replace_token)
}

type PersonName = Text where 1 <= it.char_count() <= 100

data NewAccount is Json { name: PersonName, role: Role }
data Added is Json, Row { id: Int }

fn add_account(lead: Lead, edit tx: Tx, new: NewAccount) -> Created<Added> {
  Created(row.required(tx.execute_one<Added>("""
    insert into {access.accounts_to_add(lead)} (name, role, added_by)
    values ({new.name}, {new.role}, (select account.id from {access.own_account(lead.caller)}))
    returning *
    """)))
}

// Nobody added the admin, and the oldest accounts have no record of who added them.
data Listed is Json, Row { id: Int, name: Text, role: Role, is_closed: Bool, added_by: Int? }

fn list_accounts(lead: LeadReader, edit tx: Tx, paging: Paging) -> Page<Listed> {
  tx.page<Listed>(access.accounts(lead), "id", paging.page())
}

// The row stays, since history and reservations refer to it. `must_change` fails with 404 if no row
// matches.
fn close_account(lead: LeadReader, id: Int) {
  if id == access.admin_id {
    fail error.conflict("the admin's account can't be closed", code: "admin_account")
  }

  db.read_committed(tx => {
    account = access.account_to_change(edit tx, lead.to_lead(edit tx), id)
    tx.must_change("update {account} set is_closed = true, token_hash = null")
  })
}

// The account's last token stops working.
fn replace_token(lead: LeadReader, id: Int) -> http.Response {
  if id == access.admin_id {
    fail error.conflict("to replace the admin's token, change ADMIN_TOKEN", code: "admin_account")
  }

  token = auth.new_token()
  db.read_committed(tx => {
    account = access.account_to_change(edit tx, lead.to_lead(edit tx), id)
    if error.found(tx.one<Bool>("select is_closed from {account}")) {
      fail error.conflict("that account has been closed", code: "account_closed")
    }

    tx.must_change("update {account} set token_hash = {token.hash}")
  })

  http.json_with_token(201, "token", token)
}
