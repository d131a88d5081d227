// The routes for what the workshop has to begin with. Nothing that's added here is ever deleted.
import error
import json { Json }
import sql { Row }
import server/db { Page, Tx }
import server/http { SignedIn }
import server/owned
import server/verbs { Verbs }
import ./access
import ./name { Name }

pub fn add_routes(edit router: http.Router<Text>) {
  router.change("POST /bins", add_bin)
  router.read("GET /bins", list_bins)
}

// Reads a list's `after` and `limit` from the query string.
pub type Paging = owned.Wanted<200>

// The reply to an insert that does nothing if its name is taken.
pub fn created(rows_added: Int) -> http.Response {
  if rows_added == 0 {
    fail error.conflict("that name is taken", code: "name_taken")
  }

  http.empty(201)
}

data Bin is Json, Row { name: Name }

fn add_bin(caller: SignedIn<Text>, edit tx: Tx, bin: Bin) -> http.Response {
  created(
    tx.execute_and_count(
      "insert into {access.bins(caller)} (name) values ({bin.name}) on conflict do nothing"
    )
  )
}

fn list_bins(caller: SignedIn<Text>, paging: Paging) -> Page<Bin> {
  db.page<Bin>(access.bins(caller), "name", paging.page())
}
