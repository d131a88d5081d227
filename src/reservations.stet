// The routes that reserve units for tests.
import error
import json { Json }
import sql { Row }
import time { Date }
import server/db { Page, Tx }
import server/http { Created }
import server/row
import server/verbs { Verbs }
import ./access { Login, Reader, Writer }
import ./calendar
import ./catalog { Paging }
import ./history { Note }
import ./name { Name }
import ./stored

pub fn add_routes(edit router: http.Router<Login>) {
  router.change("POST /reservations", reserve)
  router.query("GET /reservations", list_reservations)
  router.change("DELETE /reservations/:id", cancel)
}

// A plan reads every reservation that hasn't ended.
const max_for_a_unit = 50

data NewReservation is Json { unit: Name, first_day: Date, last_day: Date, note: Note = "" }
data Added is Json, Row { id: Int }

fn reserve(user: Writer, edit tx: Tx, new: NewReservation) -> Created<Added> {
  caller = user.caller
  today = calendar.today()
  if new.last_day < new.first_day or new.last_day < today {
    fail error.with_field(
      error.bad_request("can't be before first_day, or in the past"),
      "last_day",
    )
  }

  if tx.one<Name>("select name from {access.units(caller)} where name = {new.unit}") is none {
    fail catalog.unknown("unit")
  }

  booked = tx.one<Int>(
    "select count(*) from {stored.open_reservations(caller, today)} where unit = {new.unit}"
  )
  if row.required(booked) >= max_for_a_unit {
    fail error.conflict("a unit can have at most {max_for_a_unit} reservations", code: "over_quota")
  }

  Created(row.required(tx.execute_one<Added>("""
    insert into {access.reservations_to_add(user)} (unit, first_day, last_day, note, account_id)
    values ({new.unit}, {new.first_day}, {new.last_day}, {new.note},
      (select account.id from {access.own_account(caller)}))
    returning *
    """)))
}

data Listed is Json, Row {
  id: Int,
  unit: Name,
  first_day: Date,
  last_day: Date,
  note: Text,
  account_id: Int,
}

data Filter is http.Query { unit: Name? = none }

fn list_reservations(caller: Reader, edit tx: Tx, filter: Filter, paging: Paging) -> Page<Listed> {
  var rows = stored.open_reservations(caller, calendar.today())
  if filter.unit is some(unit) { rows = rows.where("unit = {unit}") }
  tx.page<Listed>(rows, "first_day, id", paging.page())
}

// An engineer gets 404 for someone else's.
fn cancel(user: Writer, edit tx: Tx, id: Int) {
  tx.must_change("delete from {access.reservations_to_cancel(user)} where id = {id}")
}
