// The routes for what the workshop has to begin with. Nothing that's added here is ever deleted.
import error
import json { Json }
import sql { Row }
import server/db { Page, Tx }
import server/http
import server/owned
import server/verbs { Verbs }
import ./access { Lead, Login, Reader, Writer }
import ./design { Revisions, Slot }
import ./name { Name }

pub fn add_routes(edit router: http.Router<Login>) {
  router.change("POST /bins", add_bin)
  router.query("GET /bins", list_bins)
  router.change("POST /kinds", add_kind)
  router.query("GET /kinds", list_kinds)
  router.change("POST /designs", add_design)
  router.query("GET /designs", list_designs)
  router.query("GET /designs/:name", show_design)
  router.change("PUT /designs/:name/slots/:slot/revisions", set_revisions)
}

// Reads a list's `after` and `limit` from the query string.
pub type Paging = owned.Wanted<200>

// The reply to an insert that does nothing if its name is taken.
pub fn created(rows_added: Int) -> http.Response {
  if rows_added == 0 {
    fail error.conflict("that name is taken", code: "name_taken")
  }

  http.empty(201)
}

// The refusal for a field that names something which hasn't been added.
pub fn unknown(field: Str) -> error.Error {
  error.with_field(error.new(422, "nothing has that name", code: "unknown_name"), field)
}

data Bin is Json, Row { name: Name }

fn add_bin(user: Writer, edit tx: Tx, bin: Bin) -> http.Response {
  created(
    tx.execute_and_count(
      "insert into {access.bins_to_change(user)} (name) values ({bin.name}) on conflict do nothing"
    )
  )
}

// `field` is where the request names the bin.
pub fn check_bin(edit tx: Tx, caller: Reader, name: Name, field: Str) {
  if tx.one<Bin>("select * from {access.bins(caller)} where name = {name}") is none {
    fail unknown(field)
  }
}

fn list_bins(caller: Reader, edit tx: Tx, paging: Paging) -> Page<Bin> {
  tx.page<Bin>(access.bins(caller), "name", paging.page())
}

pub type UnplugCount = Int where 0 <= it <= 1_000_000

// A kind of part. It has a limit if it has a delicate connector.
pub data Kind is Json, Row { name: Name, unplug_limit: UnplugCount? = none }

fn add_kind(lead: Lead, edit tx: Tx, kind: Kind) -> http.Response {
  created(tx.execute_and_count("""
    insert into {access.kinds_for_lead(lead)} (name, unplug_limit)
    values ({kind.name}, {kind.unplug_limit}) on conflict do nothing
    """))
}

pub fn find_kind(edit tx: Tx, caller: Reader, name: Name) -> Kind? {
  tx.one<Kind>("select * from {access.kinds(caller)} where name = {name}")
}

fn list_kinds(caller: Reader, edit tx: Tx, paging: Paging) -> Page<Kind> {
  tx.page<Kind>(access.kinds(caller), "name", paging.page())
}

type DesignSlots = List<Slot> where 1 <= it.size <= 100
data Design is Json { name: Name, slots: DesignSlots }
data DesignName is Json, Row { name: Name }
data SlotRow is Row { design: Name, position: Int, slot: Slot }

fn add_design(lead: Lead, edit tx: Tx, new: Design) -> http.Response {
  slots = design.with_all_covers(new.slots) catch e {
    fail match e {
      :repeated_slot => error.bad_request("two slots have one name", code: "repeated_slot")
      :unknown_cover => error.bad_request(
        "a slot can only be behind those that are listed before it",
        code: "unknown_cover",
      )
    }
  }

  named = slots.map(slot => copy slot.kind)
  kinds = tx.all<Name>("select name from {access.kinds_for_lead(lead)} where name = any({named})")
  if named.find_where(kind => not kinds.has(kind)) is some(at) { fail unknown("slots[{at}].kind") }

  reply = created(
    tx.execute_and_count(
      "insert into {access.designs_for_lead(lead)} (name) values ({new.name}) on conflict do nothing"
    )
  )
  rows = List.filled_by(slots.size, position => SlotRow {
    design: new.name,
    position,
    slot: slots[position],
  })

  _ = tx.insert_all(access.slots_for_lead(lead), rows)
  reply
}

fn list_designs(caller: Reader, edit tx: Tx, paging: Paging) -> Page<DesignName> {
  tx.page<DesignName>(access.designs(caller), "name", paging.page())
}

fn show_design(caller: Reader, edit tx: Tx, name: Name) -> Design {
  slots =
    tx.all<Slot>("select * from {access.slots(caller)} where design = {name} order by position")
  if slots.is_empty() { fail error.not_found() }
  Design { name, slots }
}

data Accepted is Json { revisions: Revisions }

fn set_revisions(lead: Lead, edit tx: Tx, name: Name, slot: Name, accepted: Accepted) {
  tx.must_change("""
    update {access.slots_for_lead(lead)} set revisions = {accepted.revisions}::text[]
    where design = {name} and name = {slot}
    """)
}
