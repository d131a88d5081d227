// The routes for the prototypes.
import error
import json { Json }
import sql { Row }
import time { Date }
import server/db { Tx }
import server/http
import server/row
import server/verbs { Verbs }
import ./access { Lead, Login, Reader }
import ./calendar
import ./catalog
import ./design { Slot }
import ./fleet { Fleet, Part, Position }
import ./name { Name }
import ./stored

pub fn add_routes(edit router: http.Router<Login>) {
  router.change("POST /units", add_unit)
  router.with(reading_the_fleet, group => group.query("GET /units", list_units))
  router.query("GET /units/:name", show_unit)
}

// A plan reads every unit.
pub const max_units = 100

// Enough for the largest fleet that the quotas allow.
pub const reading_the_fleet = http.Options { cpu: 20s, memory: 1 << 30 }

data UnitRow is Json, Row { name: Name, design: Name }

fn add_unit(lead: Lead, edit tx: Tx, new: UnitRow) -> http.Response {
  if tx.one<Name>("select name from {access.designs_for_lead(lead)} where name = {new.design}")
      is none {
    fail catalog.unknown("design")
  }

  units = access.units_for_lead(lead)
  if row.required(tx.one<Int>("select count(*) from {units}")) >= max_units {
    fail error.conflict("there can be at most {max_units} units", code: "over_quota")
  }

  catalog.created(
    tx.execute_and_count(
      "insert into {units} (name, design) values ({new.name}, {new.design}) on conflict do nothing"
    )
  )
}

type SlotState = good | empty | faulty | wrong_revision

data SlotView is Json { slot: Name, state: SlotState, part: Part? }

// In the list of units, `slots` has only those that need work.
data UnitView is Json {
  name: Name,
  design: Name,
  is_working: Bool,
  is_reserved: Bool,
  held_by: List<Int>,
  slots: List<SlotView>,
}

data UnitList is Json { items: List<UnitView> }

fn state_of(slot: Slot, occupant: read Part?) -> SlotState {
  part = occupant else return :empty
  if part.suits(slot) { :good } else if part.is_faulty { :faulty } else { :wrong_revision }
}

fn view(loaded: Fleet, unit: UnitRow, today: Date) -> UnitView {
  slots = loaded.units[unit.name].slots.map((name, slot) => {
    part = loaded.part_at(Position { unit: unit.name, slot: name })
    SlotView { slot: name, state: state_of(slot, part), part }
  })

  UnitView {
    name: unit.name,
    design: unit.design,
    is_working: loaded.works(unit.name),
    is_reserved: loaded.units[unit.name].is_reserved(today),
    held_by: loaded.units[unit.name].held_by(),
    slots,
  }
}

fn list_units(caller: Reader, edit tx: Tx) -> UnitList {
  today = calendar.today()
  units = tx.all<UnitRow>("select * from {access.units(caller)} order by name")
  loaded = stored.load_units(edit tx, caller, units.map(unit => copy unit.name), today)

  var items = units.map(unit => view(loaded, unit, today))
  for edit item in items { item.slots.retain(slot => slot.state != :good) }
  UnitList { items }
}

fn show_unit(caller: Reader, edit tx: Tx, name: Name) -> UnitView {
  today = calendar.today()
  unit = error.found(tx.one<UnitRow>("select * from {access.units(caller)} where name = {name}"))
  view(stored.load_units(edit tx, caller, [name], today), unit, today)
}
