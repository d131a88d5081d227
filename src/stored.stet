// Reads a Fleet, or the piece of it that a request is about, from the database.
import sql { Row }
import time { Date }
import server/db { Tx }
import ./access { Reader }
import ./design { Slot }
import ./fleet { Fleet, Hold, InBin, Part, Place, Position, Reservation, Unit }
import ./name { Name }

pub data PlaceRow is Row {
  unit: Name? = none,
  slot: Name? = none,
  bin: Name? = none,
  is_scrapped: Bool = false,
}

pub fn PlaceRow.of(place: Place) -> PlaceRow {
  match place {
    :unit(position) => PlaceRow { unit: position.unit, slot: position.slot }
    :bin(in_bin) => PlaceRow { bin: in_bin.bin }
    :scrap => PlaceRow { is_scrapped: true }
  }
}

pub fn PlaceRow.place(self) -> Place {
  if @is_scrapped { return :scrap }
  if @bin is some(bin) { return :bin(InBin { bin }) }
  if @unit is some(unit) and @slot is some(slot) { return :unit(Position { unit, slot }) }
  panic("a constraint gives each row a place")
}

// Each is listed once.
pub fn units_among(places: [Place]) -> List<Name> {
  Set.of(places.filter_map(place => PlaceRow.of(place).unit)).keys()
}

pub data PartRow is Row {
  serial: Name,
  kind: Name,
  revision: Name,
  is_faulty: Bool,
  unplugs: Int,
  unplug_limit: Int?,
  place: PlaceRow,
  held_by: List<Int>,
}

pub fn PartRow.part(self) -> Part {
  Part {
    serial: @serial,
    kind: @kind,
    revision: @revision,
    is_faulty: @is_faulty,
    unplugs: @unplugs,
    unplug_limit: @unplug_limit,
    place: @place.place(),
    held_by: @held_by,
  }
}

// The jobs that hold anything: those that are open or stuck, and done ones through their date.
pub fn holding_jobs(caller: Reader, today: Date) -> sql.Rows<access.Jobs> {
  access.jobs(caller).where("not is_cancelled and last_day >= {today}")
}

// Each part, with its kind's limit and the jobs that hold it.
pub fn parts(caller: Reader, today: Date) -> sql.Rows<PartRow> {
  """
    select part.*, kind.unplug_limit, coalesce(held.jobs, array[]::bigint[]) as held_by
    from {access.parts(caller)} join {access.kinds(caller)} on kind.name = part.kind
    left join (
      select job_step.part, array_agg(distinct job.id order by job.id) as jobs
      from {holding_jobs(caller, today)} join {access.job_steps(caller)} on job_step.job = job.id
      where job.steps_done < job.step_count
      group by job_step.part) held on held.part = part.serial
    """
}

pub fn find_part(edit tx: Tx, caller: Reader, serial: Name, today: Date) -> Part? {
  tx.one<PartRow>("select * from {parts(caller, today)} where serial = {serial}")
    .map(row => row.part())
}

// Those that haven't ended.
pub fn open_reservations(caller: Reader, today: Date) -> sql.Rows<access.Reservations> {
  access.reservations(caller).where("last_day >= {today}")
}

data UnitReservation is Row { unit: Name, first_day: Date, last_day: Date }
data UnitHold is Row { unit: Name, job: Int, is_done: Bool, day: Date, last_day: Date }
data UnitSlot is Row { unit: Name, slot: Slot }

// A done job holds just its chosen units.
fn holds_on(edit tx: Tx, caller: Reader, names: [Name], today: Date) -> List<UnitHold> {
  tx.all<UnitHold>("""
    select held.name as unit, job.id as job, job.steps_done = job.step_count as is_done,
      job.day, job.last_day
    from {holding_jobs(caller, today)} cross join unnest(job.units || job.donors) as held (name)
    where held.name = any({names}) and (job.steps_done < job.step_count or held.name = any(job.units))
    order by job.id
    """)
}

// The units that have these names, with their reservations, holds and the parts that are in them.
pub fn load_units(edit tx: Tx, caller: Reader, names: [Name], today: Date) -> Fleet {
  slots = tx.all<UnitSlot>("""
    select unit.name as unit, slot.*
    from {access.units(caller)} join {access.slots(caller)} on slot.design = unit.design
    where unit.name = any({names}) order by unit.name, slot.position
    """)

  var units = Map<Name, Unit>()
  for row in slots {
    units.get_or_insert(row.unit, Unit { slots: Map() }).slots[row.slot.name] = row.slot
  }

  for row in tx.all<UnitReservation>(
    "select * from {open_reservations(caller, today)} where unit = any({names})"
  ) {
    units[row.unit].reservations.push(Reservation {
      first_day: row.first_day,
      last_day: row.last_day,
    })
  }

  for UnitHold { unit, job, is_done, day, last_day } in holds_on(edit tx, caller, names, today) {
    units[unit].holds.push(Hold { job, is_done, day, last_day })
  }

  rows = tx.all<PartRow>(
    "select * from {parts(caller, today)} where unit = any({names}) order by serial"
  )
  var loaded = Fleet(units)
  add_parts(edit loaded, rows.map(row => row.part()))
  loaded
}

// Everything but the scrap.
pub fn load_fleet(edit tx: Tx, caller: Reader, today: Date) -> Fleet {
  names = tx.all<Name>("select name from {access.units(caller)}")
  var loaded = load_units(edit tx, caller, names, today)
  spares =
    tx.all<PartRow>("select * from {parts(caller, today)} where bin is not null order by serial")
  add_parts(edit loaded, spares.map(row => row.part()))
  loaded
}

pub fn add_parts(edit loaded: Fleet, found: [Part]) {
  for part in found {
    loaded.add(part) catch e { panic("the database's rules let in a part with {e}") }
  }
}
