// Reads a Fleet, or the piece of it that a request is about, from the database.
import sql { Row }
import time { Date }
import server/db { Tx }
import ./access { Reader }
import ./design { Slot }
import ./fleet { Fleet, InBin, Part, Place, Position, Reservation, Unit }
import ./name { Name }

pub data PlaceRow is Row {
  unit: Name? = none,
  slot: Name? = none,
  bin: Name? = none,
  is_scrapped: Bool = false,
}

pub fn PlaceRow.of(place: Place) -> PlaceRow {
  match place {
    :unit(position) => PlaceRow { unit: position.unit, slot: position.slot }
    :bin(in_bin) => PlaceRow { bin: in_bin.bin }
    :scrap => PlaceRow { is_scrapped: true }
  }
}

pub fn PlaceRow.place(self) -> Place {
  if @is_scrapped { return :scrap }
  if @bin is some(bin) { return :bin(InBin { bin }) }
  if @unit is some(unit) and @slot is some(slot) { return :unit(Position { unit, slot }) }
  panic("a constraint gives each row a place")
}

pub data PartRow is Row {
  serial: Name,
  kind: Name,
  revision: Name,
  is_faulty: Bool,
  unplugs: Int,
  unplug_limit: Int?,
  place: PlaceRow,
}

pub fn PartRow.part(self) -> Part {
  Part {
    serial: @serial,
    kind: @kind,
    revision: @revision,
    is_faulty: @is_faulty,
    unplugs: @unplugs,
    unplug_limit: @unplug_limit,
    place: @place.place(),
  }
}

// Each part, with its kind's limit.
pub fn parts(caller: Reader) -> sql.Rows<PartRow> {
  """
    select part.*, kind.unplug_limit
    from {access.parts(caller)} join {access.kinds(caller)} on kind.name = part.kind
    """
}

pub fn find_part(edit tx: Tx, caller: Reader, serial: Name) -> Part? {
  tx.one<PartRow>("select * from {parts(caller)} where serial = {serial}").map(row => row.part())
}

// Those that haven't ended.
pub fn open_reservations(caller: Reader, today: Date) -> sql.Rows<access.Reservations> {
  access.reservations(caller).where("last_day >= {today}")
}

data UnitReservation is Row { unit: Name, first_day: Date, last_day: Date }
data UnitSlot is Row { unit: Name, slot: Slot }

// The units that have these names, with their reservations and the parts that are in them.
pub fn load_units(edit tx: Tx, caller: Reader, names: [Name], today: Date) -> Fleet {
  slots = tx.all<UnitSlot>("""
    select unit.name as unit, slot.*
    from {access.units(caller)} join {access.slots(caller)} on slot.design = unit.design
    where unit.name = any({names}) order by unit.name, slot.position
    """)

  var units = Map<Name, Unit>()
  for row in slots {
    units.get_or_insert(row.unit, Unit { slots: Map() }).slots[row.slot.name] = row.slot
  }

  for row in tx.all<UnitReservation>(
    "select * from {open_reservations(caller, today)} where unit = any({names})"
  ) {
    units[row.unit].reservations.push(Reservation {
      first_day: row.first_day,
      last_day: row.last_day,
    })
  }

  rows = tx.all<PartRow>("select * from {parts(caller)} where unit = any({names}) order by serial")
  var loaded = Fleet(units)
  add_parts(edit loaded, rows.map(row => row.part()))
  loaded
}

// Everything but the scrap.
pub fn load_fleet(edit tx: Tx, caller: Reader, today: Date) -> Fleet {
  names = tx.all<Name>("select name from {access.units(caller)}")
  var loaded = load_units(edit tx, caller, names, today)
  spares = tx.all<PartRow>("select * from {parts(caller)} where bin is not null order by serial")
  add_parts(edit loaded, spares.map(row => row.part()))
  loaded
}

pub fn add_parts(edit loaded: Fleet, found: [Part]) {
  for part in found {
    loaded.add(part) catch e { panic("the database's rules let in a part with {e}") }
  }
}
