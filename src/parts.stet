// The routes for parts.
import error
import json { Json }
import time { Date }
import server/db { Page, Tx }
import server/http { Created }
import server/row
import server/verbs { Verbs }
import ./access { Login, Reader, Writer }
import ./calendar
import ./catalog { Paging, UnplugCount }
import ./fleet { Move, Part, Place, Refusal }
import ./history { Event, Note }
import ./job { Turn }
import ./name { Name }
import ./stored { PartRow, PlaceRow, units_among }
import ./stored_jobs
import ./units

pub fn add_routes(edit router: http.Router<Login>) {
  router.change("POST /parts", add_part)
  router.query("GET /parts", list_parts)
  router.query("GET /parts/:serial", show_part)
  router.change("PATCH /parts/:serial", update_part)

  // A move that's a job's next step reads all of that job's units.
  router.with(units.reading_the_fleet, group => group.change("POST /moves", add_move))
}

// A plan reads every part that isn't scrapped.
const max_parts = 20_000

fn refused(refusal: Refusal) -> error.Error {
  match refusal {
    :serial_taken => error.conflict("another part has that serial", code: "serial_taken")
    :unknown_part => catalog.unknown("part")
    :unknown_slot => error.new(422, "there's no such unit or slot", code: "unknown_slot")
    :wrong_kind => error.new(422, "that slot is for another kind of part", code: "wrong_kind")
    :slot_taken => error.conflict("that slot has a part in it", code: "slot_taken")
    :not_there => error.conflict("the part is somewhere else", code: "not_there")
    :same_place => error.bad_request("the part has to go somewhere else", code: "same_place")
    :scrapped => error.conflict("the part has been scrapped", code: "scrapped")
    :covered => error.conflict("another part is in the way", code: "covered")
  }
}

data NewPart is Json {
  serial: Name,
  kind: Name,
  revision: Name,
  is_faulty: Bool = false,
  unplugs: UnplugCount = 0,
  place: Place,
  note: Note = "",
}

fn add_part(user: Writer, edit tx: Tx, new: NewPart) -> http.Response {
  caller = user.caller
  kind = catalog.find_kind(edit tx, caller, new.kind) else fail catalog.unknown("kind")
  if new.place is :bin(to) { catalog.check_bin(edit tx, caller, to.bin, "place.bin") }

  NewPart { serial, revision, is_faulty, unplugs, place, .. } = new
  part = Part {
    serial,
    kind: kind.name,
    revision,
    is_faulty,
    unplugs,
    unplug_limit: kind.unplug_limit,
    place,
  }

  var loaded = stored.load_units(edit tx, caller, units_among([place]), calendar.today())
  loaded.add(part) catch e { fail refused(e) }

  parts = access.parts_to_change(user)
  in_use = row.required(tx.one<Int>("select count(*) from {parts} where not is_scrapped"))
  if place != :scrap and in_use >= max_parts {
    fail error.conflict("there can be at most {max_parts} parts in use", code: "over_quota")
  }

  at = PlaceRow.of(place)
  added = tx.execute_and_count("""
    insert into {parts} (serial, kind, revision, is_faulty, unplugs, unit, slot, bin, is_scrapped)
    values ({serial}, {kind.name}, {revision}, {is_faulty}, {unplugs},
      {at.unit}, {at.slot}, {at.bin}, {at.is_scrapped})
    on conflict do nothing
    """)
  if added == 0 { fail refused(:serial_taken) }
  history.record(edit tx, user, :added, part, new.note)
  http.empty(201)
}

data Filter is http.Query {
  kind: Name? = none,
  unit: Name? = none,
  bin: Name? = none,
  is_scrapped: Bool? = none,
}

fn list_parts(caller: Reader, edit tx: Tx, filter: Filter, paging: Paging) -> Page<Part> {
  var rows = stored.parts(caller, calendar.today())
  if filter.kind is some(kind) { rows = rows.where("kind = {kind}") }
  if filter.unit is some(unit) { rows = rows.where("unit = {unit}") }
  if filter.bin is some(bin) { rows = rows.where("bin = {bin}") }
  if filter.is_scrapped is some(wanted) { rows = rows.where("is_scrapped = {wanted}") }

  page = tx.page<PartRow>(rows, "serial", paging.page())
  Page { items: page.items.map(each => each.part()), next: page.next }
}

fn show_part(caller: Reader, edit tx: Tx, serial: Name) -> Part {
  error.found(stored.find_part(edit tx, caller, serial, calendar.today()))
}

fn save(edit tx: Tx, user: Writer, event: Event, part: Part, note: Note, turn: Turn?) {
  claim if succeeds {
    history.record(event: event, part: part, turn: turn) returned _
  }

  at = PlaceRow.of(part.place)
  tx.must_change("""
    update {access.parts_to_change(user)}
    set revision = {part.revision}, is_faulty = {part.is_faulty}, unplugs = {part.unplugs},
      unit = {at.unit}, slot = {at.slot}, bin = {at.bin}, is_scrapped = {at.is_scrapped}
    where serial = {part.serial}
    """)
  history.record(edit tx, user, event, part, note, turn)
}

// What can happen to a part where it is: a rework, a fault, a repair or a recount.
data Update {
  revision: Name? = none,
  is_faulty: Bool? = none,
  unplugs: UnplugCount? = none,
  note: Note = "",
}

Update is Json { null_is_none = false }

fn update_part(user: Writer, edit tx: Tx, serial: Name, update: Update) {
  before = error.found(stored.find_part(edit tx, user.caller, serial, calendar.today()))
  if before.place == :scrap { fail refused(:scrapped) }

  after = Part {
    ..copy before,
    revision: update.revision else before.revision,
    is_faulty: update.is_faulty else before.is_faulty,
    unplugs: update.unplugs else before.unplugs,
  }

  // A count that's too low would let a plan go past the real limit.
  if after.unplugs < before.unplugs and not user.is_lead {
    fail error.forbidden("only a lead can lower a count")
  }

  save(edit tx, user, :updated, after, update.note, none)
}

// `from` has to be given, so that an engineer whose idea of the part is out of date is told so.
// `extra_unplugs` are those beyond the one that a removal takes, as when a cable is reseated.
pub data NewMove is Json {
  part: Name,
  from: Place,
  to: Place,
  extra_unplugs: UnplugCount = 0,
  note: Note = "",
}

pub fn NewMove.move(self) -> Move { Move { part: @part, from: @from, to: @to } }

pub type Warning = over_limit | reserved_unit | held
pub data Recorded is Json { unplugs: Int, warnings: List<Warning> }

fn add_move(user: Writer, edit tx: Tx, new: NewMove) -> Created<Recorded> {
  claim if succeeds { record_move(new: new) returned _ }
  claim record_move.calls.size <= 1

  today = calendar.today()
  turn = stored_jobs.turn_for(edit tx, user.caller, new.move(), today)
  record_move(edit tx, user, new, turn, today)
}

pub fn record_move(
  edit tx: Tx,
  user: Writer,
  new: NewMove,
  turn: Turn?,
  today: Date,
) -> Created<Recorded> {
  proved require turn is not some(step) or step.move == new.move()

  // What's saved is the stored part in its new place, with every unplugging added to its count.
  claim before save(_, _, event, saved, _, _) {
    any stored.find_part(_, _, serial, _) returned found {
      serial == new.part
        and event == :moved
        and found is some(was)
        and was.place == new.from
        and saved.unplugs
          == was.unplugs + new.extra_unplugs + (if new.from is :unit(_) { 1 } else { 0 })
        and saved == Part { ..was, place: new.to, unplugs: saved.unplugs }
    }
  }

  claim if succeeds { save(turn: turn) returned _ }
  claim save.calls.size <= 1

  caller = user.caller
  before = stored.find_part(edit tx, caller, new.part, today) else fail refused(:unknown_part)
  if new.to is :bin(to) { catalog.check_bin(edit tx, caller, to.bin, "to.bin") }

  var loaded = stored.load_units(edit tx, caller, units_among([before.place, new.to]), today)
  if before.place is not :unit(_) { stored.add_parts(edit loaded, [before]) }
  if loaded.parts[new.part] != before { panic("one transaction read a part in two ways") }
  loaded.apply(new.move()) catch e { fail refused(e) }

  var after = copy loaded.parts[new.part]
  after.unplugs += new.extra_unplugs
  save(edit tx, user, :moved, after, new.note, turn)

  var warnings = List<Warning>()
  if not after.can_unplug(0) { warnings.push(:over_limit) }
  if new.from is :unit(position) and loaded.units[position.unit].is_reserved(today) {
    warnings.push(:reserved_unit)
  }

  if turn is none and not loaded.holders_of(new.move()).is_empty() { warnings.push(:held) }

  Created(Recorded { unplugs: after.unplugs, warnings })
}
