// Each part's history. An entry has the part as it was after something happened to it.
import error
import format
import json { Json }
import sql { Row }
import server/db { Page, Tx }
import server/http
import server/verbs { Verbs }
import ./access { Login, Reader, Writer }
import ./calendar
import ./catalog { Paging }
import ./fleet { Part, Place }
import ./job { Turn }
import ./name { Name }
import ./stored { PlaceRow }

pub fn add_routes(edit router: http.Router<Login>) {
  router.query("GET /parts/:serial/history", list_entries)
}

pub type Event = added | moved | updated
pub type Note = Text where it.char_count() <= 2_000

// The database refuses to commit a part that differs from its last entry. If the entry is a job's
// step, this also marks that done.
pub fn record(edit tx: Tx, user: Writer, event: Event, part: Part, note: Note, turn: Turn? = none) {
  (entries, me) = (access.history_to_change(user), access.own_account(user.caller))
  at = PlaceRow.of(part.place)
  tx.execute("""
    insert into {entries} (serial, number, event, revision, is_faulty, unplugs,
      unit, slot, bin, is_scrapped, note, account_id, recorded_by, job, step)
    values ({part.serial},
      (select coalesce(max(history.number), 0) + 1 from {entries} where history.serial = {part.serial}),
      {event}, {part.revision}, {part.is_faulty}, {part.unplugs},
      {at.unit}, {at.slot}, {at.bin}, {at.is_scrapped}, {note},
      (select account.id from {me}), (select account.name from {me}), {turn?.job}, {turn?.number})
    """)

  if turn is some(step) {
    tx.must_change(
      "update {access.jobs_to_advance(user)} set steps_done = {step.number} where id = {step.job}"
    )
  }
}

pub Event is Row
pub Event is Json

data Facts is Json, Row {
  number: Int,
  event: Event,
  recorded_at: Moment,
  recorded_by: Text,
  revision: Name,
  is_faulty: Bool,
  unplugs: Int,
  note: Text,
  job: Int?,
}

data EntryRow is Row { facts: Facts, place: PlaceRow }
data Entry is Json { facts: format.Flat<Facts>, place: Place }

fn list_entries(caller: Reader, edit tx: Tx, serial: Name, paging: Paging) -> Page<Entry> {
  _ = error.found(stored.find_part(edit tx, caller, serial, calendar.today()))
  page =
    tx.page<EntryRow>(access.history(caller).where("serial = {serial}"), "number", paging.page())
  Page {
    items: page.items.map(row => Entry { facts: format.Flat(row.facts), place: row.place.place() }),
    next: page.next,
  }
}
