// Small fleets for tests. A unit has a camera behind a board behind a lid, and a fan on the
// outside.
import time { Date }
import ./design { Slot }
import ./fleet { Fleet, Hold, InBin, Move, Part, Place, Position, Reservation, Unit }
import ./name { Name }
import ./plan { Inventory, Request }
import ./rehearsal { Step }

pub const slots: List<Slot> = [
  Slot { name: "lid", kind: "lid", revisions: ["A"] },
  Slot { name: "board", kind: "board", revisions: ["A"], behind: ["lid"] },
  Slot { name: "camera", kind: "camera", revisions: ["A"], behind: ["lid", "board"] },
  Slot { name: "fan", kind: "fan", revisions: ["A"] },
]

pub fn at(unit: Name, slot: Name) -> Place { :unit(Position { unit, slot }) }
pub fn bin(name: Name) -> Place { :bin(InBin { bin: name }) }

pub fn march(day: Int) -> Date { Date.of(2027, 3, day) else panic("March has no such day") }

// A sound part, which can be unplugged 3 times.
pub fn part(serial: Name, kind: Name, place: Place) -> Part {
  Part { serial, kind, revision: "A", is_faulty: false, unplugs: 0, unplug_limit: 3, place }
}

pub data Sample {
  units: Map<Name, Unit> = Map(),
  parts: Map<Name, Part> = Map(),
  left_off: List<Move> = [],
}

// Each unit starts complete, with parts such as "P1-camera".
pub fn Sample.new(units: [Name]) -> Sample {
  var sample = Sample {}
  for unit in units {
    sample.units[unit] = Unit { slots: Map.of(slots, slot => (copy slot.name, copy slot)) }
    for slot in slots {
      sample.put(part("{unit}-{slot.name}", slot.kind, at(unit, slot.name)))
    }
  }

  sample
}

pub fn Sample.put(edit self, new: Part) { @parts[new.serial] = new }

pub fn Sample.lose(edit self, serials: [Name]) {
  @parts.retain((serial, _) => not serials.has(serial))
}

pub fn Sample.reserve(edit self, unit: Name, first: Int, last: Int) {
  @units[unit].reservations.push(Reservation { first_day: march(first), last_day: march(last) })
}

pub fn Sample.hold(edit self, unit: Name, job: Int, last: Int, is_done: Bool = false) {
  @units[unit].holds.push(Hold { job, is_done, day: march(1), last_day: march(last) })
}

// A job took this part out of its unit to reach another, and got no further.
pub fn Sample.leave_off(edit self, serial: Name) {
  @left_off.push(Move { part: serial, from: bin("bench"), to: @parts[serial].place })
  @parts[serial].place = bin("bench")
}

pub fn Sample.fleet(self) -> Fleet {
  var built = Fleet(@units)
  for _, each in @parts {
    built.add(each) catch e { panic("the sample is impossible: {e}") }
  }

  built
}

pub fn Sample.inventory(self) -> Inventory { Inventory { fleet: @fleet(), left_off: @left_off } }

pub fn request(units: List<Name>, by: Int = 9) -> Request {
  Request { units, today: march(1), by: march(by), bin: "bench" }
}

// A line for each step, such as "reach P1-lid".
pub fn outline(steps: [Step]) -> List<Text> {
  steps.map(step => "{step.reason.name} {step.move.part}")
}
