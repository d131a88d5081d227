// The largest note, count, list and body that a request may have. test/quotas.py has the quotas
// that take a large fleet.
import json
import keys
import server/scenarios
import ../design { Slot }
import ../january { with_three_units }
import ../scene { lead }

with scenarios
with Keys, keys.KeyChecks = scene.server_keys()

test "a note may have 2,000 characters, and a count may be a million" {
  with_three_units(() => {
    for (over, status) in [(0, 204), (1, 400)] {
      note = json.object().put("note", "é".repeat(2_000 + over))
      count = json.object().put("unplugs", 1_000_000 + over)
      expect lead().patch("/parts/L1", note.finish()).status() == status
      expect lead().patch("/parts/L1", count.finish()).status() == status
    }
  })
}

test "a slot may have 50 revisions" {
  with_three_units(() => {
    for (count, status) in [(50, 204), (51, 400)] {
      body = json.object().put("revisions", List.filled_by(count, n => "r{n}")).finish()
      expect lead().put("/designs/evt/slots/lid/revisions", body).status() == status
    }
  })
}

test "a design may have 100 slots" {
  with_three_units(() => {
    for (count, status) in [(100, 201), (101, 400)] {
      slots = List.filled_by(count, n => Slot { name: "s{n}", kind: "lid", revisions: ["A"] })
      body = json.object().put("name", "d{count}").put("slots", slots).finish()
      expect lead().post("/designs", body).status() == status
    }
  })
}

test "a body may have 64 KiB" {
  with_three_units(() => {
    for (size, status) in [(65_536, 201), (65_537, 413)] {
      body = json.object().put("name", "b{size}").finish()
      expect lead().post("/bins", body.pad_end(size)).status() == status
    }
  })
}
