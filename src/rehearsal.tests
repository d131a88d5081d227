import ./sample { Sample, at, bin }

test "steps are tried in their order" {
  start = Sample(["P1"]).fleet()
  lid = Step { reason: :reach, move: Move { part: "P1-lid", from: at("P1", "lid"), to: bin("a") } }
  board = Step {
    reason: :borrow,
    move: Move { part: "P1-board", from: at("P1", "board"), to: bin("a") },
  }

  expect rehearse(start, [lid, board]).parts["P1-board"].place == bin("a")
  expect rehearse(start, [board, lid]) fails Refused {
    why: :covered,
    move: Move { part: "P1-board", .. },
  }

  expect rehearse(start, [lid, lid]) fails Refused { why: :not_there, .. }
}
