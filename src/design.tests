fn slot(name: Name, behind: List<Name>) -> Slot {
  Slot { name, kind: "k", revisions: ["A"], behind }
}

test "a slot is also behind whatever its covers are behind" {
  slots = [
    slot("lid", []),
    slot("fan", []),
    slot("shield", ["lid"]),
    slot("board", ["shield", "shield"]),
  ]
  expect with_all_covers(slots) == [slots[0], slots[1], slots[2], slot("board", ["lid", "shield"])]
}

test "a design can't repeat a slot, or have slots that are behind each other" {
  expect with_all_covers([slot("a", []), slot("a", [])]) fails :repeated_slot
  expect with_all_covers([slot("a", ["a"])]) fails :unknown_cover
  expect with_all_covers([slot("a", ["b"]), slot("b", ["a"])]) fails :unknown_cover
}
