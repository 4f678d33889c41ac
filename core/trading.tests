fn in_slots(slots: [Int]) -> List<Page> {
  slots.map(slot => Page { group: 0, size: 4, place: :slot(slot) })
}

// The pages are in every other slot, and their records go side by side from `start`.
test "the pages are copied, and those in their way take their slots" {
  (first_slot, start) = each((200, 6), (0, 1000), (0, 1003))
  pages = in_slots(List.filled_by(100, i => first_slot + 2 * i))
  traded = plan(pages, List.filled_by(101, i => start + 4 * i), 4) else panic("no plan")
  before = List.filled_by(1600, i => i)
  var records = copy before
  traded.run(edit records, [])

  expect records[start..start + 400]
    == List.filled_by(400, i => (first_slot + i / 4 * 2) * 4 + i % 4)
  expect traded.trades().size >= 50
  for trade in traded.trades() {
    expect records.chunk(first_slot + 2 * trade.partner, 4) == before.chunk(trade.slot, 4)
  }
}

test "there is no plan if the pages are out of order, or in the way themselves" {
  expect plan(in_slots([5, 6]), [3, 7, 11], 4) is not none
  expect plan(in_slots(each([6, 5], [2, 6], [0, 6])), [3, 7, 11], 4) is none
}
