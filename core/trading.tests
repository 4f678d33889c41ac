fn in_slots(slots: [Int]) -> List<Place> { slots.map(slot => Place.slot(slot)) }

// The pages are in every other slot, and their records go side by side from `start`.
test "the pages are copied, and those in their way take their slots" {
  (first_slot, start) = each((200, 6), (0, 1000), (0, 1003))
  pages = in_slots(List.filled_by(100, i => first_slot + 2 * i))
  steps = plan(pages, List.filled_by(101, i => start + 4 * i), 4) else panic("no plan")
  before = List.filled_by(1600, i => i)
  var records = copy before
  run(steps, edit records, [])

  expect records[start..start + 400]
    == List.filled_by(400, i => (first_slot + i / 4 * 2) * 4 + i % 4)
  expect steps.count(step => step.traded is not none) >= 50
  for number, step in steps {
    traded = step.traded else continue
    expect records.chunk(first_slot + 2 * number, 4) == before[traded..traded + 4]
  }
}

test "there is no plan if the pages are out of order, or in the way themselves" {
  expect plan(in_slots([5, 6]), [3, 7, 11], 4) is not none
  expect plan(in_slots(each([6, 5], [2, 6], [0, 6])), [3, 7, 11], 4) is none
}
