import ./helpers { limits, request_for, span }

// Goes through the stages as the search does, and returns each set of choices that they accept.
fn walk(edit stages: [Stage], menu: Menu, chosen: [Choice]) -> List<List<Choice>> {
  if not could_start_with(edit stages, chosen) { return [] }
  if chosen.size == menu.size { return [copy chosen] }
  var sets = List<List<Choice>>()
  for choice in copy choices_after(stages, menu, chosen) {
    sets.append(walk(edit stages, menu, chosen + [choice]))
  }

  sets
}

test "a stage that runs out of memory forgets its last pair, and accepts the same choices" {
  pairs = List.filled(4, limits(span(60, 80), [6, 7, 8, 9, 10, 11], "1", "0", "99"))
  request = request_for("144000", 15, pairs, "1:8")
  menu = request.pairs.map(pair => pair.choices())
  var roomy = stages_of(request, menu), cramped = stages_of(request, menu)
  expected = walk(edit roomy, menu, [])
  expect not expected.is_empty() and roomy[1].depth == 3

  cramped[1].memory = most_memory - each(0, 25, 100, roomy[1].memory - 1)
  expect walk(edit cramped, menu, []) == expected
  expect cramped[1].memory < roomy[1].memory
  roomy[1].tried.retain((before, _) => before.size < 2)
  expect cramped[1].tried == roomy[1].tried
}
