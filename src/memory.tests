import ./helpers { limits, request_for, span }
import ./lookahead { Lookahead }
import ./menu { Menu }
import ./stage { stages_of }

// Returns a menu of four pairs, and a look ahead whose one later stage has three of them.
fn two_stages() -> (Menu, Lookahead) {
  pairs = List.filled(4, limits(span(60, 80), [6, 7, 8, 9, 10, 11], "1", "0", "99"))
  menu = pairs.map(pair => pair.choices())
  (menu, Lookahead(stages_of(request_for("144000", 15, pairs, "1:8"), menu)))
}

// Goes through the stages as the search does, and returns each set of choices that they accept.
fn walk(edit lookahead: Lookahead, menu: Menu, chosen: [Choice]) -> List<List<Choice>> {
  if not lookahead.could_start_with(chosen) { return [] }
  if chosen.size == menu.size { return [copy chosen] }
  var sets = List<List<Choice>>()
  for choice in copy lookahead.choices_after(menu, chosen) {
    sets.append(walk(edit lookahead, menu, chosen + [choice]))
  }

  sets
}

test "a stage that runs out of memory forgets its last pair, and accepts the same choices" {
  (menu, fresh) = two_stages()
  var roomy = copy fresh, cramped = copy fresh
  expected = walk(edit roomy, menu, [])
  expect not expected.is_empty() and roomy.later[0].depth == 3

  cramped.later[0].used = most_used - each(0, 25, 100, roomy.later[0].used - 1)
  expect walk(edit cramped, menu, []) == expected
  expect cramped.later[0].used < roomy.later[0].used
  roomy.later[0].tried.retain((before, _) => before.size < 2)
  expect cramped.later[0].tried == roomy.later[0].tried
}

test "a choice that comes out of order isn't counted as tried" {
  (menu, fresh) = two_stages()
  var memory = copy fresh.later[0]
  for choice in menu[1][1..] + menu[1][..1] { memory.remember([], choice, works: true) }
  expect memory.working_after([]) is none

  for choice in menu[1][1..] { memory.remember([], choice, works: true) }
  expect memory.working_after([]) is some(working) and working == menu[1]
}
