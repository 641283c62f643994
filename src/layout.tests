import ./menu { total_ms }
import ./policy { ReservedKey, keeps_rules, find_breach }
import ./samples { bank_menu, bank_policy, destination, outline }

fn bank_layout(policy: Policy) -> Layout {
  Layout.of_current(policy, bank_menu()) else panic("no reserved choice has to move")
}

test "each menu goes by calls for each second, so a short prompt can overtake a popular one" {
  var policy = bank_policy()
  policy.catalog.items["pin"] = destination(1, 5, ["cards"])
  expect bank_layout(policy).outline(policy)
    == outline(["1 balance", "2 cards", "1 cards/pin", "2 cards/lost", "3 loans"])
}

test "keys are given out in order, around the reserved ones" {
  policy = Policy {
    ..bank_policy(),
    reserved_keys: [ReservedKey { key: "2", prompt: "To hear this again" }],
    reserved_choices: outline(["1 loans"]),
  }

  expect bank_layout(policy).outline(policy)
    == outline(["3 balance", "4 cards", "1 cards/lost", "3 cards/pin", "1 loans"])
}

test "choices that are too deep are promoted, and their heading closes" {
  policy = Policy { ..bank_policy(), max_depth: 1, max_keys: 5 }
  expect bank_layout(policy).outline(policy) == outline(["1 balance", "2 lost", "3 loans", "4 pin"])
  expect bank_layout(Policy { ..policy, max_keys: 3 }).score.breaches == 2
}

test "a reserved choice is never promoted" {
  policy = Policy {
    ..bank_policy(),
    max_depth: 1,
    reserved_choices: outline(["2 cards", "1 cards/pin"]),
  }

  expect Layout.of_current(policy, bank_menu()) is none
}

type SmallId = Size where it <= 6

test "after any moves, the score is the outline's time, and undo restores it" (
  moves: List<(SmallId, SmallId)>,
) {
  policy = Policy { ..bank_policy(), max_depth: 3, max_keys: 12 }
  var layout = bank_layout(policy)
  start = copy layout
  for (id, menu) in moves {
    if id == main_menu or not layout.is_open(menu) or not layout.fits(id, menu) { continue }
    layout.move(id, menu)
  }

  layout.close_emptied()
  expect find_breach(policy, layout.outline(policy)) is none
  expect layout.score.time_ms == total_ms(policy.catalog, layout.outline(policy))

  layout.undo()
  expect layout.score == start.score and layout.outline(policy) == start.outline(policy)
}
