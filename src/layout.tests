import ./menu { total_ms }
import ./policy { ReservedKey, keeps_rules, find_breach }
import ./relearn { is_easy_to_follow }
import ./samples { bank_menu, bank_policy, destination, outline }

fn bank_layout(policy: Policy) -> Layout {
  Layout.of_current(policy, bank_menu()) else panic("no reserved choice has to move")
}

test "each menu goes by calls for each second, so a short prompt can overtake a popular one" {
  var policy = bank_policy()
  policy.catalog.items["pin"] = destination(1, 5, ["cards"])
  expect bank_layout(policy).outline()
    == outline(["1 balance", "2 cards", "1 cards/pin", "2 cards/lost", "3 loans"])
}

test "keys are given out in order, around the reserved ones" {
  policy = Policy {
    ..bank_policy(),
    reserved_keys: [ReservedKey { key: "2", prompt: "To hear this again" }],
    reserved_choices: outline(["1 loans"]),
  }

  expect bank_layout(policy).outline()
    == outline(["3 balance", "4 cards", "1 cards/lost", "3 cards/pin", "1 loans"])
}

test "choices that are too deep are promoted, and their heading closes" {
  policy = Policy { ..bank_policy(), max_depth: 1, max_keys: 5 }
  expect bank_layout(policy).outline() == outline(["1 balance", "2 lost", "3 loans", "4 pin"])
  expect bank_layout(Policy { ..policy, max_keys: 3 }).score.breaches == 2
}

test "a reserved choice is never promoted" {
  policy = Policy {
    ..bank_policy(),
    max_depth: 1,
    reserved_choices: outline(["2 cards", "1 cards/pin"]),
  }

  expect Layout.of_current(policy, bank_menu()) is none
}

fn Layout.send(edit self, name: Str, heading: Str) {
  id = @nodes.find_where(node => node.name == name) else panic("it's in the bank")
  @move(id, @nodes.find_where(node => node.name == heading) else panic("so is its heading"))
  @close_emptied()
}

test "with a limit on relearning, choices keep their keys, and a newcomer takes no retired one" {
  var layout = try Layout.of_current(Policy { ..bank_policy(), max_keys: 5 }, bank_menu(), 100)
  expect layout.outline()
    == outline(["3 balance", "2 cards", "2 cards/lost", "1 cards/pin", "1 loans"])

  layout.send("pin", "")
  layout.send("lost", "")
  expect layout.outline() == outline(["3 balance", "4 lost", "1 loans", "5 pin"])
}

test "a choice with no key left for it is a breach, though its menu has room" {
  reserved_keys =
    ["5", "6", "7", "8", "9", "0", "*", "#"].map(key => ReservedKey { key, prompt: "" })
  policy = Policy { ..bank_policy(), max_keys: 12, reserved_keys }
  var layout = try Layout.of_current(policy, bank_menu(), 100)
  layout.send("pin", "")
  expect layout.score.breaches == 0
  layout.send("lost", "")
  expect layout.score.breaches == 1 and layout.nodes[main_menu].children.size == 4
}

test "once they're avoided, a menu with one choice is worse than any time within the limit" {
  var policy = Policy { ..bank_policy(), max_keys: 5 }
  policy.catalog.items["pin"] = destination(3, 900, ["cards"])
  var layout = bank_layout(policy)
  slower = layout.score
  layout.send("pin", "")
  expect layout.score < slower

  layout.aim_for(:fewest_one_choice_menus(slower.time_ms))
  quicker = layout.score
  layout.undo()
  expect quicker.one_choice_menus == 1 and layout.score < quicker

  layout.aim_for(:fewest_one_choice_menus(slower.time_ms - 1))
  expect layout.score.overtime_ms == 1 and layout.score > quicker
}

type SmallId = Size where it <= 6

// Every menu has room for all the choices, so no move can cause a breach.
fn roomy_policy() -> Policy { Policy { ..bank_policy(), max_depth: 3, max_keys: 12 } }

// Makes each of these moves that's allowed, and checks that undo would take them all back.
fn Layout.after(self, moves: [(SmallId, SmallId)]) -> Layout {
  var moved = copy self
  for (id, menu) in moves {
    if id != main_menu and moved.is_open(menu) and moved.fits(id, menu) { moved.move(id, menu) }
  }

  moved.close_emptied()

  var undone = copy moved
  undone.undo()
  expect undone.score == @score and undone.outline() == @outline()
  moved
}

test "after any moves, the score is the outline's time, and undo restores it" (
  moves: List<(SmallId, SmallId)>,
) {
  policy = roomy_policy()
  layout = bank_layout(policy).after(moves)
  expect find_breach(policy, layout.outline()) is none
  expect layout.score.time_ms == total_ms(policy.catalog, layout.outline())
}

test "after any moves, the score is overspent just if too many routes have changed" (
  moves: List<(SmallId, SmallId)>,
  percent: Percent,
) {
  policy = roomy_policy()
  layout = (try Layout.of_current(policy, bank_menu(), percent)).after(moves)
  expect (layout.score.overspent == 0)
    == is_easy_to_follow(policy, bank_menu(), layout.outline(), percent)
}

test "after any moves, the score counts the headings with one choice, and the time over the limit" (
  moves: List<(SmallId, SmallId)>,
) {
  policy = roomy_policy()
  var start = bank_layout(policy)
  limit_ms = start.score.time_ms
  start.aim_for(:fewest_one_choice_menus(limit_ms))

  layout = start.after(moves)
  offered = layout.outline()
  expect layout.score.overtime_ms == max(total_ms(policy.catalog, offered) - limit_ms, 0)
  expect layout.score.one_choice_menus
    == ["cards", "more"].count(name => offered.count(choice => choice.under.last() == name) == 1)
}
