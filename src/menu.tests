import ./samples { bank_catalog, bank_menu, outline }

fn waits(menu: [Choice]) -> List<Int> {
  List.filled_by(menu.size, at => wait_ms(bank_catalog(), menu, at))
}

test "a caller hears each menu on the way up to their choice, and no other menu" {
  expect waits(bank_menu()) == [4000, 6000, 9000, 14_000, 7000]
}

test "a caller doesn't hear an earlier menu at the same depth" {
  menu = outline(["1 more", "1 more/loans", "2 cards", "1 cards/lost"])
  expect waits(menu) == [2000, 6000, 4000, 9000]
}

test "prompts are heard in the order of the outline, whatever their keys" {
  expect waits(outline(["9 lost", "1 balance"])) == [5000, 6000]
}

test "the total counts each destination's wait once for each call" {
  expect total_ms(bank_catalog(), bank_menu()) == 10 * 4000 + 5 * 9000 + 20 * 14_000 + 100 * 7000
  expect total_ms(bank_catalog(), []) == 0
}

test "headings and destinations both count as choices, and the main menu may have just one" {
  expect one_choice_menus([]) == 0 and one_choice_menus(outline(["1 pin"])) == 0
  expect one_choice_menus(outline(["1 cards", "1 cards/more", "1 cards/more/pin"])) == 2
  expect one_choice_menus(outline(["1 cards", "1 cards/more", "1 cards/more/pin", "2 cards/lost"]))
    == 1
}
