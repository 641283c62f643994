import ./samples { bank_catalog, bank_menu, destination, outline }

fn is_followed(lines: [Str], percent: Percent = 100) -> Bool {
  is_easy_to_follow(bank_catalog(), bank_menu(), outline(lines), percent)
}

test "a choice that stays in its menu keeps its key, wherever it's announced" {
  expect is_followed(["3 balance", "2 cards", "2 cards/lost", "1 cards/pin", "1 loans"], 0)
  expect not is_followed(["4 balance", "2 cards", "2 cards/lost", "1 cards/pin", "1 loans"])
}

test "a key that a choice leaves goes to nothing else in that menu" {
  expect is_followed(["3 balance", "4 lost", "5 pin", "1 loans"])
  expect not is_followed(["3 balance", "2 lost", "5 pin", "1 loans"])
}

test "a heading's menu keeps its keys wherever the heading moves" {
  start: List<Str> = ["1 loans", "3 balance", "4 more", "1 more/cards"]
  expect is_followed(start + ["1 more/cards/pin", "2 more/cards/lost"])
  expect not is_followed(start + ["2 more/cards/pin", "1 more/cards/lost"])
}

test "moving a heading changes every route under it, and the share is counted exactly" {
  // That's 25 of 135 calls, which is 18.5%.
  moved: List<Str> = [
    "1 loans", "3 balance", "4 more", "1 more/cards", "1 more/cards/pin", "2 more/cards/lost",
  ]
  expect is_followed(moved, 19) and not is_followed(moved, 18)
}

test "the share of the largest counts is exact too" {
  var catalog = bank_catalog()
  for name in ["loans", "pin", "lost", "balance"] { catalog.items[name] = destination(1, 1 << 56) }

  menu = outline(["1 loans", "2 cards", "1 cards/pin", "4 lost", "3 balance"])
  expect is_easy_to_follow(catalog, bank_menu(), menu, 25)
  catalog.items["loans"] = destination(1, (1 << 56) - 1)
  expect not is_easy_to_follow(catalog, bank_menu(), menu, 25)
}
