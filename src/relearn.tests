import ./samples { bank_menu, bank_policy, destination, outline }

fn is_followed(lines: [Str], percent: Percent = 100) -> Bool {
  is_easy_to_follow(bank_policy(), bank_menu(), outline(lines), percent)
}

test "a choice that stays in its menu keeps its key, wherever it's announced" {
  expect is_followed(["3 balance", "2 cards", "2 cards/lost", "1 cards/pin", "1 loans"], 0)
  expect not is_followed(["4 balance", "2 cards", "2 cards/lost", "1 cards/pin", "1 loans"])
}

test "a key that a choice leaves goes to nothing else in that menu" {
  expect is_followed(["3 balance", "4 lost", "5 pin", "1 loans"])
  expect not is_followed(["3 balance", "2 lost", "5 pin", "1 loans"])
}

test "a key that's listed as retired goes to no choice, though another menu may have it" {
  policy = Policy { ..bank_policy(), retired_keys: [MenuKey { heading: "cards", key: "4" }] }
  in_main =
    outline(["1 loans", "2 cards", "1 cards/pin", "2 cards/lost", "4 more", "1 more/balance"])
  in_cards = outline(["1 loans", "2 cards", "1 cards/pin", "2 cards/lost", "4 cards/balance"])
  expect is_easy_to_follow(policy, bank_menu(), in_main, 100)
  expect not is_easy_to_follow(policy, bank_menu(), in_cards, 100)
  expect is_easy_to_follow(bank_policy(), bank_menu(), in_cards, 100)
}

test "a heading's menu keeps its keys wherever the heading moves" {
  start: List<Str> = ["1 loans", "3 balance", "4 more", "1 more/cards"]
  expect is_followed(start + ["1 more/cards/pin", "2 more/cards/lost"])
  expect not is_followed(start + ["2 more/cards/pin", "1 more/cards/lost"])
}

test "moving a heading changes every route under it, and the share is counted exactly" {
  // That's 25 of 135 calls, which is 18.5%.
  moved: List<Str> = [
    "1 loans", "3 balance", "4 more", "1 more/cards", "1 more/cards/pin", "2 more/cards/lost",
  ]
  expect is_followed(moved, 19) and not is_followed(moved, 18)
}

test "the share of the largest counts is exact too" {
  var policy = bank_policy()
  for name in ["loans", "pin", "lost", "balance"] {
    policy.catalog.items[name] = destination(1, 1 << 56)
  }

  menu = outline(["1 loans", "2 cards", "1 cards/pin", "4 lost", "3 balance"])
  expect is_easy_to_follow(policy, bank_menu(), menu, 25)
  policy.catalog.items["loans"] = destination(1, (1 << 56) - 1)
  expect not is_easy_to_follow(policy, bank_menu(), menu, 25)
}
