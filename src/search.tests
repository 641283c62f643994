import ./menu { Catalog, Item }
import ./policy { Policy }
import ./samples { bank_menu, bank_policy, destination, heading, outline }

// The bank, where a forgotten PIN has become the commonest reason to call.
fn pin_policy() -> Policy {
  var policy = Policy { ..bank_policy(), max_keys: 5 }
  policy.catalog.items["pin"] = destination(3, 900, ["cards"])
  policy
}

test "a common destination is promoted" {
  expect propose(Input { policy: pin_policy(), current: bank_menu() })
    == outline(["1 pin", "2 balance", "3 lost", "4 loans"])
}

test "a reserved choice stays where it is, however common" {
  policy = Policy { ..pin_policy(), reserved_choices: outline(["2 cards", "1 cards/pin"]) }
  expect propose(Input { policy, current: bank_menu() })
    == outline(["2 cards", "1 cards/pin", "2 cards/lost", "1 balance", "3 loans"])
}

test "nothing is proposed if the destinations can't fit" {
  policy = Policy { ..bank_policy(), max_depth: 1 }
  expect propose(Input { policy, current: bank_menu() }) is none
}

// A flat menu with one common destination and three rarer ones, and a heading that it could use.
fn flat_input(max_keys: Int, rare_calls: Size) -> Input {
  items: Map<Text, Item> = Map.of_pairs([
    ("a", destination(4, rare_calls, ["more"])),
    ("b", destination(4, rare_calls, ["more"])),
    ("c", destination(4, rare_calls, ["more"])),
    ("common", destination(20, 40)),
    ("more", heading(1)),
  ])

  Input {
    policy: Policy { catalog: Catalog { items }, max_keys, max_depth: 2 },
    current: outline(["1 a", "2 b", "3 c", "4 common"]),
  }
}

test "rarer destinations are gathered under a heading that wasn't in use" {
  expect propose(flat_input(4, 5))
    == outline(["1 more", "1 more/a", "2 more/b", "3 more/c", "2 common"])
}

test "destinations with no calls stay where they are" {
  expect propose(flat_input(4, 0)) == outline(["1 common", "2 a", "3 b", "4 c"])
}

test "a menu that's over its limit is brought within it, with the fewest moves" {
  menu = try propose(flat_input(3, 0))
  expect menu.count(choice => choice.under.is_empty()) == 3 and menu.size == 5
}
