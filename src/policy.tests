import ./menu { Item }
import ./samples { bank_menu, bank_policy, outline }

fn breach_in(lines: [Str]) -> Breach? { find_breach(bank_policy(), outline(lines)) }

test "a menu that's exactly at its limits keeps the rules" {
  expect find_breach(bank_policy(), bank_menu()) is none
}

test "each destination is offered exactly once" {
  expect breach_in(["1 loans", "2 pin", "3 lost"]) == :missing("balance")
  expect breach_in(["1 loans", "2 pin", "3 cards", "1 cards/pin"]) == :repeated("pin")
  expect breach_in(["1 more", "1 more/loans", "2 more", "1 more/pin", "3 cards", "1 cards/lost"])
    == :missing("balance")

  expect breach_in(["1 gifts"]) == :unknown("gifts")
}

test "a heading is offered at most once, and leads somewhere" {
  expect breach_in(["1 loans", "2 cards", "1 cards/pin", "3 cards", "1 cards/lost", "4 balance"])
    == :repeated("cards")

  expect breach_in(["1 cards", "2 loans", "3 pin", "4 lost", "5 balance"])
    == :empty_heading("cards")
  expect breach_in(["1 loans", "2 pin", "3 lost", "4 balance", "5 more"]) == :empty_heading("more")
}

test "a choice can't be in a menu that no key leads to" {
  expect breach_in(["1 cards/pin", "2 cards/lost", "1 loans", "2 balance"]) == :out_of_place("pin")
  expect breach_in(["1 loans", "1 loans/pin", "2 lost", "3 balance"]) == :out_of_place("pin")
}

test "a key has one meaning in a menu" {
  expect breach_in(["1 loans", "2 cards", "1 cards/pin", "2 cards/lost", "1 balance"])
    == :shared_key("loans")

  expect breach_in(["1 loans", "2 cards", "1 cards/pin", "0 cards/lost", "3 balance"])
    == :takes_reserved_key("lost")
}

test "a reserved choice keeps both its key and its menu" {
  policy = Policy { ..bank_policy(), reserved_choices: outline([each("1 balance", "2 lost")]) }
  expect find_breach(policy, bank_menu()) == :left_reserved_key(policy.reserved_choices[0].name)
}

test "every heading above a choice has to be approved for it" {
  expect breach_in(["1 cards", "1 cards/loans", "2 cards/pin", "3 cards/lost", "2 balance"])
    == :not_approved("loans")

  deeper = Policy { ..bank_policy(), max_depth: 3 }
  menu =
    outline(["1 cards", "1 cards/more", "1 cards/more/loans", "2 cards/pin", "2 lost", "3 balance"])
  expect find_breach(deeper, menu) == :not_approved("loans")
}

test "the limits on depth and keys are exact, and count the reserved keys" {
  expect find_breach(Policy { ..bank_policy(), max_depth: 1 }, bank_menu()) == :too_deep("pin")
  expect find_breach(Policy { ..bank_policy(), max_keys: 3 }, bank_menu())
    == :too_many_keys("loans")
}

test "a heading's own limit replaces the general one in its menu" {
  var policy = bank_policy()
  policy.catalog.items["cards"] = Item { kind: :heading(2), prompt: "For cards", prompt_ms: 2000 }
  expect find_breach(policy, bank_menu()) == :too_many_keys("pin")
}

test "a heading's own limit may be higher too, and reaches neither the menu above nor one below" {
  var policy = Policy { ..bank_policy(), max_keys: 3, max_depth: 3 }
  policy.catalog.items["cards"].kind = :heading(4)
  policy.catalog.items["loans"].approved_under.push("cards")
  policy.catalog.items["lost"].approved_under.push("more")

  wide = outline(["1 cards", "1 cards/pin", "2 cards/lost", "3 cards/loans", "2 balance"])
  expect find_breach(policy, wide) is none
  expect find_breach(policy, bank_menu()) == :too_many_keys("loans")

  nested = outline([
    "1 cards", "1 cards/more", "1 cards/more/pin", "2 cards/more/lost", "3 cards/more/loans",
    "2 balance",
  ])
  expect find_breach(policy, nested) == :too_many_keys("pin")
}
