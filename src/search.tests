import ./policy { Policy }
import ./samples { bank_menu, bank_policy, destination, outline }

// The bank, where a forgotten PIN has become the commonest reason to call.
fn pin_policy() -> Policy {
  var policy = Policy { ..bank_policy(), max_keys: 5 }
  policy.catalog.items["pin"] = destination(3, 900, ["cards"])
  policy
}

test "a common destination is promoted" {
  expect propose(Input { policy: pin_policy(), current: bank_menu() })
    == outline(["1 pin", "2 balance", "3 lost", "4 loans"])
}

test "a reserved choice stays where it is, however common" {
  policy = Policy { ..pin_policy(), reserved_choices: outline(["2 cards", "1 cards/pin"]) }
  expect propose(Input { policy, current: bank_menu() })
    == outline(["2 cards", "1 cards/pin", "2 cards/lost", "1 balance", "3 loans"])
}

test "nothing is proposed if the destinations can't fit" {
  policy = Policy { ..bank_policy(), max_depth: 1 }
  expect propose(Input { policy, current: bank_menu() }) is none
}
