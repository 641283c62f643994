import ./samples { bank_catalog, bank_menu }

fn dialed(keys: [Key]) -> Arrival { dial(bank_catalog(), bank_menu(), keys) }

test "a destination's route has the key of each heading above it, and then its own" {
  expect route_to(bank_menu(), "balance") == ["3"]
  expect route_to(bank_menu(), "pin") == ["2", "1"]
}

test "keys reach the first destination on their way, even with some left over" {
  expect dialed(["2", "1"]) == :destination("pin")
  expect dialed(["1", "2"]) == :destination("loans")
}

test "keys may run out in a menu, or come to one that their menu doesn't offer" {
  expect dialed(["2"]) == :in_menu
  expect dialed(["2", "3"]) == :nothing and dialed(["4", "1"]) == :nothing
}
