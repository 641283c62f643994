import ./input { Input }
import ./samples { bank_menu, bank_policy, outline }

fn bank() -> Input { Input { policy: bank_policy(), current: bank_menu() } }

fn plan_for(lines: [Str]) -> Plan { Plan.choose(bank(), outline(lines)) }

test "a quicker menu's slower destinations are listed" {
  plan = plan_for(["1 balance", "2 cards", "1 cards/lost", "2 cards/pin", "3 loans"])
  expect find_delays(plan) == [
    Delay { name: "loans", current_ms: 4000, new_ms: 7000 },
    Delay { name: "pin", current_ms: 9000, new_ms: 11_000 },
  ]
}

test "each destination whose route changed is listed, with where its old keys lead" {
  expect find_key_changes(Plan.choose(bank(), none)).is_empty()

  plan = plan_for(["1 balance", "2 lost", "4 more", "1 more/loans", "2 more/pin"])
  expect find_key_changes(plan).map(change => (change.name, change.old_keys_reach)) == [
    ("loans", :destination("balance")),
    ("pin", :destination("lost")),
    ("lost", :destination("lost")),
    ("balance", :nothing),
  ]
}

test "a route is only its keys, so a destination that has them under another heading isn't listed" {
  plan = plan_for(["3 balance", "1 lost", "2 more", "1 more/pin", "2 more/loans"])
  expect find_key_changes(plan) == [
    KeyChange {
      name: "loans",
      current: ["1"],
      new: ["2", "2"],
      old_keys_reach: :destination("lost"),
    },
    KeyChange {
      name: "lost",
      current: ["2", "2"],
      new: ["1"],
      old_keys_reach: :destination("loans"),
    },
  ]
}
