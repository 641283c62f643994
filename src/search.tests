import ./menu { Catalog, Item, total_ms }
import ./model { cramped_bank, least_total_ms, random_bank, reordered_total_ms, staged_bank }
import ./old_module
import ./policy { Policy, find_breach }
import ./relearn { is_easy_to_follow }
import ./samples { bank_menu, bank_policy, destination, heading, outline }

// The bank, where a forgotten PIN has become the commonest reason to call.
fn pin_policy() -> Policy {
  var policy = Policy { ..bank_policy(), max_keys: 5 }
  policy.catalog.items["pin"] = destination(3, 900, ["cards"])
  policy
}

test "a common destination is promoted" {
  expect propose(Input { policy: pin_policy(), current: bank_menu() })
    == outline(["1 pin", "2 balance", "3 lost", "4 loans"])
}

test "a reserved choice stays where it is, however common" {
  policy = Policy { ..pin_policy(), reserved_choices: outline(["2 cards", "1 cards/pin"]) }
  expect propose(Input { policy, current: bank_menu() })
    == outline(["2 cards", "1 cards/pin", "2 cards/lost", "1 balance", "3 loans"])
}

test "two choices change places, though neither may leave its reserved heading empty" {
  items: Map<Text, Item> = Map.of_pairs([
    ("A", heading(1)),
    ("B", heading(5)),
    ("x", destination(2, 1, ["A", "B"])),
    ("y", destination(2, 4, ["A", "B"])),
  ])

  policy = Policy {
    catalog: Catalog { items },
    max_keys: 2,
    max_depth: 2,
    reserved_choices: outline(["1 A", "2 B"]),
  }

  expect propose(Input { policy, current: outline(["1 A", "1 A/x", "2 B", "1 B/y"]) })
    == outline(["1 A", "1 A/y", "2 B", "1 B/x"])
}

test "nothing is proposed if the destinations can't fit" {
  policy = Policy { ..bank_policy(), max_depth: 1 }
  expect propose(Input { policy, current: bank_menu() }) is none
}

// A flat menu with one common destination and three rarer ones, and a heading that it could use.
fn flat_input(max_keys: Int, rare_calls: Size) -> Input {
  items: Map<Text, Item> = Map.of_pairs([
    ("a", destination(4, rare_calls, ["more"])),
    ("b", destination(4, rare_calls, ["more"])),
    ("c", destination(4, rare_calls, ["more"])),
    ("common", destination(20, 40)),
    ("more", heading(1)),
  ])

  Input {
    policy: Policy { catalog: Catalog { items }, max_keys, max_depth: 2 },
    current: outline(["1 a", "2 b", "3 c", "4 common"]),
  }
}

test "rarer destinations are gathered under a heading that wasn't in use" {
  expect propose(flat_input(4, 5))
    == outline(["1 more", "1 more/a", "2 more/b", "3 more/c", "2 common"])
}

test "destinations with no calls stay where they are" {
  expect propose(flat_input(4, 0)) == outline(["1 common", "2 a", "3 b", "4 c"])
}

test "a menu that's over its limit is brought within it, with the fewest moves" {
  menu = try propose(flat_input(3, 0))
  expect menu.count(choice => choice.under.is_empty()) == 3 and menu.size == 5
}

// The search doesn't promise the best menu, so these banks are fixed and not generated.
test "on small banks, it finds the best menu that there is, or rightly finds none" {
  set_time_limit(120s)
  var possible = 0
  for seed in 0..100 {
    bank = random_bank(u64(seed))
    found = propose(bank).map(menu => total_ms(bank.policy.catalog, menu))
    expect (seed, found) == (seed, least_total_ms(bank))
    if found is not none { possible += 1 }
  }

  expect 50 < possible < 100
}

test "it does so too where no choice can leave its reserved heading unless another takes its place" {
  set_time_limit(120s)
  var possible = 0
  for seed in 0..100 {
    bank = cramped_bank(u64(seed))
    found = propose(bank).map(menu => total_ms(bank.policy.catalog, menu))
    expect (seed, found) == (seed, least_total_ms(bank))
    if found is not none { possible += 1 }
  }

  expect 50 < possible < 100
}

test "it does so too with a limit on relearning, and where the free keys run out" {
  set_time_limit(120s)
  var possible = 0, limited = 0
  for seed in 0..100 {
    bank = staged_bank(u64(seed))
    found = propose(bank).map(menu => total_ms(bank.policy.catalog, menu))
    expect (seed, found) == (seed, least_total_ms(bank))
    if found is not none { possible += 1 }
    if found != least_total_ms(Input { ..bank, relearn: none }) { limited += 1 }
  }

  expect 30 < possible < 100 and limited > 20
}

test "a proposal keeps the rules, and the Go module agrees on its time" (seed: u64) {
  bank = random_bank(seed)
  menu = propose(bank, effort: 20) else return
  expect find_breach(bank.policy, menu) is none
  expect total_ms(bank.policy.catalog, menu) == old_module.total_ms(bank.policy.catalog, menu)
}

test "a menu that keeps the rules ends up at least as quick as the old sort made it" (seed: u64) {
  bank = random_bank(seed)
  if find_breach(bank.policy, bank.current) is not none { return }

  menu = try propose(bank, effort: 20)
  expect total_ms(bank.policy.catalog, menu)
    <= old_module.sorted_total_ms(bank.policy.catalog, bank.current)
}

test "a limited proposal keeps all the rules, and is no slower than reordering each menu" (
  seed: u64,
) {
  bank = staged_bank(seed)
  catalog = bank.policy.catalog
  proposal = propose(bank, effort: 20)
  if proposal is some(menu) {
    expect find_breach(bank.policy, menu) is none
    expect is_easy_to_follow(catalog, bank.current, menu, try bank.relearn)
  }

  if find_breach(bank.policy, bank.current) is none {
    expect total_ms(catalog, try proposal) <= reordered_total_ms(bank)
  }
}
