import ./menu { Catalog, Item, total_ms }
import ./model {
  Cost, all_costs, best_of, cost_of, cramped_bank, later_bank, random_bank, reordered_cost,
  staged_bank,
}
import ./old_module
import ./policy { Policy, find_breach }
import ./relearn { is_easy_to_follow }
import ./samples { bank_menu, bank_policy, destination, heading, outline }

// The bank, where a forgotten PIN has become the commonest reason to call.
fn pin_policy() -> Policy {
  var policy = Policy { ..bank_policy(), max_keys: 5 }
  policy.catalog.items["pin"] = destination(3, 900, ["cards"])
  policy
}

test "a common destination is promoted" {
  expect propose(Input { policy: pin_policy(), current: bank_menu() })
    == outline(["1 pin", "2 balance", "3 lost", "4 loans"])
}

test "a reserved choice stays where it is, however common" {
  policy = Policy { ..pin_policy(), reserved_choices: outline(["2 cards", "1 cards/pin"]) }
  expect propose(Input { policy, current: bank_menu() })
    == outline(["2 cards", "1 cards/pin", "2 cards/lost", "1 balance", "3 loans"])
}

test "two choices change places, though neither may leave its reserved heading empty" {
  items: Map<Text, Item> = Map.of_pairs([
    ("A", heading(1)),
    ("B", heading(5)),
    ("x", destination(2, 1, ["A", "B"])),
    ("y", destination(2, 4, ["A", "B"])),
  ])

  policy = Policy {
    catalog: Catalog { items },
    max_keys: 2,
    max_depth: 2,
    reserved_choices: outline(["1 A", "2 B"]),
  }

  expect propose(Input { policy, current: outline(["1 A", "1 A/x", "2 B", "1 B/y"]) })
    == outline(["1 A", "1 A/y", "2 B", "1 B/x"])
}

test "nothing is proposed if the destinations can't fit" {
  policy = Policy { ..bank_policy(), max_depth: 1 }
  expect propose(Input { policy, current: bank_menu() }) is none
}

// A flat menu with one common destination and three rarer ones, and a heading that it could use.
fn flat_input(max_keys: Int, rare_calls: Size) -> Input {
  items: Map<Text, Item> = Map.of_pairs([
    ("a", destination(4, rare_calls, ["more"])),
    ("b", destination(4, rare_calls, ["more"])),
    ("c", destination(4, rare_calls, ["more"])),
    ("common", destination(20, 40)),
    ("more", heading(1)),
  ])

  Input {
    policy: Policy { catalog: Catalog { items }, max_keys, max_depth: 2 },
    current: outline(["1 a", "2 b", "3 c", "4 common"]),
  }
}

test "rarer destinations are gathered under a heading that wasn't in use" {
  expect propose(flat_input(4, 5))
    == outline(["1 more", "1 more/a", "2 more/b", "3 more/c", "2 common"])
}

test "destinations with no calls stay where they are" {
  expect propose(flat_input(4, 0)) == outline(["1 common", "2 a", "3 b", "4 c"])
}

test "a menu that's over its limit is brought within it, with the fewest moves" {
  menu = try propose(flat_input(3, 0))
  expect menu.count(choice => choice.under.is_empty()) == 3 and menu.size == 5
}

// A short heading hides a long prompt, which the callers to fees would otherwise hear.
fn hidden_input(current: [Str]) -> Input {
  items: Map<Text, Item> = Map.of_pairs([
    ("balance", destination(1, 100)),
    ("fees", destination(3, 10)),
    ("advice", destination(8, 30, ["loans"])),
    ("loans", heading(1)),
  ])

  Input {
    policy: Policy { catalog: Catalog { items }, max_keys: 4, max_depth: 2 },
    current: outline(current),
  }
}

const slow_start: List<Str> = ["1 fees", "2 loans", "1 loans/advice", "3 balance"]
const quickest_start: List<Str> = ["1 balance", "2 loans", "1 loans/advice", "3 fees"]

test "a heading with one choice is dropped, unless that would be slower than the current menu" {
  expect propose(hidden_input(slow_start)) == outline(["1 balance", "2 advice", "3 fees"])
  expect propose(hidden_input(quickest_start)) == outline(quickest_start)
}

test "a reserved heading gets a second choice if there's one for it, and otherwise keeps its one" {
  var bank = hidden_input(slow_start)
  bank.policy.reserved_choices = outline(["2 loans"])
  expect propose(bank) == outline(quickest_start)

  bank.policy.catalog.items["fees"].approved_under.push("loans")
  expect propose(bank) == outline(["1 balance", "2 loans", "1 loans/advice", "2 loans/fees"])
}

test "a heading keeps its one choice if moving that would change too many calls' keys" {
  // Advice has 30 of 140 calls, which is 21.4%.
  expect propose(Input { ..hidden_input(slow_start), relearn: 21 })
    == outline(["3 balance", "2 loans", "1 loans/advice", "1 fees"])

  expect propose(Input { ..hidden_input(slow_start), relearn: 22 })
    == outline(["3 balance", "4 advice", "1 fees"])
}

test "a heading that has to keep its one choice doesn't excuse another" {
  var bank = hidden_input(slow_start + ["4 help", "1 help/agent"])
  bank.policy.catalog.items["help"] = heading(1)
  bank.policy.catalog.items["agent"] = destination(1, 0, ["help"])
  bank.policy.reserved_choices = outline(["4 help"])
  expect propose(bank) == outline(["1 balance", "2 advice", "3 fees", "4 help", "1 help/agent"])
}

fn least_ms(costs: [Cost]) -> Int? { costs.map(cost => cost.total_ms).min() }

// Counts what some banks have put to the test.
data Tally {
  possible: Int = 0,
  paid: Int = 0,  // The best menu isn't the quickest.
  kept: Int = 0,  // The best menu has a heading with one choice.
}

// Compares a bank's proposal with the model, and returns the least time of any menu. If that's
// slower than the current one, the quickest is proposed, only to be refused.
fn Tally.expect_best(edit self, seed: Int, bank: Input) -> Int? {
  found = propose(bank).map(menu => cost_of(bank.policy, menu))
  costs = all_costs(bank)
  if best_of(bank, costs) is some(best) {
    expect (seed, found) == (seed, some(best))
    if best.total_ms != least_ms(costs) { @paid += 1 }
    if best.one_choice_menus > 0 { @kept += 1 }
  } else {
    expect (seed, found?.total_ms) == (seed, least_ms(costs))
  }

  if found is not none { @possible += 1 }
  least_ms(costs)
}

// The search doesn't promise the best menu, so these banks are fixed and not generated.
test "on small banks, it finds the best menu that there is, or rightly finds none" {
  set_time_limit(480s)
  var tally = Tally {}
  for seed in 0..100 { _ = tally.expect_best(seed, random_bank(u64(seed))) }

  expect 50 < tally.possible < 100 and tally.paid > 5 and tally.kept > 1
}

test "it does so too where no choice can leave its reserved heading unless another takes its place" {
  set_time_limit(480s)
  var tally = Tally {}
  for seed in 0..100 { _ = tally.expect_best(seed, cramped_bank(u64(seed))) }

  expect 50 < tally.possible < 100
}

test "it does so too with a limit on relearning, and where the free keys run out" {
  set_time_limit(480s)
  var tally = Tally {}, limited = 0
  for seed in 0..100 {
    bank = staged_bank(u64(seed))
    unlimited_ms = least_ms(all_costs(Input { ..bank, relearn: none }))
    if tally.expect_best(seed, bank) != unlimited_ms { limited += 1 }
  }

  expect 30 < tally.possible < 100 and limited > 20 and tally.paid > 5 and tally.kept > 5
}

test "it does so too where earlier stages have retired keys" {
  set_time_limit(480s)
  var tally = Tally {}, limited = 0
  for seed in 0..60 {
    unlisted_ms = least_ms(all_costs(staged_bank(u64(seed))))
    if tally.expect_best(seed, later_bank(u64(seed))) != unlisted_ms { limited += 1 }
  }

  expect 15 < tally.possible < 60 and limited > 10
}

test "without a limit on relearning, retired keys make no difference" (seed: u64) {
  expect propose(Input { ..later_bank(seed), relearn: none }, effort: 5)
    == propose(Input { ..staged_bank(seed), relearn: none }, effort: 5)
}

test "a proposal keeps the rules, and the Go module agrees on its time" (seed: u64) {
  bank = random_bank(seed)
  menu = propose(bank, effort: 20) else return
  expect find_breach(bank.policy, menu) is none
  expect total_ms(bank.policy.catalog, menu) == old_module.total_ms(bank.policy.catalog, menu)
}

test "a menu that keeps the rules is only slower than the old sort to lose a one-choice menu" (
  seed: u64,
) {
  bank = random_bank(seed)
  if find_breach(bank.policy, bank.current) is not none { return }

  menu = try propose(bank, effort: 20)
  current = cost_of(bank.policy, bank.current)
  sorted_ms = old_module.sorted_total_ms(bank.policy.catalog, bank.current)
  expect cost_of(bank.policy, menu) <= Cost { ..current, total_ms: sorted_ms }
  expect total_ms(bank.policy.catalog, menu) <= current.total_ms
}

test "a limited proposal keeps all the rules, and is no worse than reordering each menu" (
  seed: u64,
) {
  bank = staged_bank(seed)
  catalog = bank.policy.catalog
  proposal = propose(bank, effort: 20)
  if proposal is some(menu) {
    expect find_breach(bank.policy, menu) is none
    expect is_easy_to_follow(bank.policy, bank.current, menu, try bank.relearn)
  }

  if find_breach(bank.policy, bank.current) is none {
    expect cost_of(bank.policy, try proposal) <= reordered_cost(bank)
    expect total_ms(catalog, try proposal) <= total_ms(catalog, bank.current)
  }
}
