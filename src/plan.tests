import sim
import tasks
import ./changes { find_delays }
import ./samples { bank_menu, bank_policy, outline }

fn bank() -> Input { Input { policy: bank_policy(), current: bank_menu() } }

fn quicker() -> List<Choice> {
  outline(["1 balance", "2 cards", "1 cards/lost", "2 cards/pin", "3 loans"])
}

fn slower() -> List<Choice> { outline(["1 loans", "2 pin", "3 lost", "4 balance"]) }

// The bank's menu on other keys, which takes just as long.
fn renumbered() -> List<Choice> {
  outline(["1 loans", "2 cards", "1 cards/pin", "2 cards/lost", "4 balance"])
}

test "a quicker menu is taken" { expect Plan.choose(bank(), quicker()).menu == quicker() }

test "the current menu stays unless the proposal saves time" {
  roomy = Input { ..bank(), policy: Policy { ..bank_policy(), max_keys: 5 } }
  plan = Plan.choose(roomy, each(some(slower()), some(renumbered()), none))
  expect plan.menu == bank_menu() and find_delays(plan).is_empty()
}

test "a menu that breaks a rule is replaced by one that's as quick, but never by a slower one" {
  flat = Input { ..bank(), policy: Policy { ..bank_policy(), max_keys: 5, max_depth: 1 } }
  expect Plan.choose(flat, each(some(slower()), none)) fails NoMenu { breach: :too_deep("pin") }

  moved = Input {
    ..bank(),
    policy: Policy { ..bank_policy(), reserved_choices: outline(["4 balance"]) },
  }

  expect Plan.choose(moved, renumbered()).menu == renumbered()
}

test "a menu with one choice goes for no saving, but never for a loss" {
  var policy = Policy { ..bank_policy(), max_keys: 5 }
  policy.catalog.items["loans"].kind = :destination(0)
  current = outline(["1 balance", "2 lost", "3 pin", "4 more", "1 more/loans"])
  as_quick = outline(["1 balance", "2 lost", "3 pin", "4 loans"])
  expect Plan.choose(Input { policy, current }, as_quick).menu == as_quick
  expect Plan.choose(Input { policy, current }, slower()).menu == current
}

test "a menu with one choice is never brought in for a saving, unless a broken rule needs it" {
  promoted = outline(["1 balance", "2 lost", "3 cards", "1 cards/pin", "4 loans"])
  var roomy = Input { ..bank(), policy: Policy { ..bank_policy(), max_keys: 5 } }
  expect Plan.choose(roomy, promoted).menu == bank_menu()

  roomy.policy.catalog.items["lost"].approved_under.clear()
  expect Plan.choose(roomy, promoted).menu == promoted
}

test "a proposal that breaks a rule is never taken, however quick it is" {
  sim.allow_panics(1)
  expect tasks.isolated(() => Plan.choose(bank(), outline(["1 balance"]))) fails tasks.StopReport {
    reason: :panic,
    ..,
  }
}

test "nor is one that reuses a key or changes too many, if relearning is limited" {
  promoted = outline(["3 balance", "4 lost", "1 loans", "5 pin"])
  roomy = Input { ..bank(), policy: Policy { ..bank_policy(), max_keys: 5 } }
  expect Plan.choose(Input { ..roomy, relearn: 19 }, promoted).menu == promoted

  sim.allow_panics(2)
  expect tasks.isolated(
    () => Plan.choose(Input { ..roomy, relearn: 18 }, promoted)
  ) fails tasks.StopReport { reason: :panic, .. }
  expect tasks.isolated(
    () => Plan.choose(Input { ..roomy, relearn: 100 }, quicker())
  ) fails tasks.StopReport { reason: :panic, .. }
}

test "nor is one that takes a retired key, though without a limit it may" {
  promoted = outline(["3 balance", "4 lost", "1 loans", "5 pin"])
  retired_keys: List<MenuKey> = [MenuKey { heading: none, key: "5" }]
  listed = Input { ..bank(), policy: Policy { ..bank_policy(), max_keys: 5, retired_keys } }
  expect Plan.choose(listed, promoted).menu == promoted

  sim.allow_panics(1)
  expect tasks.isolated(
    () => Plan.choose(Input { ..listed, relearn: 100 }, promoted)
  ) fails tasks.StopReport { reason: :panic, .. }
}
