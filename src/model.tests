// Random small banks, and a slow model of them. The model is written from SPEC.md's and NOTES.md's
// words, and calls none of the program's logic.
import random { Rng }
import ./input { Input }
import ./menu { Catalog, Choice, Item, MenuKey, keypad }
import ./policy { Policy, ReservedKey }

const headings: List<Text> = ["h1", "h2", "h3"]
const destinations: List<Text> = ["a", "b", "c", "d", "e"]

// Its current menu is usable, but often breaks a limit or an approval.
pub fn random_bank(seed: u64) -> Input {
  var rng = random.new(seed), items = Map<Text, Item>()
  for name in headings + destinations {
    calls = rng.choice([0, 1, 1, 5, 30, 31, 400]) else panic("there are counts")
    items[name] = Item {
      kind: if headings.has(name) {
        :heading(if rng.chance(0.2) { rng.between(1, 5) } else { none })
      } else {
        :destination(calls)
      },
      prompt: "For {name}",
      prompt_ms: 500 * rng.between(1, 12),
      approved_under: headings.filter(heading => heading != name and rng.chance(0.75)),
    }
  }

  var policy = Policy {
    catalog: Catalog { items },
    max_keys: rng.between(2, 6),
    max_depth: rng.between(2, 4),
  }

  if rng.chance(0.3) {
    policy.reserved_keys.push(ReservedKey { key: "2", prompt: "To repeat" })
  }

  // A heading's parent is an earlier one, so there's no loop.
  var parents = Map<Text, Text>()
  for at, name in headings + destinations {
    parents[name] =
      rng.choice(["", ""] + headings.first_items(at)) else panic("there's a main menu")
  }

  var current = List<Choice>()
  add_menu(parents, [], true, edit current, edit policy.reserved_choices, edit rng)
  Input { policy, current }
}

// Each heading is reserved and has one destination. The other two can only be in the main menu, so
// nothing can move without leaving a heading empty.
pub fn cramped_bank(seed: u64) -> Input {
  var policy = random_bank(seed).policy
  policy.max_keys = 5 + policy.reserved_keys.size
  policy.reserved_choices.clear()

  var current = List<Choice>()
  for at, name in destinations {
    key = ["1", "3", "4", "5", "6"][at]
    if headings.get(at) is some(heading) {
      policy.reserved_choices.push(Choice { name: heading, key })
      current.append([Choice { name: heading, key }, Choice { name, key: "1", under: [heading] }])
    } else {
      policy.catalog.items[name].approved_under.clear()
      current.push(Choice { name, key })
    }
  }

  Input { policy, current }
}

// A random bank with a limit on relearning. In every other one, so many keys are reserved that the
// free ones can run out.
pub fn staged_bank(seed: u64) -> Input {
  var bank = random_bank(seed), rng = random.new(seed)
  bank.relearn = rng.choice([0, 3, 10, 50, 90, 100])
  if seed % 2 == 0 { return bank }

  var renumbered = List<Choice>()
  for choice in bank.current {
    key = keypad[renumbered.count(other => other.under == choice.under)]
    renumbered.push(Choice { ..choice, key })
  }

  bank.policy.reserved_choices =
    renumbered.filter(choice => bank.policy.reserved_choices.any(each => each.name == choice.name))
  spare = keypad.filter(key => not renumbered.any(choice => choice.key == key))
  bank.policy.reserved_keys = spare[1..].map(key => ReservedKey { key, prompt: "To repeat" })
  bank.policy.max_keys = 12
  for name in headings { bank.policy.catalog.items[name].kind = :heading(none) }
  Input { ..bank, current: renumbered }
}

// A bank at a later stage, whose menus have each retired some or all of their spare keys.
pub fn later_bank(seed: u64) -> Input {
  var bank = staged_bank(seed), rng = random.new(~seed)
  for heading in Set.of(parents_in(bank.current).values()) {
    share = rng.choice([0.5, 0.9, 1.0]) else panic("there are shares")
    for key in keypad {
      is_taken = bank.policy.reserved_keys.any(reserved => reserved.key == key)
        or bank.current.any(
          choice => (choice.under.last() else "") == heading and choice.key == key
        )
      if not is_taken and rng.chance(share) {
        bank.policy.retired_keys.push(MenuKey {
          heading: if heading == "" { none } else { heading },
          key,
        })
      }
    }
  }

  bank
}

fn add_menu(
  parents: Map<Text, Text>,
  under: [Text],
  may_reserve: Bool,
  edit menu: List<Choice>,
  edit reserved: List<Choice>,
  edit rng: Rng,
) {
  var keys: List<Text> = ["1", "3", "4", "5", "6", "7", "8", "9"]
  rng.shuffle(edit keys)
  for at, name in offered(parents, under.last() else "") {
    choice = Choice { name, key: keys[at], under: copy under }
    is_reserved = may_reserve and rng.chance(0.15)
    if is_reserved { reserved.push(choice) }
    menu.push(choice)
    add_menu(parents, under + [name], is_reserved, edit menu, edit reserved, edit rng)
  }
}

// `parents` gives each name's heading, or "" for the main menu. A heading is only offered if
// there's a destination somewhere under it.
fn offered(parents: Map<Text, Text>, heading: Str) -> List<Text> {
  parents.filter_map((name, parent) => {
    is_offered =
      parent == heading and (destinations.has(name) or not offered(parents, name).is_empty())
    if is_offered { "{name}" } else { none }
  })
}

// What a script costs its callers. The first field outweighs the second.
pub data Cost { one_choice_menus: Int, total_ms: Int }

Cost is Ordered

pub fn cost_of(policy: Policy, menu: [Choice]) -> Cost {
  parents = parents_in(menu)
  var total_ms = 0
  for at, choice in menu {
    listeners = menu[at..]
      .filter(later => later.under == choice.under)
      .sum(later => callers(policy, parents, later.name))
    total_ms += policy.catalog.items[choice.name].prompt_ms * listeners
  }

  Cost { one_choice_menus: one_choice_menus(parents), total_ms }
}

// Tries every heading for every name, and every order for every menu. Returns the cost of each way
// that keeps the rules, however slow.
pub fn all_costs(bank: Input) -> List<Cost> {
  var costs = List<Cost>()
  try_parents(bank, Map(), edit costs)
  costs
}

// Returns the least of the costs that are no slower than the current menu.
pub fn best_of(bank: Input, costs: [Cost]) -> Cost? {
  current_ms = cost_of(bank.policy, bank.current).total_ms
  costs.filter(cost => cost.total_ms <= current_ms).min()
}

// Leaves each choice in its menu, and tries every order.
pub fn reordered_cost(bank: Input) -> Cost { least_cost(bank.policy, parents_in(bank.current)) }

fn parents_in(menu: [Choice]) -> Map<Text, Text> {
  Map.of(menu, choice => ("{choice.name}", "{choice.under.last() else ""}"))
}

fn one_choice_menus(parents: Map<Text, Text>) -> Int {
  headings.count(heading => offered(parents, heading).size == 1)
}

fn least_cost(policy: Policy, parents: Map<Text, Text>) -> Cost {
  Cost { one_choice_menus: one_choice_menus(parents), total_ms: least_menu_ms(policy, parents, "") }
}

fn try_parents(bank: Input, parents: Map<Text, Text>, edit costs: List<Cost>) {
  name = (headings + destinations).get(parents.size) else {
    if is_allowed(bank.policy, parents) and can_be_relearned(bank, parents) {
      costs.push(least_cost(bank.policy, parents))
    }

    return
  }

  for parent in [""] + bank.policy.catalog.items[name].approved_under {
    var extended = copy parents
    extended[name] = parent
    try_parents(bank, extended, edit costs)
  }
}

// Returns the headings above a name, outermost first, or none if they form a loop.
fn route(parents: Map<Text, Text>, name: Str) -> List<Text>? {
  var above = List<Text>(), next = copy parents[name]
  while next != "" {
    if above.has(next) { return none }
    above.insert(0, next)
    next = parents[next]
  }

  above
}

fn is_allowed(policy: Policy, parents: Map<Text, Text>) -> Bool {
  if not headings.all(name => route(parents, name) is not none) { return false }
  for heading in [""] + headings {
    names = offered(parents, heading)
    limit = if policy.catalog.items.get(heading)?.kind is some(:heading(some(own))) {
      own
    } else {
      policy.max_keys
    }

    if not names.is_empty() and names.size + policy.reserved_keys.size > limit { return false }
    for name in names {
      above = route(parents, name) else return false
      if above.size + 1 > policy.max_depth { return false }
      if not above.all(outer => policy.catalog.items[name].approved_under.has(outer)) {
        return false
      }
    }
  }

  policy.reserved_choices.all(reserved => {
    route(parents, reserved.name) == reserved.under
      and offered(parents, parents[reserved.name]).has(reserved.name)
  })
}

// A choice that's new to a menu needs a key that isn't reserved, retired or in that menu today. So
// a route changes unless its destination is under the very same headings.
fn can_be_relearned(bank: Input, parents: Map<Text, Text>) -> Bool {
  percent = bank.relearn else return true
  for heading in [""] + headings {
    today = bank.current.filter(choice => (choice.under.last() else "") == heading)
    new = offered(parents, heading).count(name => not today.any(choice => choice.name == name))
    retired = bank.policy.retired_keys.count(each => (each.heading else "") == heading)
    if new + today.size + retired + bank.policy.reserved_keys.size > 12 { return false }
  }

  moved = bank.current.filter(
    choice => destinations.has(choice.name) and route(parents, choice.name) != choice.under
  )

  100 * moved.sum(choice => callers(bank.policy, parents, choice.name))
    <= percent * destinations.sum(name => callers(bank.policy, parents, name))
}

fn callers(policy: Policy, parents: Map<Text, Text>, name: Str) -> Int {
  match policy.catalog.items[name].kind {
    :destination(calls) => calls
    :heading(_) => offered(parents, name).sum(inner => callers(policy, parents, inner))
  }
}

fn least_menu_ms(policy: Policy, parents: Map<Text, Text>, heading: Str) -> Int {
  names = offered(parents, heading)
  prompts =
    names.map(name => (Int(policy.catalog.items[name].prompt_ms), callers(policy, parents, name)))
  least_order_ms(prompts) + names.sum(name => least_menu_ms(policy, parents, name))
}

// Each prompt has its length and its callers. All the callers hear whichever comes first.
fn least_order_ms(prompts: [(Int, Int)]) -> Int {
  listeners = prompts.sum(prompt => prompt.1)
  totals = List.filled_by(prompts.size, first => {
    prompts[first].0 * listeners + least_order_ms(prompts[..first] + prompts[first + 1..])
  })

  totals.min() else 0
}
