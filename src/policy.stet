// The bank's rules for a menu. Each is stated for the prover, and then tested by `find_breach`.
//
// The statements call none of the program's code. If they did, a slip there would change the rule
// along with its test, and the proof would still pass.
import ./menu { Catalog, Choice, Key, KeyLimit, MenuKey }

// A key that means the same in every menu, such as 0 for an agent. It's announced last.
pub data ReservedKey { key: Key, prompt: Text }

pub data Policy {
  catalog: Catalog,
  max_keys: KeyLimit,
  max_depth: Size,  // The main menu alone has a depth of 1.
  reserved_keys: List<ReservedKey> = [],
  reserved_choices: List<Choice> = [],  // These have to stay on their key, in their menu.
  retired_keys: List<MenuKey> = [],     // Those that the menu file lists, from earlier stages.
}

// How a menu breaks the rules. Each case has the name of a destination or a heading.
pub type Breach =
  | unknown(Text)
  | missing(Text)
  | repeated(Text)
  | out_of_place(Text)
  | empty_heading(Text)
  | shared_key(Text)
  | takes_reserved_key(Text)
  | left_reserved_key(Text)
  | not_approved(Text)
  | too_deep(Text)
  | too_many_keys(Text)

// Every destination is offered exactly once, a heading at most once, and nothing else is offered.
pub spec fn offers_each_once(catalog: Catalog, menu: [Choice]) -> Bool {
  (every choice in menu { catalog.items.has(choice.name) }) and every name, item in catalog.items {
    match item.kind {
      :destination(_) => menu.count(choice => choice.name == name) == 1
      :heading(_) => menu.count(choice => choice.name == name) <= 1
    }
  }
}

pub spec fn names_heading(catalog: Catalog, name: Text) -> Bool {
  catalog.items.get(name)?.kind is some(:heading(_))
}

// The menu starts in the main menu. A heading is followed by its own first choice, and a
// destination by a choice of a menu that's already open.
pub spec fn is_outline(catalog: Catalog, menu: [Choice]) -> Bool {
  (menu.size == 0
      or (menu[0].under.size == 0 and not names_heading(catalog, menu[menu.size - 1].name)))
    and every at in 1..menu.size {
      if names_heading(catalog, menu[at - 1].name) {
        menu[at].under == menu[at - 1].under + [menu[at - 1].name]
      } else {
        menu[at].under.is_prefix_of(menu[at - 1].under)
      }
    }
}

// In any one menu, a key has one meaning.
pub spec fn has_distinct_keys(policy: Policy, menu: [Choice]) -> Bool {
  every choice in menu {
    menu.count(other => other.under == choice.under and other.key == choice.key) == 1
      and every reserved in policy.reserved_keys { reserved.key != choice.key }
  }
}

// A caller can use the menu, though the bank may not allow it.
pub spec fn is_usable(policy: Policy, menu: [Choice]) -> Bool {
  offers_each_once(policy.catalog, menu)
    and is_outline(policy.catalog, menu)
    and has_distinct_keys(policy, menu)
}

// Every heading above a choice is approved for it, and not just the nearest one.
pub spec fn is_approved(catalog: Catalog, choice: Choice) -> Bool {
  every heading in choice.under {
    catalog.items.get(choice.name) is some(item) and item.approved_under.has(heading)
  }
}

// A menu has the general limit, unless the heading that opens it has its own. The limits of the
// headings further up don't reach it.
pub spec fn allowed_keys(policy: Policy, under: [Text]) -> Int {
  if under.size == 0 { return policy.max_keys }
  match policy.catalog.items.get(under[under.size - 1])?.kind {
    some(:heading(some(own_limit))) => own_limit
    else => policy.max_keys
  }
}

// The menu that offers `choice` is within its limits. The reserved keys count toward them.
pub spec fn is_within_limits(policy: Policy, menu: [Choice], choice: Choice) -> Bool {
  choice.under.size + 1 <= policy.max_depth
    and menu.count(other => other.under == choice.under) + policy.reserved_keys.size
      <= allowed_keys(policy, choice.under)
}

pub spec fn keeps_rules(policy: Policy, menu: [Choice]) -> Bool {
  is_usable(policy, menu)
    and (every reserved in policy.reserved_choices { menu.has(reserved) })
    and every choice in menu {
      is_approved(policy.catalog, choice) and is_within_limits(policy, menu, choice)
    }
}

// Nobody is cut off. Each heading above a choice is itself offered, in the menu just above, so
// there are keys to press all the way there.
pub proof fn keys_lead_to(policy: Policy, menu: [Choice], at: Int, level: Int) {
  require is_usable(policy, menu), 0 <= at < menu.size, 0 <= level < menu[at].under.size
  claim any heading in menu {
    names_heading(policy.catalog, heading.name)
      and heading.name == menu[at].under[level]
      and heading.under == menu[at].under[..level]
  }

  decreases at

  if at > 0 and level < menu[at - 1].under.size { keys_lead_to(policy, menu, at - 1, level) }
}

pub proof fn name_has_one_choice(policy: Policy, menu: [Choice], a: Choice, b: Choice) {
  require is_usable(policy, menu), menu.has(a), menu.has(b), a.name == b.name
  claim a == b
}

// Nobody who presses a reserved choice's key in its menu ends up somewhere else.
pub proof fn reserved_key_leads_nowhere_else(policy: Policy, menu: [Choice], reserved: Choice) {
  require keeps_rules(policy, menu), policy.reserved_choices.has(reserved)
  claim every choice in menu {
    if choice.under == reserved.under and choice.key == reserved.key {
      choice.name == reserved.name
    }
  }
}

// Nobody sits through more keys than the bank allows for the heading that they chose.
pub proof fn heading_keeps_its_limit(policy: Policy, menu: [Choice], heading: Choice, limit: Int) {
  require keeps_rules(policy, menu), menu.has(heading)
  require policy.catalog.items.get(heading.name)?.kind is some(:heading(own_limit))
    and limit == (own_limit else policy.max_keys)
  claim menu.count(choice => choice.under == heading.under + [heading.name])
      + policy.reserved_keys.size
    <= limit
}

// Nor do they in the main menu, whatever limits the headings have.
pub proof fn main_menu_keeps_its_limit(policy: Policy, menu: [Choice]) {
  require keeps_rules(policy, menu), menu.size > 0
  claim menu.count(choice => choice.under.size == 0) + policy.reserved_keys.size <= policy.max_keys
}

// Returns the most keys that the menu under these headings may have.
pub fn Policy.key_limit(self, under: [Text]) -> KeyLimit {
  claim result == allowed_keys(self, under)

  heading = under.last() else return @max_keys
  if @catalog.item(heading).kind is :heading(some(own_limit)) { own_limit } else { @max_keys }
}

pub fn find_breach(policy: Policy, menu: [Choice]) -> Breach? {
  claim (result is none) == keeps_rules(policy, menu)

  if find_defect(policy, menu) is some(defect) { return defect }

  for reserved in policy.reserved_choices {
    if not menu.has(reserved) { return :left_reserved_key(reserved.name) }
  }

  for choice in menu {
    if find_misplacement(policy, menu, choice) is some(breach) { return breach }
  }

  none
}

// Returns a breach that would keep a caller from using the menu.
pub fn find_defect(policy: Policy, menu: [Choice]) -> Breach? {
  claim (result is none) == is_usable(policy, menu)

  find_miscount(policy.catalog, menu)
    else find_broken_outline(policy.catalog, menu)
    else find_key_clash(policy, menu)
}

fn find_miscount(catalog: Catalog, menu: [Choice]) -> Breach? {
  claim (result is none) == offers_each_once(catalog, menu)

  for choice in menu {
    if not catalog.items.has(choice.name) { return :unknown(choice.name) }
  }

  for name, item in catalog.items {
    times = menu.count(choice => choice.name == name)
    if times > 1 { return :repeated(name) }
    if times == 0 and item.kind is :destination(_) { return :missing(name) }
  }

  none
}

fn find_broken_outline(catalog: Catalog, menu: [Choice]) -> Breach? {
  claim (result is none) == is_outline(catalog, menu)

  [first, ..] = menu else return none
  if not first.under.is_empty() { return :out_of_place(first.name) }

  for at in 1..menu.size {
    previous = menu[at - 1]
    choice = menu[at]
    if catalog.is_heading(previous.name) {
      if choice.under != previous.under + [previous.name] { return :empty_heading(previous.name) }
    } else if not choice.is_on_the_way_to(previous) {
      return :out_of_place(choice.name)
    }
  }

  last = menu[menu.size - 1]
  if catalog.is_heading(last.name) { :empty_heading(last.name) } else { none }
}

fn find_key_clash(policy: Policy, menu: [Choice]) -> Breach? {
  claim (result is none) == has_distinct_keys(policy, menu)

  for choice in menu {
    if menu.count(other => other.under == choice.under and other.key == choice.key) != 1 {
      return :shared_key(choice.name)
    }

    if policy.reserved_keys.any(reserved => reserved.key == choice.key) {
      return :takes_reserved_key(choice.name)
    }
  }

  none
}

fn find_misplacement(policy: Policy, menu: [Choice], choice: Choice) -> Breach? {
  claim (result is none)
    == (is_approved(policy.catalog, choice) and is_within_limits(policy, menu, choice))

  approved = policy.catalog.item(choice.name).approved_under
  if not choice.under.all(heading => approved.has(heading)) { return :not_approved(choice.name) }
  if choice.under.size >= policy.max_depth { return :too_deep(choice.name) }

  keys = menu.count(other => other.under == choice.under) + policy.reserved_keys.size
  if keys > policy.key_limit(choice.under) { :too_many_keys(choice.name) } else { none }
}

pub fn Breach.message(self) -> Text {
  match self {
    :unknown(name) => "\"{name}\" is neither a destination nor a heading"
    :missing(name) => "\"{name}\" isn't in the menu"
    :repeated(name) => "\"{name}\" is in the menu more than once"
    :out_of_place(name) => "\"{name}\" is under something that isn't a heading"
    :empty_heading(name) => "\"{name}\" has nothing under it"
    :shared_key(name) => "\"{name}\" shares its key with another choice"
    :takes_reserved_key(name) => "\"{name}\" is on a key that's reserved in every menu"
    :left_reserved_key(name) => "\"{name}\" isn't on its reserved key"
    :not_approved(name) => "\"{name}\" is under a heading that isn't approved for it"
    :too_deep(name) => "\"{name}\" is deeper than max_depth"
    :too_many_keys(name) => "\"{name}\" is in a menu with too many keys"
  }
}
