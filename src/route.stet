// The keys that a caller presses, and where they lead.
import ./menu { Catalog, Choice, Key }
import ./policy { Policy, is_usable, keys_lead_to, name_has_one_choice, names_heading }

// The keys that are pressed for a destination or a menu, from the main menu on.
pub type Route = List<Key>

// Where a caller is left once they've pressed some keys. `in_menu` means that the keys ran out.
pub type Arrival = destination(Text) | in_menu | nothing

// The route has the key of each of these headings.
pub spec fn leads_through(menu: [Choice], route: [Key], headings: [Text]) -> Bool {
  route.size == headings.size and every level in 0..headings.size {
    any choice in menu {
      choice.name == headings[level] and choice.key == route[level]
    }
  }
}

spec fn key_of(menu: [Choice], name: Text) -> Text {
  choice = menu.first_where(each => each.name == name) else return ""
  choice.key
}

// The key of each heading above a destination, and then its own.
pub spec fn exact_route(menu: [Choice], name: Text) -> [Text] {
  goal = menu.first_where(choice => choice.name == name) else return []
  (goal.under + [name]).map(step => key_of(menu, step))
}

// Where a caller ends up who presses these keys in the menu under these headings.
pub spec fn exact_arrival(
  catalog: Catalog,
  menu: [Choice],
  keys: [Text],
  under: [Text],
) -> Arrival {
  if keys.size == 0 { return :in_menu }
  chosen =
    menu.first_where(choice => choice.under == under and choice.key == keys[0]) else return :nothing
  if names_heading(catalog, chosen.name) {
    exact_arrival(catalog, menu, keys[1..], under + [chosen.name])
  } else {
    :destination(chosen.name)
  }
}

pub fn route_through(menu: [Choice], headings: [Text]) -> Route {
  claim leads_through(menu, result, headings)
  claim result == headings.map(name => key_of(menu, name))

  headings.map(name => {
    heading = menu.first_where(choice => choice.name == name)
      else panic("a heading above a choice is offered")
    heading.key
  })
}

pub fn route_to(menu: [Choice], name: Text) -> Route {
  claim result == exact_route(menu, name)

  goal = menu.first_where(choice => choice.name == name) else panic("a menu has every destination")
  route_through(menu, goal.under + [name])
}

// Presses these keys in the menu under these headings. A destination ignores any that are left.
pub fn dial(catalog: Catalog, menu: [Choice], keys: [Key], under: [Text] = []) -> Arrival {
  claim result == exact_arrival(catalog, menu, keys, under)

  [key, ..] = keys else return :in_menu
  chosen =
    menu.first_where(choice => choice.under == under and choice.key == key) else return :nothing
  if not catalog.is_heading(chosen.name) { return :destination(chosen.name) }
  dial(catalog, menu, keys[1..], under + [chosen.name])
}

// A destination's route really is the keys that reach it.
pub proof fn route_reaches_its_destination(policy: Policy, menu: [Choice], name: Text) {
  require is_usable(policy, menu), policy.catalog.items.get(name)?.kind is some(:destination(_))
  claim exact_arrival(policy.catalog, menu, exact_route(menu, name), []) == :destination(name)

  at = menu.find_where(choice => choice.name == name) else return
  rest_of_route_arrives(policy, menu, at, 0)
}

// So does what's left of it, from each menu on the way.
proof fn rest_of_route_arrives(policy: Policy, menu: [Choice], at: Int, level: Int) {
  require is_usable(policy, menu), 0 <= at < menu.size, 0 <= level <= menu[at].under.size
  require not names_heading(policy.catalog, menu[at].name)

  spec goal = menu[at]
  spec keys = (goal.under + [goal.name]).map(step => key_of(menu, step))
  claim exact_arrival(policy.catalog, menu, keys[level..], goal.under[..level])
    == :destination(goal.name)

  decreases goal.under.size - level

  if level == goal.under.size {
    key_picks_its_choice(policy, menu, goal)
  } else {
    keys_lead_to(policy, menu, at, level)
    heading = menu.first_where(
      choice => choice.name == goal.under[level] and choice.under == goal.under[..level]
    ) else return
    key_picks_its_choice(policy, menu, heading)
    rest_of_route_arrives(policy, menu, at, level + 1)
    prove keys[level..][1..] == keys[level + 1..]
  }
}

proof fn key_picks_its_choice(policy: Policy, menu: [Choice], goal: Choice) {
  require is_usable(policy, menu), menu.has(goal)
  claim key_of(menu, goal.name) == goal.key
  claim menu.first_where(choice => choice.under == goal.under and choice.key == goal.key) == goal

  named = menu.first_where(choice => choice.name == goal.name) else return
  name_has_one_choice(policy, menu, named, goal)
}
