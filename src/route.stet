// The keys that a caller presses, and where they lead.
import ./menu { Catalog, Choice, Key }

// The keys that are pressed for a destination or a menu, from the main menu on.
pub type Route = List<Key>

// Where a caller is left once they've pressed some keys. `in_menu` means that the keys ran out.
pub type Arrival = destination(Text) | in_menu | nothing

// The route has the key of each of these headings.
pub spec fn leads_through(menu: [Choice], route: [Key], headings: [Text]) -> Bool {
  route.size == headings.size and every level in 0..headings.size {
    any choice in menu {
      choice.name == headings[level] and choice.key == route[level]
    }
  }
}

pub fn route_through(menu: [Choice], headings: [Text]) -> Route {
  claim leads_through(menu, result, headings)

  headings.map(name => {
    heading = menu.first_where(choice => choice.name == name)
      else panic("a heading above a choice is offered")
    heading.key
  })
}

pub fn route_to(menu: [Choice], name: Text) -> Route {
  goal = menu.first_where(choice => choice.name == name) else panic("a menu has every destination")
  route_through(menu, goal.under + [name])
}

// Presses these keys in the menu under these headings. A destination ignores any that are left.
pub fn dial(catalog: Catalog, menu: [Choice], keys: [Key], under: [Text] = []) -> Arrival {
  [key, ..] = keys else return :in_menu
  chosen =
    menu.first_where(choice => choice.under == under and choice.key == key) else return :nothing
  if not catalog.is_heading(chosen.name) { return :destination(chosen.name) }
  dial(catalog, menu, keys[1..], under + [chosen.name])
}
