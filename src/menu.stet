// A telephone menu, and how long its callers listen.

// The keys of a telephone, in the order that they're given out.
pub const keypad: List<Text> = ["1", "2", "3", "4", "5", "6", "7", "8", "9", "0", "*", "#"]

pub type Key = Text where keypad.has(it), "must be one of 0 to 9, * and #"
pub type KeyLimit = Int where 1 <= it <= 12

// A destination ends a caller's search, and a heading opens another menu.
pub type Kind = destination(calls: Size) | heading(max_keys: KeyLimit?)

// Something that a menu can offer.
pub data Item { kind: Kind, prompt: Text, prompt_ms: Size, approved_under: List<Text> = [] }

// All the destinations and headings, by name.
pub data Catalog { items: Map<Text, Item> }

// One line of a menu's outline. `under` has the headings that lead to it, outermost first, so it's
// empty in the main menu.
//
// A whole menu is a list of choices in outline order. Each heading is followed by all that's under
// it, and the choices of one menu come in the order that they're announced.
pub data Choice { name: Text, key: Key, under: List<Text> = [] }

// A key of one menu, whether or not a choice has it. The menu is known by its own heading, wherever
// that is, and the main menu has none.
pub data MenuKey { heading: Text?, key: Key }

pub fn Catalog.is_heading(self, name: Str) -> Bool {
  @items.get(name) is some(item) and item.kind is :heading(_)
}

// Requires a name that's in the catalog.
pub fn Catalog.item(self, name: Str) -> read Item {
  @items.get(name) else panic("every choice is in the catalog")
}

// Nobody calls to reach a heading, so it has none.
pub fn Item.calls(self) -> Size {
  if @kind is :destination(calls) { calls } else { 0 }
}

pub fn Catalog.calls(self) -> Int { @items.values().sum(item => item.calls()) }

// Returns true if a caller who is going to `goal` passes through the menu that has this choice.
pub fn Choice.is_on_the_way_to(self, goal: Choice) -> Bool {
  @under.size <= goal.under.size and goal.under[..@under.size] == @under
}

pub spec fn offers(menu: [Choice], menu_key: MenuKey) -> Bool {
  any choice in menu {
    choice.under.last() == menu_key.heading and choice.key == menu_key.key
  }
}

// Returns true if a choice has this key in its menu.
pub fn is_offered(menu: [Choice], menu_key: MenuKey) -> Bool {
  claim result == offers(menu, menu_key)

  menu.any(choice => choice.under.last() == menu_key.heading and choice.key == menu_key.key)
}

// How long a caller listens to reach `menu[at]`. In each menu on the way, they hear every prompt up
// to the end of the one that they want, and then press its key.
pub spec fn exact_wait(catalog: Catalog, menu: [Choice], at: Int) -> Int {
  goal = menu.get(at) else return 0
  menu[..at + 1].sum(choice => {
    if choice.under.is_prefix_of(goal.under) {
      catalog.items.get(choice.name)?.prompt_ms else 0
    } else {
      0
    }
  })
}

spec fn calls_to(catalog: Catalog, menu: [Choice], at: Int) -> Int {
  choice = menu.get(at) else return 0
  item = catalog.items.get(choice.name) else return 0
  if item.kind is :destination(calls) { calls } else { 0 }
}

// The time that all the supplied calls spend listening.
pub spec fn exact_total(catalog: Catalog, menu: [Choice]) -> Int {
  range_list(0, menu.size).sum(at => calls_to(catalog, menu, at) * exact_wait(catalog, menu, at))
}

pub fn wait_ms(catalog: Catalog, menu: [Choice], at: Size) -> Int {
  require at < menu.size
  claim result == exact_wait(catalog, menu, at)

  var wait = 0
  for choice in menu[..at + 1] {
    if choice.is_on_the_way_to(menu[at]) { wait += catalog.item(choice.name).prompt_ms }
  }

  wait
}

pub fn total_ms(catalog: Catalog, menu: [Choice]) -> Int {
  claim result == exact_total(catalog, menu)

  var total = 0
  for at, choice in menu {
    total += catalog.item(choice.name).calls() * wait_ms(catalog, menu, at)
  }

  total
}

// How many headings open a menu that has only one choice. The main menu doesn't count.
pub spec fn exact_one_choice_menus(menu: [Choice]) -> Int {
  menu.count(
    choice => choice.under.size > 0 and menu.count(other => other.under == choice.under) == 1
  )
}

pub fn one_choice_menus(menu: [Choice]) -> Int {
  claim result == exact_one_choice_menus(menu)

  var total = 0
  for choice in menu {
    if choice.under.is_empty() { continue }
    if menu.count(other => other.under == choice.under) == 1 { total += 1 }
  }

  total
}
