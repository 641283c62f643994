// What callers hear: a page of announcements for each menu. report.stet puts the pages into words.
import ./menu { Choice, Key }
import ./plan { Plan }
import ./policy { Policy, keeps_rules, keys_lead_to, name_has_one_choice, names_heading }
import ./route { Route, leads_through, route_through }

// Where a key leads. A key that's reserved in every menu leads out of the script.
pub type Target = destination(Text) | page(Route) | outside

pub data Announcement { prompt: Text, key: Key, target: Target }

// A page is known by its route. The main menu has no heading, and its route is empty.
pub data Page { heading: Text?, route: Route, announcements: List<Announcement> }

// A choice is announced with its own prompt and its own key, and that key leads to it.
spec fn announces(policy: Policy, menu: [Choice], said: Announcement, choice: Choice) -> Bool {
  policy.catalog.items.get(choice.name) is some(item)
    and said.prompt == item.prompt
    and said.key == choice.key
    and if names_heading(policy.catalog, choice.name) {
      said.target is :page(route) and leads_through(menu, route, choice.under + [choice.name])
    } else {
      said.target == :destination(choice.name)
    }
}

// The page has one menu's choices in order, then the keys that are reserved in every menu, and
// nothing else.
spec fn is_page_of(policy: Policy, menu: [Choice], page: Page, under: [Text]) -> Bool {
  choices = menu.filter(choice => choice.under == under)
  page.heading == under.last()
    and leads_through(menu, page.route, under)
    and page.announcements.size == choices.size + policy.reserved_keys.size
    and (every at, choice in choices { announces(policy, menu, page.announcements[at], choice) })
    and every at, reserved in policy.reserved_keys {
      page.announcements[choices.size + at]
        == Announcement { prompt: reserved.prompt, key: reserved.key, target: :outside }
    }
}

// Returns the main menu's page, and then one for each heading.
pub fn pages(plan: Plan) -> List<Page> {
  spec headings = plan.menu.filter(choice => names_heading(plan.policy.catalog, choice.name))
  claim result.size == 1 + headings.size and is_page_of(plan.policy, plan.menu, result[0], [])
  claim every at, heading in headings {
    is_page_of(plan.policy, plan.menu, result[1 + at], heading.under + [heading.name])
  }

  in_use = plan.menu.filter(choice => plan.policy.catalog.is_heading(choice.name))
  [page(plan, [])] + in_use.map(heading => page(plan, heading.under + [heading.name]))
}

fn page(plan: Plan, under: [Text]) -> Page {
  claim is_page_of(plan.policy, plan.menu, result, under)

  choices = plan.menu.filter(choice => choice.under == under)
  reserved = plan.policy.reserved_keys.map(each => {
    Announcement { prompt: each.prompt, key: each.key, target: :outside }
  })

  Page {
    heading: under.last(),
    route: route_through(plan.menu, under),
    announcements: choices.map(choice => announce(plan, choice)) + reserved,
  }
}

fn announce(plan: Plan, choice: Choice) -> Announcement {
  claim announces(plan.policy, plan.menu, result, choice)

  target: Target = if plan.policy.catalog.is_heading(choice.name) {
    :page(route_through(plan.menu, choice.under + [choice.name]))
  } else {
    :destination(choice.name)
  }

  Announcement { prompt: plan.policy.catalog.item(choice.name).prompt, key: choice.key, target }
}

// Nobody is sent to the wrong page, since no two headings have the same route.
pub proof fn route_has_one_heading(policy: Policy, menu: [Choice], route: [Key], a: Int, b: Int) {
  require keeps_rules(policy, menu), 0 <= a < menu.size, 0 <= b < menu.size
  require leads_through(menu, route, menu[a].under + [menu[a].name])
  require leads_through(menu, route, menu[b].under + [menu[b].name])
  claim menu[a].name == menu[b].name
  decreases route.size

  // The rest of the route leads to the heading above each of them, so that's the same one.
  level = route.size - 1
  if level > 0 {
    keys_lead_to(policy, menu, a, level - 1)
    keys_lead_to(policy, menu, b, level - 1)
    above_a = menu.find_where(
      choice => choice.name == menu[a].under[level - 1]
        and choice.under == menu[a].under[..level - 1]
    ) else return
    above_b = menu.find_where(
      choice => choice.name == menu[b].under[level - 1]
        and choice.under == menu[b].under[..level - 1]
    ) else return
    route_has_one_heading(policy, menu, route[..level], above_a, above_b)
    name_has_one_choice(policy, menu, menu[above_a], menu[above_b])
  }

  // So they're in the same menu, where the route's last key has only one meaning.
  prove menu[a].under == menu[b].under
  prove every choice in menu {
    if choice.name == menu[a].name { choice == menu[a] }
  } by {
    name_has_one_choice(policy, menu, choice, menu[a])
  }

  prove every choice in menu {
    if choice.name == menu[b].name { choice == menu[b] }
  } by {
    name_has_one_choice(policy, menu, choice, menu[b])
  }
}
