// The rules that `--relearn` adds, so that regular callers can follow a change of menu. As in
// policy.stet, each is stated for the prover, and then tested by code that the statement doesn't
// call.
import ./menu { Catalog, Choice, MenuKey, is_offered, keypad, offers }
import ./policy { Policy, names_heading }
import ./route { exact_arrival, exact_route, route_to }

// The share of the calls that may have new keys to learn.
pub type Percent = Int where 0 <= it <= 100

// A choice that stays in its menu keeps its key, and no other choice there gets that key, even if
// it leaves. A menu is known by its own heading, wherever that is.
pub spec fn keys_keep_meanings(current: [Choice], menu: [Choice]) -> Bool {
  every choice in menu {
    every known in current {
      if choice.under.last() == known.under.last() {
        (choice.name == known.name) == (choice.key == known.key)
      }
    }
  }
}

spec fn has_menu(menu: [Choice], heading: Text?) -> Bool {
  any choice in menu { choice.under.last() == heading }
}

pub spec fn offers_none_of(menu: [Choice], retired: [MenuKey]) -> Bool {
  every each in retired { not offers(menu, each) }
}

// The key was listed or offered in its menu, and isn't offered there now.
spec fn is_left(key: MenuKey, listed: [MenuKey], current: [Choice], menu: [Choice]) -> Bool {
  (listed.has(key) or offers(current, key)) and not offers(menu, key)
}

// Each of the new menus retires those keys, and no others.
pub spec fn retires_old_keys(
  retired: [MenuKey],
  listed: [MenuKey],
  current: [Choice],
  menu: [Choice],
) -> Bool {
  every each: MenuKey {
    retired.has(each) == (has_menu(menu, each.heading) and is_left(each, listed, current, menu))
  }
}

spec fn calls_of(catalog: Catalog, name: Text) -> Int {
  if catalog.items.get(name)?.kind is some(:destination(calls)) { calls } else { 0 }
}

// The destinations whose routes change have at most this share of the calls.
pub spec fn is_within_share(
  catalog: Catalog,
  current: [Choice],
  menu: [Choice],
  percent: Int,
) -> Bool {
  100 * exact_relearned(catalog, current, menu) <= percent * exact_calls(catalog)
}

spec fn exact_relearned(catalog: Catalog, current: [Choice], menu: [Choice]) -> Int {
  catalog.items.keys().sum(name => {
    if exact_route(menu, name) == exact_route(current, name) { 0 } else { calls_of(catalog, name) }
  })
}

spec fn exact_calls(catalog: Catalog) -> Int {
  catalog.items.values().sum(item => if item.kind is :destination(calls) { calls } else { 0 })
}

// Any keys that reach a destination today reach that same one, or else nothing.
pub proof fn known_keys_lead_nowhere_else(
  catalog: Catalog,
  current: [Choice],
  menu: [Choice],
  keys: [Text],
  under: [Text],
) {
  require keys_keep_meanings(current, menu)
  require exact_arrival(catalog, current, keys, under) is :destination(_)
  claim exact_arrival(catalog, menu, keys, under) == exact_arrival(catalog, current, keys, under)
    or exact_arrival(catalog, menu, keys, under) is :nothing
  decreases keys.size

  known = current.first_where(choice => choice.under == under and choice.key == keys[0]) else return
  if names_heading(catalog, known.name) {
    known_keys_lead_nowhere_else(catalog, current, menu, keys[1..], under + [known.name])
  }
}

// Returns the keys that are retired once `menu` has replaced `current`. A heading that's dropped
// needs no list, since the key that led to it is retired.
pub fn retired_after(listed: [MenuKey], current: [Choice], menu: [Choice]) -> List<MenuKey> {
  claim retires_old_keys(result, listed, current, menu)

  var headings = List<Text?>()
  for at, choice in menu {
    invariant every heading: Text? { headings.has(heading) == has_menu(menu[..at], heading) }

    headings.push_unique(choice.under.last())
  }

  var retired = List<MenuKey>()
  for at, heading in headings {
    invariant every each: MenuKey {
      retired.has(each)
        == (headings[..at].has(each.heading) and is_left(each, listed, current, menu))
    }

    retired.append(retired_in(heading, listed, current, menu))
  }

  retired
}

// Returns those of one menu, in the order that keys are given out.
fn retired_in(
  heading: Text?,
  listed: [MenuKey],
  current: [Choice],
  menu: [Choice],
) -> List<MenuKey> {
  claim every each: MenuKey {
    result.has(each) == (each.heading == heading and is_left(each, listed, current, menu))
  }

  keys = keypad.map(key => MenuKey { heading, key })
  prove every each: MenuKey { keys.has(each) == (each.heading == heading) }
  keys.filter(
    each => (listed.has(each) or is_offered(current, each)) and not is_offered(menu, each)
  )
}

// Returns true if going from `current` to `menu` keeps all the rules of `--relearn`.
pub fn is_easy_to_follow(
  policy: Policy,
  current: [Choice],
  menu: [Choice],
  percent: Percent,
) -> Bool {
  claim result
    == (keys_keep_meanings(current, menu)
      and offers_none_of(menu, policy.retired_keys)
      and is_within_share(policy.catalog, current, menu, percent))

  keeps_meanings(current, menu)
    and not policy.retired_keys.any(retired => is_offered(menu, retired))
    and relearned_calls(policy.catalog, current, menu) <= allowed_calls(policy.catalog, percent)
}

fn keeps_meanings(current: [Choice], menu: [Choice]) -> Bool {
  claim result == keys_keep_meanings(current, menu)

  menu.all(choice => {
    current.all(known => {
      choice.under.last() != known.under.last()
        or (choice.name == known.name) == (choice.key == known.key)
    })
  })
}

// Counts the calls to the destinations whose routes change.
fn relearned_calls(catalog: Catalog, current: [Choice], menu: [Choice]) -> Int {
  claim result == exact_relearned(catalog, current, menu)

  var total = 0
  for name, item in catalog.items {
    if item.kind is :destination(calls) and route_to(menu, name) != route_to(current, name) {
      total += calls
    }
  }

  total
}

pub fn allowed_calls(catalog: Catalog, percent: Percent) -> Int {
  claim 100 * result <= percent * exact_calls(catalog) < 100 * (result + 1)

  catalog.calls().mul_div(percent, 100, :floor) else panic("a share is no more than the whole")
}
