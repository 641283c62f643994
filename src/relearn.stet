// The rules that `--relearn` adds, so that regular callers can follow a change of menu.
import ./menu { Catalog, Choice }
import ./route { route_to }

// The share of the calls that may have new keys to learn.
pub type Percent = Int where 0 <= it <= 100

pub fn is_easy_to_follow(
  catalog: Catalog,
  current: [Choice],
  menu: [Choice],
  percent: Percent,
) -> Bool {
  keeps_meanings(current, menu)
    and relearned_calls(catalog, current, menu) <= allowed_calls(catalog, percent)
}

// A choice that stays in its menu keeps its key, and no other choice there gets that key, even if
// it leaves. A menu is known by its own heading, wherever that is.
fn keeps_meanings(current: [Choice], menu: [Choice]) -> Bool {
  menu.all(choice => {
    current.all(known => {
      choice.under.last() != known.under.last()
        or (choice.name == known.name) == (choice.key == known.key)
    })
  })
}

// Counts the calls to the destinations whose routes change.
fn relearned_calls(catalog: Catalog, current: [Choice], menu: [Choice]) -> Int {
  var total = 0
  for name, item in catalog.items {
    if item.kind is :destination(calls) and route_to(menu, name) != route_to(current, name) {
      total += calls
    }
  }

  total
}

pub fn allowed_calls(catalog: Catalog, percent: Percent) -> Int {
  catalog.calls().mul_div(percent, 100, :floor) else panic("a share is no more than the whole")
}
