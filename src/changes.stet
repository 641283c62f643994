// What a plan changes for callers: the report's two lists. report.stet puts them into words.
import ./menu { Catalog, Choice, exact_wait, wait_ms }
import ./plan { Plan }
import ./route { Arrival, Route, dial, exact_arrival, exact_route, route_to }

// A destination that takes longer to reach than it does today.
pub data Delay { name: Text, current_ms: Int, new_ms: Int }

spec fn exact_wait_for(catalog: Catalog, menu: [Choice], name: Text) -> Int {
  at = menu.find_where(choice => choice.name == name) else return 0
  exact_wait(catalog, menu, at)
}

fn wait_ms_for(catalog: Catalog, menu: [Choice], name: Text) -> Int {
  claim result == exact_wait_for(catalog, menu, name)

  at = menu.find_where(choice => choice.name == name) else panic("a menu has every destination")
  wait_ms(catalog, menu, at)
}

pub fn find_delays(plan: Plan) -> List<Delay> {
  // Nobody's wait grows unreported, even at a destination that has no calls.
  claim every name, item in plan.policy.catalog.items {
    if item.kind is :destination(_)
        and exact_wait_for(plan.policy.catalog, plan.menu, name)
          > exact_wait_for(plan.policy.catalog, plan.current, name) {
      result.any(delay => delay.name == name)
    }
  }

  claim every delay in result {
    delay.current_ms == exact_wait_for(plan.policy.catalog, plan.current, delay.name)
      and delay.new_ms == exact_wait_for(plan.policy.catalog, plan.menu, delay.name)
      and delay.new_ms > delay.current_ms
  }

  // Only destinations are listed.
  claim every delay in result {
    plan.policy.catalog.items.get(delay.name)?.kind is some(:destination(_))
  }

  var delays = List<Delay>()
  for name, item in plan.policy.catalog.items {
    if item.kind is :heading(_) { continue }
    current_ms = wait_ms_for(plan.policy.catalog, plan.current, name)
    new_ms = wait_ms_for(plan.policy.catalog, plan.menu, name)
    if new_ms > current_ms { delays.push(Delay { name, current_ms, new_ms }) }
  }

  delays
}

// A destination whose route isn't what it is today.
pub data KeyChange { name: Text, current: Route, new: Route, old_keys_reach: Arrival }

pub fn find_key_changes(plan: Plan) -> List<KeyChange> {
  // Every destination whose route changed is listed once, in the catalog's order, and nothing else.
  claim result.map(change => change.name) == plan.policy.catalog.items.keys().filter(name => {
    plan.policy.catalog.items.get(name)?.kind is some(:destination(_))
      and exact_route(plan.menu, name) != exact_route(plan.current, name)
  })

  claim every change in result {
    change.current == exact_route(plan.current, change.name)
      and change.new == exact_route(plan.menu, change.name)
      and change.old_keys_reach == exact_arrival(plan.policy.catalog, plan.menu, change.current, [])
  }

  var changes = List<KeyChange>()
  for name, item in plan.policy.catalog.items {
    if item.kind is :heading(_) { continue }
    current = route_to(plan.current, name)
    new = route_to(plan.menu, name)
    if new != current {
      old_keys_reach = dial(plan.policy.catalog, plan.menu, current)
      changes.push(KeyChange { name, current, new, old_keys_reach })
    }
  }

  changes
}
