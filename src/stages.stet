// Proves that remembered keys never misdial, however many stages are run. None of this is built.
//
// The keys that once reached a destination always either still do, or stop at a retired key. That
// key stays retired for as long as its menu can be reached by the keys before it.
import ./input { Input }
import ./menu { Catalog, Choice, MenuKey }
import ./menu_writer { starts_from }
import ./plan { Plan }
import ./policy { Policy, is_usable, keys_lead_to, name_has_one_choice, names_heading }
import ./relearn { retires_old_keys }
import ./route { exact_arrival }

// Each stage is run with `--relearn` and saved, and the next one starts from that file, with any
// calls. `plans[at]` is made from `saved[at - 1]`. No menu is empty, since there have to be calls.
spec fn are_stages(plans: [Plan], saved: [Input]) -> Bool {
  saved.size == plans.size
    and (every at, plan in plans {
      plan.relearn is not none and plan.menu.size > 0 and starts_from(saved[at], plan)
    })
    and every at in 1..plans.size { is_made_from(plans[at], saved[at - 1]) }
}

spec fn is_made_from(plan: Plan, file: Input) -> Bool {
  plan.current == file.current
    and plan.policy.retired_keys == file.policy.retired_keys
    and has_same_headings(plan.policy.catalog, file.policy.catalog)
}

spec fn has_same_headings(a: Catalog, b: Catalog) -> Bool {
  every name: Text { names_heading(a, name) == names_heading(b, name) }
}

// Keys that reached a destination before the first of these stages reach it or nothing after the
// last.
pub proof fn old_keys_never_misdial(plans: [Plan], saved: [Input], keys: [Text], goal: Text) {
  require plans.size > 0, are_stages(plans, saved)
  require exact_arrival(plans[0].policy.catalog, plans[0].current, keys, []) == :destination(goal)

  spec last = plans[plans.size - 1]
  spec reached = exact_arrival(last.policy.catalog, last.menu, keys, [])
  claim reached == :destination(goal) or reached is :nothing

  spec file = saved[plans.size - 1]
  stay_safe(plans, saved, plans.size - 1, keys, goal)
  safe_keys_lead_nowhere_else(
    last.policy.catalog,
    last.menu,
    file.policy.retired_keys,
    keys,
    [],
    goal,
  )
}

// Pressed in the menu under these headings, the keys reach the goal or stop at a retired key.
spec fn are_safe(
  catalog: Catalog,
  menu: [Choice],
  retired: [MenuKey],
  keys: [Text],
  under: [Text],
  goal: Text,
) -> Bool {
  if keys.size == 0 { return false }
  chosen = menu.first_where(choice => choice.under == under and choice.key == keys[0])
    else return retired.any(each => each.heading == under.last() and each.key == keys[0])
  if names_heading(catalog, chosen.name) {
    are_safe(catalog, menu, retired, keys[1..], under + [chosen.name], goal)
  } else {
    chosen.name == goal
  }
}

// Keys that reach the goal are safe, and safe keys reach it or nothing.
proof fn safe_keys_lead_nowhere_else(
  catalog: Catalog,
  menu: [Choice],
  retired: [MenuKey],
  keys: [Text],
  under: [Text],
  goal: Text,
) {
  spec reached = exact_arrival(catalog, menu, keys, under)
  claim if reached == :destination(goal) { are_safe(catalog, menu, retired, keys, under, goal) }
  claim if are_safe(catalog, menu, retired, keys, under, goal) {
    reached == :destination(goal) or reached is :nothing
  }

  decreases keys.size

  if keys.size == 0 { return }
  chosen = menu.first_where(choice => choice.under == under and choice.key == keys[0]) else return
  safe_keys_lead_nowhere_else(catalog, menu, retired, keys[1..], under + [chosen.name], goal)
}

proof fn stay_safe(plans: [Plan], saved: [Input], at: Int, keys: [Text], goal: Text) {
  require 0 <= at < plans.size, are_stages(plans, saved)
  require exact_arrival(plans[0].policy.catalog, plans[0].current, keys, []) == :destination(goal)
  claim are_safe(
    plans[at].policy.catalog,
    plans[at].menu,
    saved[at].policy.retired_keys,
    keys,
    [],
    goal,
  )
  decreases at

  spec plan = plans[at]
  if at == 0 {
    safe_keys_lead_nowhere_else(
      plan.policy.catalog,
      plan.current,
      plan.policy.retired_keys,
      keys,
      [],
      goal,
    )
    stage_keeps_keys_safe(plan.policy.catalog, plan, saved[at].policy.retired_keys, keys, [], goal)
  } else {
    stay_safe(plans, saved, at - 1, keys, goal)
    saving_keeps_headings(saved[at - 1], plans[at - 1])
    stage_keeps_keys_safe(
      plans[at - 1].policy.catalog,
      plan,
      saved[at].policy.retired_keys,
      keys,
      [],
      goal,
    )
  }
}

proof fn saving_keeps_headings(file: Input, plan: Plan) {
  require starts_from(file, plan)
  claim has_same_headings(file.policy.catalog, plan.policy.catalog)
}

proof fn stage_keeps_keys_safe(
  earlier: Catalog,
  plan: Plan,
  retired: [MenuKey],
  keys: [Text],
  under: [Text],
  goal: Text,
) {
  require plan.relearn is not none, has_same_headings(earlier, plan.policy.catalog)
  require retires_old_keys(retired, plan.policy.retired_keys, plan.current, plan.menu)
  require any choice in plan.menu { choice.under == under }
  require are_safe(earlier, plan.current, plan.policy.retired_keys, keys, under, goal)
  claim are_safe(plan.policy.catalog, plan.menu, retired, keys, under, goal)
  decreases keys.size

  at = plan.menu.find_where(choice => choice.under == under and choice.key == keys[0]) else {
    heading_has_one_menu(plan.policy, plan.menu, under)
    known = plan.current.first_where(choice => choice.under == under and choice.key == keys[0])
      else return
    prove retired.has(MenuKey { heading: known.under.last(), key: known.key })
    return
  }

  chosen = plan.menu[at]
  if names_heading(plan.policy.catalog, chosen.name) {
    stage_keeps_keys_safe(earlier, plan, retired, keys[1..], under + [chosen.name], goal)
  }
}

// Choices that are just under the same heading are in the same menu.
proof fn heading_has_one_menu(policy: Policy, menu: [Choice], under: [Text]) {
  require is_usable(policy, menu), any choice in menu { choice.under == under }
  claim every choice in menu {
    if choice.under.last() == under.last() { choice.under == under }
  }

  a = menu.find_where(choice => choice.under == under) else return
  b = menu.find_where(choice => choice.under.last() == under.last() and choice.under != under)
    else return
  if under.size == 0 { return }
  keys_lead_to(policy, menu, a, under.size - 1)
  keys_lead_to(policy, menu, b, menu[b].under.size - 1)
  above_a = menu.first_where(choice => choice.under + [choice.name] == under) else return
  above_b = menu.first_where(choice => choice.under + [choice.name] == menu[b].under) else return
  name_has_one_choice(policy, menu, above_a, above_b)
}
