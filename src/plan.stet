// The menu that will be printed. Nothing is proved about the search, so its proposal is checked
// here, and the claims say that no Plan can skip that check.
import ./input { Input }
import ./menu {
  Catalog, Choice, MenuKey, exact_one_choice_menus, exact_total, one_choice_menus, total_ms,
}
import ./policy { Breach, Policy, find_breach, keeps_rules }
import ./relearn {
  Percent, is_easy_to_follow, is_within_share, keys_keep_meanings, known_keys_lead_nowhere_else,
  offers_none_of, retired_after, retires_old_keys,
}
import ./route { exact_arrival }

pub type Plan {
  pub readonly policy: Policy,
  pub readonly current: List<Choice>,
  pub readonly relearn: Percent?,
  pub readonly menu: List<Choice>,
}
  claim keeps_rules(@policy, @menu)
  claim is_no_slower(@policy.catalog, @menu, @current)
  claim if keeps_rules(@policy, @current) {
    exact_one_choice_menus(@menu) <= exact_one_choice_menus(@current)
  }

  claim if @relearn is some(percent) and @menu != @current {
    keys_keep_meanings(@current, @menu)
      and offers_none_of(@menu, @policy.retired_keys)
      and is_within_share(@policy.catalog, @current, @menu, percent)
  }

// With `--relearn`, the keys that I remember never put me through to another destination, and no
// more than the allowed share of calls has new keys to learn.
pub proof fn regulars_can_follow(plan: Plan, percent: Percent, keys: [Text]) {
  require plan.relearn == percent

  spec before = exact_arrival(plan.policy.catalog, plan.current, keys, [])
  spec after = exact_arrival(plan.policy.catalog, plan.menu, keys, [])
  claim if before is :destination(_) { after == before or after is :nothing }
  claim is_within_share(plan.policy.catalog, plan.current, plan.menu, percent)

  if plan.menu != plan.current and before is :destination(_) {
    known_keys_lead_nowhere_else(plan.policy.catalog, plan.current, plan.menu, keys, [])
  }
}

// Together, the supplied calls listen for no longer with `menu` than with the current one.
pub spec fn is_no_slower(catalog: Catalog, menu: [Choice], current: [Choice]) -> Bool {
  exact_total(catalog, menu) <= exact_total(catalog, current)
}

// Callers are better off with `menu`: it has fewer headings with one choice, or else as few and is
// quicker.
pub spec fn is_better(catalog: Catalog, menu: [Choice], other: [Choice]) -> Bool {
  exact_one_choice_menus(menu) < exact_one_choice_menus(other)
    or (exact_one_choice_menus(menu) == exact_one_choice_menus(other)
      and exact_total(catalog, menu) < exact_total(catalog, other))
}

// Whatever a caller picks after the main menu, they could have picked something else there.
spec fn always_has_a_choice(menu: [Choice]) -> Bool {
  every choice in menu {
    choice.under.size == 0 or menu.count(other => other.under == choice.under) >= 2
  }
}

// The current menu breaks a rule, and nothing was found to replace it.
pub data NoMenu { breach: Breach }

pub fn Plan.choose(input: Input, proposal: List<Choice>?) -> Plan {
  claim if succeeds {
    identical(result.policy, input.policy)
      and result.current == input.current
      and result.relearn == input.relearn
  }

  // A menu that keeps the rules is never refused, and callers only have to relearn it for a gain.
  claim if keeps_rules(input.policy, input.current) {
    succeeds
      and (result.menu == input.current
        or is_better(input.policy.catalog, result.menu, input.current))
  }

  // A menu that breaks one is only refused if nothing as quick was proposed.
  claim if proposal is some(menu) and is_no_slower(input.policy.catalog, menu, input.current) {
    succeeds
  }

  // A gain is never passed over, unless it would make the calls listen for longer.
  claim if proposal is some(menu)
      and is_no_slower(input.policy.catalog, menu, input.current)
      and (is_better(input.policy.catalog, menu, input.current)
        or not keeps_rules(input.policy, input.current)) {
    succeeds and result.menu == menu
  }

  // I always have something to choose between, if the current menu or the proposal shows a way.
  claim if succeeds
      and ((keeps_rules(input.policy, input.current) and always_has_a_choice(input.current))
        or (proposal is some(menu)
          and always_has_a_choice(menu)
          and is_no_slower(input.policy.catalog, menu, input.current))) {
    always_has_a_choice(result.menu)
  }

  Input { policy, current, relearn, .. } = input
  current_breach = find_breach(policy, current)
  if proposal is some(menu) {
    if find_breach(policy, menu) is some(breach) {
      panic("the search broke a rule: {breach.message()}")
    }

    if relearn is some(percent) and not is_easy_to_follow(policy, current, menu, percent) {
      panic("the search broke a rule of --relearn")
    }

    saved_ms = total_ms(policy.catalog, current) - total_ms(policy.catalog, menu)
    removed = one_choice_menus(current) - one_choice_menus(menu)
    is_gain = removed > 0 or (removed == 0 and saved_ms > 0)
    if saved_ms >= 0 and (is_gain or current_breach is not none) {
      return Plan { policy, current, relearn, menu }
    }
  }

  if current_breach is some(breach) { fail NoMenu { breach } }
  Plan { policy, current, relearn, menu: current }
}

// Returns the keys that the next stage mustn't give out. Without `--relearn`, keys change their
// meanings anyway, so there are none.
pub fn Plan.next_retired_keys(self) -> List<MenuKey> {
  claim if @relearn is none {
    result.size == 0
  } else {
    retires_old_keys(result, @policy.retired_keys, @current, @menu)
  }

  if @relearn is none { [] } else { retired_after(@policy.retired_keys, @current, @menu) }
}
