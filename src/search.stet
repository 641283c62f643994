// Looks for the best menu, in two phases. The first finds the quickest layout, and the second, in
// one_choice.stet, rids that of menus with one choice. The search always draws the same random
// numbers, so the same input gives the same menu.
import random { Rng }
import ./annealing { improve }
import ./input { Input }
import ./layout { Layout, better_of }
import ./menu { Choice, total_ms }
import ./one_choice
import ./repair

// This was tuned on menus of 30 to 125 destinations, where longer rounds gained very little.
const full_effort = 2000

// A bank that's further from fitting than this isn't worth the time that soft limits take.
const max_soft_breaches = 3

// Even on the tightest banks that were seen, only about one search in four gets stuck.
const max_restarts = 3

// Returns the best menu that was found, or none if none of them kept the rules. In each round,
// `effort` changes are tried for each destination and heading.
pub fn propose(input: Input, effort: Size = full_effort) -> List<Choice>? {
  current = try Layout.of_current(input.policy, input.current, input.relearn)
  current_ms = total_ms(input.policy.catalog, input.current)
  var rng = random.new(1)
  quickest = try find_quickest(current, current_ms, effort, edit rng)

  // Being rid of a menu with one choice is worth any of the saving, but no more than that.
  best = if quickest.one_choice_menus() > 0 and quickest.score.time_ms <= current_ms {
    one_choice.find_fewest(quickest, current, current_ms, effort, edit rng)
  } else {
    quickest
  }

  best.outline()
}

// Returns the quickest layout that was found to keep the rules, however few choices its menus have.
// A search can get stuck by bad luck, so one that would end in a refusal is started again.
fn find_quickest(current: Layout, max_time_ms: Int, effort: Size, edit rng: Rng) -> Layout? {
  var best = search_from(current, effort, edit rng)
  for _ in 0..max_restarts {
    if best.score.keeps_rules() and best.score.time_ms <= max_time_ms { break }
    best = better_of(best, search_from(current, effort, edit rng))
  }

  if best.score.keeps_rules() { best } else { none }
}

fn search_from(current: Layout, effort: Size, edit rng: Rng) -> Layout {
  var layout = copy current
  improve(edit layout, effort, :firm, edit rng)
  if layout.score.breaches > 0
      and repair.fit_everything(current, effort * layout.nodes.size, edit rng) is some(fitted) {
    layout = fitted
    improve(edit layout, effort, :firm, edit rng)
  }

  // Soft limits come last, since by themselves they do worse on large banks with many approvals.
  if layout.score.breaches <= max_soft_breaches { improve(edit layout, effort, :soft, edit rng) }

  layout
}
