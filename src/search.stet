// Looks for the menu with the least listening time and no heading with just one choice, by
// simulated annealing. It always draws the same random numbers, so the same input gives the same
// menu.
import random { Rng }
import ./annealing { anneal, descend, improve }
import ./input { Input }
import ./layout { Id, Layout, main_menu }
import ./menu { Choice, total_ms }
import ./repair

// This was tuned on menus of 30 to 125 destinations, where longer rounds gained very little.
const full_effort = 2000

// A bank that's further from fitting than this isn't worth the time that soft limits take.
const max_soft_breaches = 3

// Even on the tightest banks that were seen, only about one search in four gets stuck.
const max_restarts = 3

// Around one heading, more choices than this get no more steps.
const max_nearby_choices = 20

// Returns the best menu that was found, or none if none of them kept the rules. In each round,
// `effort` changes are tried for each destination and heading.
pub fn propose(input: Input, effort: Size = full_effort) -> List<Choice>? {
  var current = try Layout.of_current(input.policy, input.current, input.relearn)
  var rng = random.new(1)
  current_ms = total_ms(input.policy.catalog, input.current)
  var layout = try quickest(current, current_ms, effort, edit rng)

  // Being rid of a menu with one choice is worth any of the saving, but no more than that.
  layout.aim_for(:fewest_one_choice_menus(current_ms))
  if layout.score.one_choice_menus == 0 or layout.score.overtime_ms > 0 { return layout.outline() }

  var unspent = copy layout

  // The search goes on from the current menus if they're better, so that it can't end up worse.
  descend(edit layout)
  current.aim_for(:fewest_one_choice_menus(current_ms))
  if current.score < layout.score { layout = current }

  improve(edit layout, effort, :firm, edit rng)
  improve(edit layout, effort, :soft, edit rng)
  if layout.score.one_choice_menus == 0 { return layout.outline() }

  // The time that went on one such menu might have paid for two, so the quickest layout is
  // revisited as well.
  revisit(edit layout, current_ms, effort, edit rng)
  revisit(edit unspent, current_ms, effort, edit rng)
  if unspent.score < layout.score { unspent.outline() } else { layout.outline() }
}

// Searches around each menu that has one choice, with the rest left at its best. A search of the
// whole menu can miss a change that only just fits the limit on time, since it's disturbing so much
// else. The spare time is let out in parts, so that the menus that are cheapest to be rid of go
// first.
fn revisit(edit layout: Layout, max_time_ms: Int, effort: Size, edit rng: Rng) {
  start_ms = layout.score.time_ms
  for divisor in [8, 4, 2, 1] {
    layout.aim_for(:fewest_one_choice_menus(start_ms + (max_time_ms - start_ms) / divisor))
    headings = layout.choices().filter(id => layout.has_one_choice(id) and not is_stuck(layout, id))
    for heading in headings {
      [only] = layout.nodes[heading].children else continue
      near = nearby(layout, heading)

      // Between them, the headings get no more steps than one round of the whole search.
      steps = effort * min(min(near.size, max_nearby_choices), layout.nodes.size / headings.size)

      // It's as hot as this choice's own callers make it, however busy the other menus are.
      temperature = F64(layout.nodes[only].calls + 1) * F64(layout.nodes[only].prompt_ms)
      anneal(edit layout, near, steps, temperature, :soft, edit rng)
    }

    descend(edit layout)
  }
}

// A reserved heading can't be dropped, so it needs a second choice that's approved under it.
fn is_stuck(layout: Layout, heading: Id) -> Bool {
  layout.nodes[heading].is_reserved and layout.nodes.count(node => node.approved.has(heading)) < 2
}

// Returns the heading above this one, or else this one, and all that's approved under that.
fn nearby(layout: Layout, heading: Id) -> List<Id> {
  above = layout.nodes[heading].parent else panic("a heading with a choice is in a menu")
  top = if above == main_menu { heading } else { above }
  layout.choices().filter(id => id == top or layout.nodes[id].approved.has(top))
}

// Returns the quickest layout that was found to keep the rules, however few choices its menus have.
// A search can get stuck by bad luck, so one that would end in a refusal is started again.
fn quickest(current: Layout, max_time_ms: Int, effort: Size, edit rng: Rng) -> Layout? {
  var best = search_from(current, effort, edit rng)
  for _ in 0..max_restarts {
    if best.score.keeps_rules() and best.score.time_ms <= max_time_ms { break }
    found = search_from(current, effort, edit rng)
    if found.score < best.score { best = found }
  }

  if best.score.keeps_rules() { best } else { none }
}

fn search_from(current: Layout, effort: Size, edit rng: Rng) -> Layout {
  var layout = copy current
  improve(edit layout, effort, :firm, edit rng)
  if layout.score.breaches > 0
      and repair.fit_everything(current, effort * layout.nodes.size, edit rng) is some(fitted) {
    layout = fitted
    improve(edit layout, effort, :firm, edit rng)
  }

  // Soft limits come last, since by themselves they do worse on large banks with many approvals.
  if layout.score.breaches <= max_soft_breaches { improve(edit layout, effort, :soft, edit rng) }

  layout
}
