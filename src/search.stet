// Looks for the menu with the least listening time and no heading with just one choice, by
// simulated annealing. It always draws the same random numbers, so the same input gives the same
// menu.
import random { Rng }
import ./input { Input }
import ./layout { Id, Layout, Score, main_menu }
import ./menu { Choice, total_ms }
import ./regroup { Limits }
import ./repair

// These were tuned on menus of 30 to 125 destinations, where longer rounds gained very little.
const rounds = 8
const full_effort = 2000
const cooling_ratio = 0.001  // A round's last temperature, as a part of its first.

// These are for soft limits, and were tuned on banks of 20 to 60 destinations that only just fit.
const penalty_step = 1.01
const max_penalty_ratio = 1000.0  // The highest penalty, over a round's first temperature.
const max_soft_choices = 80       // A larger bank gets no more steps, since each is slower there.
const max_soft_breaches = 3       // A bank that's further from fitting isn't worth the time.

// Even on the tightest banks that were seen, only about one search in four gets stuck.
const max_restarts = 3

// Around one heading, more choices than this get no more steps.
const max_nearby_choices = 20

// What soft limits charge for each breach, each call that's overspent and each menu with one
// choice.
type Penalties { breach_ms: F64, overspent_ms: F64, one_choice_ms: F64 }

// Returns the best menu that was found, or none if none of them kept the rules. In each round,
// `effort` changes are tried for each destination and heading.
pub fn propose(input: Input, effort: Size = full_effort) -> List<Choice>? {
  var current = try Layout.of_current(input.policy, input.current, input.relearn)
  var rng = random.new(1)
  current_ms = total_ms(input.policy.catalog, input.current)
  var layout = try quickest(current, current_ms, effort, edit rng)

  // Being rid of a menu with one choice is worth any of the saving, but no more than that.
  layout.avoid_one_choice_menus(current_ms)
  if layout.score.one_choice_menus == 0 or layout.score.overtime_ms > 0 { return layout.outline() }

  var unspent = copy layout

  // The search goes on from the current menus if they're better, so that it can't end up worse.
  descend(edit layout)
  current.avoid_one_choice_menus(current_ms)
  if current.score < layout.score { layout = current }

  improve(edit layout, effort, :firm, edit rng)
  improve(edit layout, effort, :soft, edit rng)
  if layout.score.one_choice_menus == 0 { return layout.outline() }

  // The time that went on one such menu might have paid for two, so the quickest layout is
  // revisited as well.
  revisit(edit layout, current_ms, effort, edit rng)
  revisit(edit unspent, current_ms, effort, edit rng)
  if unspent.score < layout.score { unspent.outline() } else { layout.outline() }
}

// Searches around each menu that has one choice, with the rest left at its best. A search of the
// whole menu can miss a change that only just fits the limit on time, since it's disturbing so much
// else. The spare time is let out in parts, so that the menus that are cheapest to be rid of go
// first.
fn revisit(edit layout: Layout, max_time_ms: Int, effort: Size, edit rng: Rng) {
  start_ms = layout.score.time_ms
  for divisor in [8, 4, 2, 1] {
    layout.avoid_one_choice_menus(start_ms + (max_time_ms - start_ms) / divisor)
    headings = layout.choices().filter(id => layout.has_one_choice(id) and not is_stuck(layout, id))
    for heading in headings {
      [only] = layout.nodes[heading].children else continue
      near = nearby(layout, heading)

      // Between them, the headings get no more steps than one round of the whole search.
      steps = effort * min(min(near.size, max_nearby_choices), layout.nodes.size / headings.size)

      // It's as hot as this choice's own callers make it, however busy the other menus are.
      temperature = F64(layout.nodes[only].calls + 1) * F64(layout.nodes[only].prompt_ms)
      anneal(edit layout, near, steps, temperature, :soft, edit rng)
    }

    descend(edit layout)
  }
}

// A reserved heading can't be dropped, so it needs a second choice that's approved under it.
fn is_stuck(layout: Layout, heading: Id) -> Bool {
  layout.nodes[heading].is_reserved and layout.nodes.count(node => node.approved.has(heading)) < 2
}

// Returns the heading above this one, or else this one, and all that's approved under that.
fn nearby(layout: Layout, heading: Id) -> List<Id> {
  above = layout.nodes[heading].parent else panic("a heading with a choice is in a menu")
  top = if above == main_menu { heading } else { above }
  layout.choices().filter(id => id == top or layout.nodes[id].approved.has(top))
}

// Returns the quickest layout that was found to keep the rules, however few choices its menus have.
// A search can get stuck by bad luck, so one that would end in a refusal is started again.
fn quickest(current: Layout, max_time_ms: Int, effort: Size, edit rng: Rng) -> Layout? {
  var best = search_from(current, effort, edit rng)
  for _ in 0..max_restarts {
    if best.score.keeps_rules() and best.score.time_ms <= max_time_ms { break }
    found = search_from(current, effort, edit rng)
    if found.score < best.score { best = found }
  }

  if best.score.keeps_rules() { best } else { none }
}

fn search_from(current: Layout, effort: Size, edit rng: Rng) -> Layout {
  var layout = copy current
  improve(edit layout, effort, :firm, edit rng)
  if layout.score.breaches > 0
      and repair.fit_everything(current, effort * layout.nodes.size, edit rng) is some(fitted) {
    layout = fitted
    improve(edit layout, effort, :firm, edit rng)
  }

  // Soft limits come last, since by themselves they do worse on large banks with many approvals.
  if layout.score.breaches <= max_soft_breaches { improve(edit layout, effort, :soft, edit rng) }

  layout
}

fn improve(edit layout: Layout, effort: Size, limits: Limits, edit rng: Rng) {
  choices = if limits is :soft {
    min(layout.nodes.size, max_soft_choices)
  } else {
    layout.nodes.size
  }

  steps = effort * choices
  descend(edit layout)
  for _ in 0..rounds {
    temperature = F64(layout.score.time_ms) / F64(layout.nodes.size)
    anneal(edit layout, layout.choices(), steps, temperature, limits, edit rng)
    descend(edit layout)
  }

  // Even the end of a round is too hot to notice the rarest destinations, or a move that saves
  // nothing. A cold one settles those.
  anneal(edit layout, layout.choices(), steps, 0.0, :firm, edit rng)
  descend(edit layout)
}

// Wanders from layout to layout as it cools, and then goes back to the best one that it met.
fn anneal(
  edit layout: Layout,
  among: [Id],
  steps: Int,
  first_temperature: F64,
  limits: Limits,
  edit rng: Rng,
) {
  cooling = cooling_ratio.pow(1.0 / F64(steps))

  // At its lowest, the penalty for overspending every call is about that for one breach.
  all_calls = 1.0 + F64(layout.nodes[main_menu].children.sum(id => layout.nodes[id].calls))
  var best = layout.score, temperature = first_temperature
  var penalties = Penalties {
    breach_ms: first_temperature,
    overspent_ms: first_temperature / all_calls,
    one_choice_ms: first_temperature,
  }

  for _ in 0..steps {
    before = layout.score
    mark = layout.mark()
    regroup.change(edit layout, among, limits, edit rng)
    if layout.score < best {
      best = layout.score
      layout.keep()
    } else {
      stands = match limits {
        :firm => is_accepted(before, layout.score, temperature, edit rng)
        :soft => is_worth_its_penalty(before, layout.score, temperature, penalties, edit rng)
      }

      if not stands { layout.undo(mark) }
    }

    temperature *= cooling

    // Under soft limits, this keeps the layout near the edge of what's allowed. Once the time is
    // over its limit, a menu with one choice may be what it takes to get back under.
    unwanted = if layout.score.overtime_ms > 0 { 0 } else { layout.score.one_choice_menus }
    highest = first_temperature * max_penalty_ratio
    penalties = Penalties {
      breach_ms: adjusted(penalties.breach_ms, layout.score.breaches).clamp(temperature, highest),
      overspent_ms: adjusted(penalties.overspent_ms, layout.score.overspent)
        .clamp(temperature / all_calls, highest),
      one_choice_ms: adjusted(penalties.one_choice_ms, unwanted).clamp(temperature, highest),
    }
  }

  layout.undo()
}

fn adjusted(penalty_ms: F64, faults: Int) -> F64 {
  penalty_ms * if faults > 0 { penalty_step } else { 1.0 / penalty_step }
}

// A change may cost some time, even beyond the limit, and the more so the hotter it is. It may
// never add a breach or a menu with one choice, or overspend.
fn is_accepted(before: Score, after: Score, temperature: F64, edit rng: Rng) -> Bool {
  if temperature == 0.0 { return after <= before }
  if Score { ..after, overtime_ms: 0 } <= Score { ..before, overtime_ms: 0 } { return true }
  if after.breaches > before.breaches or after.overspent > before.overspent { return false }
  if after.one_choice_menus > before.one_choice_menus { return false }
  rng.chance((F64(before.time_ms - after.time_ms) / temperature).exp())
}

// Like `is_accepted`, but each of those faults only counts as some more listening time.
fn is_worth_its_penalty(
  before: Score,
  after: Score,
  temperature: F64,
  penalties: Penalties,
  edit rng: Rng,
) -> Bool {
  cost_ms = F64(after.time_ms - before.time_ms)
    + penalties.breach_ms * F64(after.breaches - before.breaches)
    + penalties.overspent_ms * F64(after.overspent - before.overspent)
    + penalties.one_choice_ms * F64(after.one_choice_menus - before.one_choice_menus)
  cost_ms <= 0.0 or rng.chance((-cost_ms / temperature).exp())
}

// Moves one choice at a time to another menu, for as long as that improves the score.
fn descend(edit layout: Layout) {
  loop {
    start = layout.score
    for id in 1..layout.nodes.size {
      for menu in [main_menu] + layout.nodes[id].approved { move_if_better(edit layout, id, menu) }
    }

    if layout.score == start { return }
  }
}

fn move_if_better(edit layout: Layout, id: Id, menu: Id) {
  if not (layout.nodes[id].is_movable() and layout.is_open(menu) and layout.fits(id, menu)) {
    return
  }

  before = layout.score
  layout.move(id, menu)
  layout.close_emptied()
  if layout.score < before { layout.keep() } else { layout.undo() }
}
