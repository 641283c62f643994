// Improves a layout's score, by simulated annealing and by plain descent.
import random { Rng }
import ./layout { Id, Layout, Score, main_menu }
import ./regroup { Limits }

// These were tuned on menus of 30 to 125 destinations, where longer rounds gained very little.
const rounds = 8
const cooling_ratio = 0.001  // A round's last temperature, as a part of its first.

// These are for soft limits, and were tuned on banks of 20 to 60 destinations that only just fit.
const penalty_step = 1.01
const max_penalty_ratio = 1000.0  // The highest penalty, over a round's first temperature.
const max_soft_choices = 80       // A larger bank gets no more steps, since each is slower there.

// Anneals the whole layout. Each round tries `effort` changes for each destination and heading.
pub fn improve(edit layout: Layout, effort: Size, limits: Limits, edit rng: Rng) {
  choices = if limits is :soft {
    min(layout.nodes.size, max_soft_choices)
  } else {
    layout.nodes.size
  }

  steps = effort * choices
  descend(edit layout)
  for _ in 0..rounds {
    temperature = F64(layout.score.time_ms) / F64(layout.nodes.size)
    anneal(edit layout, layout.choices(), steps, temperature, limits, edit rng)
    descend(edit layout)
  }

  // Even the end of a round is too hot to notice the rarest destinations, or a move that saves
  // nothing. A cold one settles those.
  anneal(edit layout, layout.choices(), steps, 0.0, :firm, edit rng)
  descend(edit layout)
}

// Wanders from layout to layout as it cools, and then goes back to the best one that it met.
pub fn anneal(
  edit layout: Layout,
  among: [Id],
  steps: Int,
  first_temperature: F64,
  limits: Limits,
  edit rng: Rng,
) {
  cooling = cooling_ratio.pow(1.0 / F64(steps))
  var best = layout.score, temperature = first_temperature
  var penalties: Penalties? = if limits is :soft { Penalties(layout, temperature) } else { none }
  for _ in 0..steps {
    before = layout.score
    mark = layout.mark()
    regroup.change(edit layout, among, limits, edit rng)
    if layout.score < best {
      best = layout.score
      layout.keep()
    } else {
      stands = match penalties {
        none => stands_under_firm_limits(before, layout.score, temperature, edit rng)
        some(soft) => stands_under_soft_limits(before, layout.score, temperature, soft, edit rng)
      }

      if not stands { layout.undo(mark) }
    }

    temperature *= cooling
    if edit penalties is some(soft) { soft.tune(layout.score, temperature) }
  }

  layout.undo()
}

// A change may cost some time, even beyond the limit, and the more so the hotter it is. It may
// never add a breach or a menu with one choice, or overspend.
fn stands_under_firm_limits(before: Score, after: Score, temperature: F64, edit rng: Rng) -> Bool {
  if temperature == 0.0 { return after <= before }
  if Score { ..after, overtime_ms: 0 } <= Score { ..before, overtime_ms: 0 } { return true }
  if after.breaches > before.breaches or after.overspent > before.overspent { return false }
  if after.one_choice_menus > before.one_choice_menus { return false }
  rng.chance((F64(before.time_ms - after.time_ms) / temperature).exp())
}

// Here each of those faults only counts as some more listening time.
fn stands_under_soft_limits(
  before: Score,
  after: Score,
  temperature: F64,
  penalties: Penalties,
  edit rng: Rng,
) -> Bool {
  cost_ms = F64(after.time_ms - before.time_ms)
    + penalties.breach_ms * F64(after.breaches - before.breaches)
    + penalties.overspent_ms * F64(after.overspent - before.overspent)
    + penalties.one_choice_ms * F64(after.one_choice_menus - before.one_choice_menus)
  cost_ms <= 0.0 or rng.chance((-cost_ms / temperature).exp())
}

// What soft limits charge for each breach, each call that's overspent and each menu with one
// choice. At its lowest, the penalty for overspending all the calls is about that for one breach.
type Penalties {
  breach_ms: F64,
  overspent_ms: F64,
  one_choice_ms: F64,
  highest_ms: F64,
  all_calls: F64,
}

fn Penalties.new(layout: Layout, first_temperature: F64) -> Penalties {
  all_calls = 1.0 + F64(layout.nodes[main_menu].children.sum(id => layout.nodes[id].calls))
  Penalties {
    breach_ms: first_temperature,
    overspent_ms: first_temperature / all_calls,
    one_choice_ms: first_temperature,
    highest_ms: first_temperature * max_penalty_ratio,
    all_calls,
  }
}

// Raises the penalty for each fault that the layout has, and lowers the others. That keeps it near
// the edge of what's allowed.
fn Penalties.tune(edit self, score: Score, temperature: F64) {
  // Once the time is over its limit, a menu with one choice may be what it takes to get back under.
  unwanted = if score.overtime_ms > 0 { 0 } else { score.one_choice_menus }
  @breach_ms = stepped(@breach_ms, score.breaches).clamp(temperature, @highest_ms)
  @overspent_ms =
    stepped(@overspent_ms, score.overspent).clamp(temperature / @all_calls, @highest_ms)
  @one_choice_ms = stepped(@one_choice_ms, unwanted).clamp(temperature, @highest_ms)
}

fn stepped(penalty_ms: F64, faults: Int) -> F64 {
  penalty_ms * if faults > 0 { penalty_step } else { 1.0 / penalty_step }
}

// Moves one choice at a time to another menu, for as long as that improves the score.
pub fn descend(edit layout: Layout) {
  loop {
    start = layout.score
    for id in 1..layout.nodes.size {
      for menu in [main_menu] + layout.nodes[id].approved { move_if_better(edit layout, id, menu) }
    }

    if layout.score == start { return }
  }
}

fn move_if_better(edit layout: Layout, id: Id, menu: Id) {
  if not (layout.nodes[id].is_movable() and layout.is_open(menu) and layout.fits(id, menu)) {
    return
  }

  before = layout.score
  layout.move(id, menu)
  layout.close_emptied()
  if layout.score < before { layout.keep() } else { layout.undo() }
}
