// Looks for the menu with the least listening time, by simulated annealing. It always draws the
// same random numbers, so the same input gives the same menu.
import random { Rng }
import ./input { Input }
import ./layout { Id, Layout, Score, main_menu }
import ./menu { Choice }
import ./regroup
import ./repair

// These were tuned on menus of 30 to 125 destinations, where longer rounds gained very little.
const rounds = 8
const full_effort = 2000
const cooling_ratio = 0.001  // A round's last temperature, as a part of its first.

// Returns the best menu that was found, or none if none of them kept the rules. In each round,
// `effort` changes are tried for each destination and heading.
pub fn propose(input: Input, effort: Size = full_effort) -> List<Choice>? {
  current = try Layout.of_current(input.policy, input.current)
  var layout = copy current, rng = random.new(1)
  improve(edit layout, effort, edit rng)
  if layout.score.breaches > 0 {
    layout = try repair.fit_everything(current, effort * layout.nodes.size, edit rng)
    improve(edit layout, effort, edit rng)
  }

  if layout.score.breaches == 0 { layout.outline(input.policy) } else { none }
}

fn improve(edit layout: Layout, effort: Size, edit rng: Rng) {
  steps = effort * layout.nodes.size
  descend(edit layout)
  for _ in 0..rounds {
    anneal(edit layout, steps, F64(layout.score.time_ms) / F64(layout.nodes.size), edit rng)
    descend(edit layout)
  }

  // Even the end of a round is too hot to notice the rarest destinations, or a move that saves
  // nothing. A cold one settles those.
  anneal(edit layout, steps, 0.0, edit rng)
  descend(edit layout)
}

// Wanders from layout to layout as it cools, and then goes back to the best one that it met.
fn anneal(edit layout: Layout, steps: Int, first_temperature: F64, edit rng: Rng) {
  cooling = cooling_ratio.pow(1.0 / F64(steps))
  var best = layout.score, temperature = first_temperature
  for _ in 0..steps {
    before = layout.score
    mark = layout.mark()
    regroup.change(edit layout, edit rng)
    if layout.score < best {
      best = layout.score
      layout.keep()
    } else if not is_accepted(before, layout.score, temperature, edit rng) {
      layout.undo(mark)
    }

    temperature *= cooling
  }

  layout.undo()
}

// A change may cost some time, and the more so the hotter it is. It may never add a breach.
fn is_accepted(before: Score, after: Score, temperature: F64, edit rng: Rng) -> Bool {
  if after <= before { return true }
  if after.breaches > before.breaches or temperature == 0.0 { return false }
  rng.chance((F64(before.time_ms - after.time_ms) / temperature).exp())
}

// Moves one choice at a time to another menu, for as long as that improves the score.
fn descend(edit layout: Layout) {
  loop {
    start = layout.score
    for id in 1..layout.nodes.size {
      for menu in [main_menu] + layout.nodes[id].approved { move_if_better(edit layout, id, menu) }
    }

    if layout.score == start { return }
  }
}

fn move_if_better(edit layout: Layout, id: Id, menu: Id) {
  if not (layout.nodes[id].is_movable() and layout.is_open(menu) and layout.fits(id, menu)) {
    return
  }

  before = layout.score
  layout.move(id, menu)
  layout.close_emptied()
  if layout.score < before { layout.keep() } else { layout.undo() }
}
