// The second phase of the search, which spends some of the time that the first has saved on being
// rid of menus with one choice.
import random { Rng }
import ./annealing { anneal, descend, improve }
import ./layout { Goal, Id, Layout, better_of, main_menu }

// Around one heading, more choices than this get no more steps.
const max_nearby_choices = 20

// Returns the layout with the fewest such menus that was found to take no more than `max_time_ms`,
// and the quickest with that few.
pub fn find_fewest(
  quickest: Layout,
  current: Layout,
  max_time_ms: Int,
  effort: Size,
  edit rng: Rng,
) -> Layout {
  goal = Goal.fewest_one_choice_menus(max_time_ms)
  searched = search_whole_menu(quickest, current, goal, effort, edit rng)
  if searched.one_choice_menus() == 0 { return searched }

  // The time that went on one such menu might have paid for two, so the quickest layout is
  // revisited as well.
  from_searched = revisit(searched, max_time_ms, effort, edit rng)
  from_quickest = revisit(quickest, max_time_ms, effort, edit rng)
  better_of(from_searched, from_quickest)
}

fn search_whole_menu(
  quickest: Layout,
  current: Layout,
  goal: Goal,
  effort: Size,
  edit rng: Rng,
) -> Layout {
  var from_quickest = copy quickest, from_current = copy current
  from_quickest.aim_for(goal)
  from_current.aim_for(goal)
  descend(edit from_quickest)

  // The search goes on from the current menus if they're better, so that it can't end up worse.
  var layout = better_of(from_quickest, from_current)
  improve(edit layout, effort, :firm, edit rng)
  improve(edit layout, effort, :soft, edit rng)
  layout
}

// Searches around each menu that has one choice, with the rest left at its best. A search of the
// whole menu can miss a change that only just fits the limit on time, since it's disturbing so much
// else. The spare time is let out in parts, so that the menus that are cheapest to be rid of go
// first.
fn revisit(start: Layout, max_time_ms: Int, effort: Size, edit rng: Rng) -> Layout {
  var layout = copy start
  spare_ms = max_time_ms - start.score.time_ms
  for divisor in [8, 4, 2, 1] {
    layout.aim_for(:fewest_one_choice_menus(start.score.time_ms + spare_ms / divisor))
    headings = layout.choices().filter(id => layout.has_one_choice(id) and not is_stuck(layout, id))
    for heading in headings {
      [only] = layout.nodes[heading].children else continue
      near = nearby(layout, heading)

      // Between them, the headings get no more steps than one round of the whole search.
      steps = effort * min(min(near.size, max_nearby_choices), layout.nodes.size / headings.size)

      // It's as hot as this choice's own callers make it, however busy the other menus are.
      temperature = F64(layout.nodes[only].calls + 1) * F64(layout.nodes[only].prompt_ms)
      anneal(edit layout, near, steps, temperature, :soft, edit rng)
    }

    descend(edit layout)
  }

  layout
}

// A reserved heading can't be dropped, so it needs a second choice that's approved under it.
fn is_stuck(layout: Layout, heading: Id) -> Bool {
  layout.nodes[heading].is_reserved and layout.nodes.count(node => node.approved.has(heading)) < 2
}

// Returns the heading above this one, or else this one, and all that's approved under that.
fn nearby(layout: Layout, heading: Id) -> List<Id> {
  above = layout.nodes[heading].parent else panic("a heading with a choice is in a menu")
  top = if above == main_menu { heading } else { above }
  layout.choices().filter(id => id == top or layout.nodes[id].approved.has(top))
}
