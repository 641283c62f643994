// Looks for the menu with the least listening time.
import ./input { Input }
import ./layout { Id, Layout, main_menu }
import ./menu { Choice }

// Returns the best menu that was found, or none if none of them kept the rules.
pub fn propose(input: Input) -> List<Choice>? {
  var layout = try Layout.of_current(input.policy, input.current)
  descend(edit layout)
  if layout.score.breaches == 0 { layout.outline(input.policy) } else { none }
}

// Moves one choice at a time to another menu, for as long as that improves the score.
fn descend(edit layout: Layout) {
  loop {
    start = layout.score
    for id in 1..layout.nodes.size {
      for menu in [main_menu] + layout.nodes[id].approved { move_if_better(edit layout, id, menu) }
    }

    if layout.score == start { return }
  }
}

fn move_if_better(edit layout: Layout, id: Id, menu: Id) {
  if not (layout.nodes[id].is_movable() and layout.is_open(menu) and layout.fits(id, menu)) {
    return
  }

  before = layout.score
  layout.move(id, menu)
  layout.close_emptied()
  if layout.score < before { layout.keep() } else { layout.undo() }
}
