// Looks for any way to fit every choice in, however slow. Where nearly all the menus have to be
// full, the search for speed can fill the places that the headings need, and never get them back.
//
// Only the headings move at random here. Once they have places, fitting the destinations around
// them is a matching problem, which is solved exactly.
import random { Rng }
import ./layout { Id, Layout, main_menu }

// These were tuned on banks of 20 to 100 destinations that only just fit.
const setback_chance = 0.05  // How often a move is kept if it adds one to the shortfall.
const heading_weight = 3     // A heading with no room counts for this many destinations.

// A step looks at every choice, so without a limit on those looks a large bank would take far
// longer to refuse than to solve.
const max_looks = 50_000_000

// Returns a layout in which no menu is too full, or none if these steps didn't find one. A reserved
// heading may be left empty, for the search to refill.
pub fn fit_everything(take start: Layout, steps: Int, edit rng: Rng) -> Layout? {
  var layout = start, headings = List<Id>()
  for id in 1..layout.nodes.size {
    node = layout.nodes[id]
    if node.room is not none and not node.is_reserved { headings.push(id) }
  }

  var shortfall = place_destinations(edit layout)
  for _ in 0..min(steps, max_looks / layout.nodes.size) {
    if shortfall == 0 { break }

    layout.keep()
    move_heading(edit layout, try rng.choice(headings), edit rng)
    if layout.mark() == 0 { continue }

    after = place_destinations(edit layout)
    if after <= shortfall or rng.chance(setback_chance.pow(F64(after - shortfall))) {
      shortfall = after
    } else {
      layout.undo()
    }
  }

  if shortfall > 0 { return none }
  for id in headings { layout.close_if_empty(id) }
  layout.keep()
  layout
}

// Takes a heading out of use, or puts it in a random menu. What can't go with it is left unplaced.
fn move_heading(edit layout: Layout, id: Id, edit rng: Rng) {
  menus = [main_menu] + layout.nodes[id].approved
  menu = menus.get(rng.below(menus.size + 1)) else return unplace(edit layout, id)
  if layout.nodes[id].parent == menu or not layout.is_open(menu) { return }

  below = descendants(layout, id)
  if below.any(each => each.0 == menu) { return }

  unplace(edit layout, id)
  for (choice, parent) in [(id, menu)] + below {
    if layout.is_open(parent) and layout.fits(choice, parent) { layout.move(choice, parent) }
  }
}

// Lists all that's under a heading, each with its parent, and with the parents first.
fn descendants(layout: Layout, id: Id) -> List<(Id, Id)> {
  layout.nodes[id].children.flat_map(child => [(child, id)] + descendants(layout, child))
}

fn unplace(edit layout: Layout, id: Id) {
  for child in copy layout.nodes[id].children { unplace(edit layout, child) }
  if layout.nodes[id].parent is not none { layout.move(id, none) }
}

// Finds room for as many destinations as there can be with the headings where they are. Returns the
// shortfall, which counts the choices that are left without room.
fn place_destinations(edit layout: Layout) -> Int {
  var shortfall = 0
  for menu in 0..layout.nodes.size {
    while layout.nodes[menu].excess() > 0
        and layout.nodes[menu].children.first_where(id => is_loose(layout, id)) is some(id) {
      layout.move(id, none)
    }

    shortfall += heading_weight * layout.nodes[menu].excess()
  }

  // A menu that couldn't make room for one destination can't for the next, until something moves.
  var tried = List.filled(layout.nodes.size, false)
  for id in 1..layout.nodes.size {
    if layout.nodes[id].room is not none or layout.nodes[id].parent is not none { continue }
    if place(edit layout, id, edit tried) { tried.fill(false) } else { shortfall += 1 }
  }

  shortfall
}

// Moves a destination to another menu, and as many others as have to make way. Returns false, with
// nothing moved, if there's no such way or `id` isn't a destination that may move.
pub fn move_out(edit layout: Layout, id: Id) -> Bool {
  if not is_loose(layout, id) { return false }

  menu = layout.nodes[id].parent else panic("a movable choice is in a menu")
  var tried = List.filled_by(layout.nodes.size, other => other == menu)
  place(edit layout, id, edit tried)
}

fn is_loose(layout: Layout, id: Id) -> Bool {
  layout.nodes[id].room is none and layout.nodes[id].is_movable()
}

// Returns true if `id` could have the place of `other` in a menu. A retired key is no use to it.
fn can_give_way(layout: Layout, other: Id, id: Id, menu: Id) -> Bool {
  is_loose(layout, other)
    and (layout.has_key_for(id, menu) or not layout.nodes[other].has_key_in(menu))
}

// Moves a destination to a menu that hasn't been tried. If they're all full, it takes the place of
// another destination that can be moved in the same way.
fn place(edit layout: Layout, id: Id, edit tried: List<Bool>) -> Bool {
  var menus = [main_menu] + layout.nodes[id].approved
  menus.retain(menu => not tried[menu] and layout.is_open(menu) and layout.fits(id, menu))
  for menu in menus { tried[menu] = true }

  found = menus.first_where(menu => layout.has_room_for(id, menu)) else menus.first_where(menu => {
    (copy layout.nodes[menu].children).any(
      other => can_give_way(layout, other, id, menu) and place(edit layout, other, edit tried)
    )
  })

  if found is some(menu) { layout.move(id, menu) }
  found is not none
}
