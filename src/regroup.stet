// Random changes to a layout, for the search to try. Each keeps the approvals, the limit on depth
// and the reserved keys, but may leave a menu too full, a reserved heading empty, or a heading with
// one choice.
import random { Rng }
import ./layout { Id, Layout, main_menu }
import ./repair

// How many more choices one change may move, out of menus that it has filled, into reserved
// headings that it has emptied, or to mend menus that it has left with one choice.
const max_knock_on_moves = 6

// How many menus are drawn for a choice before it's left under the heading that's being emptied.
const scatter_attempts = 4

// Under soft limits, how often an evicted destination looks for a chain of others to make way.
// Random moves seldom find a long one, but looking is slow.
const chain_chance = 0.25

// Under soft limits, how often a change goes on to mend a menu that it has left with one choice.
const mend_chance = 0.5

// Where nearly every menu is full, the way to a quicker layout may lead through some that are too
// full. With soft limits, the search can pass through those, and through some that change too many
// calls' routes or have more menus with one choice.
pub type Limits = firm | soft

type Neighbors = all | rarer

// Makes one random change that starts with one of these choices, or none if the one that was drawn
// isn't allowed.
pub fn change(edit layout: Layout, among: [Id], limits: Limits, edit rng: Rng) {
  id = among[rng.below(among.size)]
  if not layout.nodes[id].is_movable() { return }

  mark = layout.mark()
  one_choice_menus = layout.score.one_choice_menus
  match rng.below(8) {
    0 => scatter(edit layout, id, edit rng)
    1 => gather(edit layout, id, :all, edit rng)
    2 => gather(edit layout, id, :rarer, edit rng)
    else => { _ = relocate(edit layout, id, edit rng) }
  }

  layout.close_emptied(mark)
  for _ in 0..max_knock_on_moves {
    if layout.overfilled_since(mark) is some(crowded) {
      evict(edit layout, crowded, limits, edit rng)
    } else if layout.emptied_since(mark) is some(heading) {
      refill(edit layout, heading, edit rng)
    } else if layout.score.one_choice_menus > one_choice_menus
        and (limits is :firm or rng.chance(mend_chance))
        and layout.left_with_one_since(mark) is some(heading) {
      fill_or_drop(edit layout, heading, edit rng)
    } else {
      return
    }

    layout.close_emptied(mark)
  }
}

fn evict(edit layout: Layout, crowded: Id, limits: Limits, edit rng: Rng) {
  evicted = rng.choice(layout.nodes[crowded].children) else panic("an overfull menu has a choice")
  if not layout.nodes[evicted].is_movable() { return }
  if limits is :soft and rng.chance(chain_chance) and repair.move_out(edit layout, evicted) {
    return
  }

  _ = relocate(edit layout, evicted, edit rng)
}

// Moves another choice under a heading. A reserved one can't close, so its last choice can only
// leave if another takes its place.
fn refill(edit layout: Layout, heading: Id, edit rng: Rng) {
  var candidates = List<Id>()
  for id, node in layout.nodes {
    if node.is_movable() and node.approved.has(heading) { candidates.push(id) }
  }

  if rng.choice(candidates) is some(id) { _ = move_if_fits(edit layout, id, heading) }
}

// Gives a heading a second choice, or puts its only one in its place. That one can't be reserved
// unless the heading is.
fn fill_or_drop(edit layout: Layout, heading: Id, edit rng: Rng) {
  if layout.nodes[heading].is_reserved or rng.chance(0.5) {
    return refill(edit layout, heading, edit rng)
  }

  menu = layout.nodes[heading].parent else panic("a heading with a choice is in a menu")
  layout.move(layout.nodes[heading].children[0], menu)
}

// Moves a choice to the main menu or under one of its approved headings, and opens that heading
// first if it isn't in use. Returns the menu, or none if the choice didn't move.
fn relocate(edit layout: Layout, id: Id, edit rng: Rng) -> Id? {
  approved = layout.nodes[id].approved
  drawn = rng.below(approved.size + 1)
  menu: Id = if drawn == approved.size { main_menu } else { approved[drawn] }
  if layout.nodes[id].parent == menu { return none }
  if not layout.is_open(menu) { _ = try relocate(edit layout, menu, edit rng) }
  if move_if_fits(edit layout, id, menu) { menu } else { none }
}

// Moves a choice, and those of its neighbors that can go to the same menu. A heading seldom pays
// for its own prompt until it has several choices.
fn gather(edit layout: Layout, id: Id, neighbors: Neighbors, edit rng: Rng) {
  source = layout.nodes[id].parent else panic("a movable choice is in a menu")
  followers = layout.nodes[source].children.filter(other => {
    other != id and (neighbors is :all or not layout.nodes[other].is_ahead_of(layout.nodes[id]))
  })

  menu = relocate(edit layout, id, edit rng) else return
  for follower in followers {
    if layout.nodes[follower].is_movable() { _ = move_if_fits(edit layout, follower, menu) }
  }
}

// Sends a heading's choices to other menus, each to its own.
fn scatter(edit layout: Layout, id: Id, edit rng: Rng) {
  for child in copy layout.nodes[id].children {
    if not layout.nodes[child].is_movable() { continue }
    for _ in 0..scatter_attempts {
      if relocate(edit layout, child, edit rng) is not none { break }
    }
  }
}

fn move_if_fits(edit layout: Layout, id: Id, menu: Id) -> Bool {
  fits = layout.fits(id, menu)
  if fits { layout.move(id, menu) }
  fits
}
