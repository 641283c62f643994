// Which menu each destination and heading is in. This is what the search changes.
//
// A layout doesn't store the order within a menu, since the best one is known: most calls for each
// second of prompt first (Smith's rule). Its score assumes that order, and is kept up to date as
// things move.
import ./menu { Choice, Key, keypad }
import ./policy { Policy }
import ./relearn { Percent, allowed_calls }

// A position in `nodes`. The ids follow the current menu's order, so ties keep that order.
pub type Id = Size
pub const main_menu: Id = 0

pub data Node {
  name: Text = "",
  prompt_ms: Int = 0,
  calls: Int = 0,     // For a heading, these are the calls to all that's under it.
  room: Int? = none,  // How many choices its menu may have. A destination has no menu.
  approved: List<Id> = [],
  is_reserved: Bool = false,
  home_key: Key? = none,       // The key that it has to keep while it's in its current menu.
  free_keys: List<Text> = [],  // The keys for its menu's other choices, in the order they're given.
  free_keys_taken: Int = 0,
  kept_calls: Int = 0,  // Those of its calls whose way from here on is the same as today.
  home: Id? = none,     // Its parent in the current menu.
  parent: Id? = none,   // A heading that isn't in use has none.
  children: List<Id> = [],
}

// What the score asks for, once the rules are kept.
pub type Goal =
  | quickest
  | fewest_one_choice_menus(max_time_ms: Int)  // Among the layouts that take no longer than this.

// Lower is better, and an earlier field outweighs a later one. `overtime_ms` and `one_choice_menus`
// are 0 while the goal is just the quickest layout.
pub data Score {
  breaches: Int = 0,          // Choices that have no room or no key, and empty reserved headings.
  overspent: Int = 0,         // Calls that have new keys to learn, beyond those that may.
  overtime_ms: Int = 0,       // Listening time beyond the goal's limit.
  one_choice_menus: Int = 0,  // Headings that have just one choice.
  time_ms: Int = 0,
  moved: Int = 0,  // This keeps things where callers know them, unless a move saves time.
}

Score is Ordered

pub fn Score.keeps_rules(self) -> Bool { @breaches == 0 and @overspent == 0 }

pub type Layout {
  pub readonly nodes: List<Node>,
  pub readonly score: Score = Score {},
  goal: Goal = :quickest,
  max_depth: Size,
  min_kept_calls: Int,            // How many calls have to keep their routes.
  journal: List<(Id, Id?)> = [],  // The moves since `keep`, each with the parent that it left.
}

// Returns the current menu's layout, but with each choice that's too deep or under the wrong
// heading promoted until it isn't. Returns none if that would move a reserved choice.
pub fn Layout.of_current(policy: Policy, current: [Choice], relearn: Percent? = none) -> Layout? {
  var layout = Layout {
    nodes: unplaced_nodes(policy, current, relearn is not none),
    max_depth: policy.max_depth,
    min_kept_calls: policy.catalog.calls() - allowed_calls(policy.catalog, relearn else 100),
  }

  layout.score.overspent = layout.min_kept_calls
  for node in layout.nodes {
    layout.score.breaches += node.breaches()
    layout.score.moved += node.moved()
  }

  for id in 1..=current.size {
    var menu = layout.nodes[id].home else panic("the current menu's ids come first")
    while not layout.fits(id, menu) {
      if layout.nodes[id].is_reserved { return none }
      menu = layout.nodes[menu].parent else panic("anything fits in the main menu")
    }

    layout.move(id, menu)
  }

  layout.close_emptied()
  layout.keep()
  layout
}

// Scores the layout by this goal from now on.
pub fn Layout.aim_for(edit self, goal: Goal) {
  @goal = goal
  @score.overtime_ms = @overtime_ms()
  @score.one_choice_menus = if goal is :quickest { 0 } else { @one_choice_menus() }
}

fn Layout.overtime_ms(self) -> Int {
  match @goal {
    :quickest => 0
    :fewest_one_choice_menus(max_time_ms) => max(@score.time_ms - max_time_ms, 0)
  }
}

// Counts them whatever the goal is.
pub fn Layout.one_choice_menus(self) -> Int { @choices().count(id => @has_one_choice(id)) }

// A tie goes to the first. The two should have the same goal.
pub fn better_of(take first: Layout, take second: Layout) -> Layout {
  if second.score < first.score { second } else { first }
}

fn unplaced_nodes(policy: Policy, current: [Choice], keeps_keys: Bool) -> List<Node> {
  var ids = Map<Text, Id>()
  for name in current.map(choice => "{choice.name}") + policy.catalog.items.keys() {
    if not ids.has(name) { ids[name] = ids.size + 1 }
  }

  free_keys = keypad.filter(key => not policy.reserved_keys.any(each => each.key == key))
  var nodes: List<Node> = [Node { room: room_under(policy, []), free_keys }]
  for name, _ in ids {
    item = policy.catalog.item(name)
    nodes.push(Node {
      name,
      prompt_ms: item.prompt_ms,
      calls: item.calls(),
      room: if item.kind is :heading(_) { room_under(policy, [name]) } else { none },
      approved: item.approved_under.map(heading => id_of(ids, heading)),
      free_keys: if item.kind is :heading(_) { free_keys } else { [] },
      kept_calls: item.calls(),
    })
  }

  for choice in current {
    home = menu_of(ids, choice.under.last())
    edit node = nodes[id_of(ids, choice.name)]
    node.home = home
    node.is_reserved = policy.reserved_choices.has(choice)
    if node.is_reserved or keeps_keys {
      node.home_key = choice.key
      nodes[home].free_keys.retain(key => key != choice.key)
    }
  }

  if keeps_keys {
    for retired in policy.retired_keys {
      nodes[menu_of(ids, retired.heading)].free_keys.retain(key => key != retired.key)
    }
  }

  nodes
}

fn id_of(ids: Map<Text, Id>, name: Str) -> Id { ids.get(name) else panic("every name has an id") }

fn menu_of(ids: Map<Text, Id>, heading: Str?) -> Id {
  if heading is some(name) { id_of(ids, name) } else { main_menu }
}

fn room_under(policy: Policy, under: [Text]) -> Int {
  max(policy.key_limit(under) - policy.reserved_keys.size, 0)
}

// Returns how many of its choices a menu has no room or no key for.
pub fn Node.excess(self) -> Int {
  max(max(@children.size - (@room else 0), @free_keys_taken - @free_keys.size), 0)
}

// Returns true if it has a key of its own in this menu, and so needs none of the free ones.
pub fn Node.has_key_in(self, menu: Id) -> Bool { @home_key is not none and @home == menu }

fn Node.is_empty_reserved_heading(self) -> Bool {
  @room is not none and @children.is_empty() and @is_reserved
}

pub fn Node.is_movable(self) -> Bool { @parent is not none and not @is_reserved }

// Returns true if `self` belongs earlier in a menu than `other`.
pub fn Node.is_ahead_of(self, other: Node) -> Bool {
  @calls * other.prompt_ms > other.calls * @prompt_ms
}

fn Node.breaches(self) -> Int {
  if @is_empty_reserved_heading() { 1 } else { @excess() }
}

fn Node.moved(self) -> Int {
  if @parent == @home { 0 } else { 1 }
}

// Returns every destination and heading, even one that isn't in use.
pub fn Layout.choices(self) -> List<Id> { List.filled_by(@nodes.size - 1, at => at + 1) }

pub fn Layout.is_open(self, menu: Id) -> Bool {
  menu == main_menu or @nodes[menu].parent is not none
}

// Returns true if a menu can take `id` without anything leaving it.
pub fn Layout.has_room_for(self, id: Id, menu: Id) -> Bool {
  node = @nodes[menu]
  node.children.size < (node.room else 0) and @has_key_for(id, menu)
}

pub fn Layout.has_key_for(self, id: Id, menu: Id) -> Bool {
  @nodes[id].has_key_in(menu) or @nodes[menu].free_keys_taken < @nodes[menu].free_keys.size
}

// Returns true if the approvals and the limit on depth let `id`, with all that's under it, go in an
// open menu. Whether that menu has room is left to the score.
pub fn Layout.fits(self, id: Id, menu: Id) -> Bool { @fits_at(id, menu, 1) }

// `levels` is 1 for the choice that moves, 2 for its children, and so on.
fn Layout.fits_at(self, id: Id, menu: Id, levels: Int) -> Bool {
  var heading = menu, depth = levels
  while @nodes[heading].parent is some(above) {
    if heading == id or not @nodes[id].approved.has(heading) { return false }
    heading = above
    depth += 1
  }

  depth <= @max_depth and @nodes[id].children.all(child => @fits_at(child, menu, levels + 1))
}

// Moves `id`, with all that's under it, to a menu where it fits.
pub fn Layout.move(edit self, id: Id, menu: Id?) {
  @journal.push((id, @nodes[id].parent))
  @set_parent(id, menu)
}

// Closes each heading that the moves since a mark have left empty.
pub fn Layout.close_emptied(edit self, mark: Size = 0) {
  for at in mark..@journal.size {
    (id, left) = @journal[at]
    @close_if_empty(id)
    if left is some(menu) { @close_if_empty(menu) }
  }
}

// Takes a heading out of use if it has nothing under it, and then does the same for its parent.
pub fn Layout.close_if_empty(edit self, id: Id) {
  node = @nodes[id]
  if node.room is none or not node.children.is_empty() or not node.is_movable() { return }
  parent = node.parent else panic("a movable choice is in a menu")
  @move(id, none)
  @close_if_empty(parent)
}

pub fn Layout.keep(edit self) { @journal.clear() }

// Marks this point among the moves. The mark 0 is the last `keep`.
pub fn Layout.mark(self) -> Size { @journal.size }

// Takes back every move since a mark.
pub fn Layout.undo(edit self, mark: Size = 0) {
  while @journal.size > mark and @journal.pop() is some((id, parent)) { @set_parent(id, parent) }
}

// Returns a menu that has gained a choice since a mark, and has too many.
pub fn Layout.overfilled_since(self, mark: Size) -> Id? {
  for (id, _) in @journal[mark..] {
    if @nodes[id].parent is some(menu) and @nodes[menu].excess() > 0 { return menu }
  }

  none
}

// Returns a reserved heading that has lost its last choice since a mark.
pub fn Layout.emptied_since(self, mark: Size) -> Id? {
  for (_, left) in @journal[mark..] {
    if left is some(menu) and @nodes[menu].is_empty_reserved_heading() { return menu }
  }

  none
}

// Returns a heading that has gained or lost a choice since a mark, and now has just one.
pub fn Layout.left_with_one_since(self, mark: Size) -> Id? {
  for (id, left) in reverse @journal[mark..] {
    if @nodes[id].parent is some(menu) and @has_one_choice(menu) { return menu }
    if left is some(menu) and @has_one_choice(menu) { return menu }
  }

  none
}

fn Layout.set_parent(edit self, id: Id, menu: Id?) {
  @score.moved -= @nodes[id].moved()
  if @nodes[id].parent is some(left) {
    @score.time_ms -= @time_added_by(id)
    @add_faults(left, -1)
    @nodes[left].children.retain(child => child != id)
    if not @nodes[id].has_key_in(left) { @nodes[left].free_keys_taken -= 1 }
    @add_faults(left, 1)
    @add_calls(left, -@nodes[id].calls)
    @add_kept_calls(id, -@nodes[id].kept_calls)
  }

  @nodes[id].parent = menu
  if menu is some(joined) {
    @add_faults(joined, -1)
    @nodes[joined].children.push(id)
    if not @nodes[id].has_key_in(joined) { @nodes[joined].free_keys_taken += 1 }
    @add_faults(joined, 1)
    @score.time_ms += @time_added_by(id)
    @add_calls(joined, @nodes[id].calls)
    @add_kept_calls(id, @nodes[id].kept_calls)
  }

  @score.moved += @nodes[id].moved()
  @score.overtime_ms = @overtime_ms()
}

// Adds what's wrong with one menu to the score, or with a sign of -1 takes it away.
fn Layout.add_faults(edit self, menu: Id, sign: Int) {
  @score.breaches += sign * @nodes[menu].breaches()
  if @goal is not :quickest and @has_one_choice(menu) { @score.one_choice_menus += sign }
}

// The main menu may have just one, so it doesn't count.
pub fn Layout.has_one_choice(self, menu: Id) -> Bool {
  menu != main_menu and @nodes[menu].children.size == 1
}

// Adds calls to a heading and to those above it.
fn Layout.add_calls(edit self, menu: Id, calls: Int) {
  var heading = menu
  while @nodes[heading].parent is some(above) {
    @score.time_ms -= @time_added_by(heading)
    @nodes[heading].calls += calls
    @score.time_ms += @time_added_by(heading)
    heading = above
  }
}

// Adds kept calls to the menus above a choice, as far up as each choice is where it is today. Since
// no key changes its meaning, those that get to the main menu are the calls that keep their routes.
fn Layout.add_kept_calls(edit self, id: Id, calls: Int) {
  if @min_kept_calls == 0 { return }

  var choice = id
  while @nodes[choice].parent is some(above) and @nodes[choice].home == above {
    @nodes[above].kept_calls += calls
    choice = above
  }

  @score.overspent = max(@min_kept_calls - @nodes[main_menu].kept_calls, 0)
}

// Returns the listening time that a choice adds to its own menu. Of each two choices, the callers
// of the later one hear the earlier one, and the best order makes that the cheaper way round. A
// choice that's paired with itself gives the time that its own callers spend on it.
fn Layout.time_added_by(self, id: Id) -> Int {
  node = @nodes[id]
  menu = node.parent else panic("the choice is in a menu")
  @nodes[menu].children.sum(other => {
    min(node.calls * @nodes[other].prompt_ms, @nodes[other].calls * node.prompt_ms)
  })
}

// Puts each menu in its best order, and gives out the keys.
pub fn Layout.outline(self) -> List<Choice> {
  require @score.breaches == 0

  var outline = List<Choice>()
  @add_menu(main_menu, [], edit outline)
  outline
}

fn Layout.add_menu(self, menu: Id, under: [Text], edit outline: List<Choice>) {
  var order = @nodes[menu].children.sorted()
  order.sort_with((a, b) => @nodes[a].is_ahead_of(@nodes[b]))

  var free_keys = @nodes[menu].free_keys.reversed()
  for id in order {
    node = @nodes[id]
    key = (if node.has_key_in(menu) { node.home_key } else { free_keys.pop() })
      else panic("a menu within its limit has keys enough")
    outline.push(Choice { name: node.name, key, under: copy under })
    @add_menu(id, under + [node.name], edit outline)
  }
}
