import ./input { Input }
import ./menu { Catalog, Item, total_ms }
import ./model { all_costs, later_bank, random_bank, staged_bank }
import ./policy { Policy, find_breach }
import ./samples { destination, heading, outline }

fn repaired(bank: Input, steps: Int) -> Layout? {
  var rng = random.new(1)
  fit_everything(try Layout.of_current(bank.policy, bank.current, bank.relearn), steps, edit rng)
}

test "a destination gets its only place, though a chain of others have to make way" {
  items: Map<Text, Item> = Map.of_pairs([
    ("A", Item { ..heading(1), kind: :heading(1) }),
    ("B", Item { ..heading(1), kind: :heading(1) }),
    ("C", Item { ..heading(1), kind: :heading(2) }),
    ("w", destination(1, 1, ["A"])),
    ("x", destination(1, 1, ["A", "B"])),
    ("y", destination(1, 1, ["B", "C"])),
    ("z", destination(1, 1, ["C"])),
  ])

  policy = Policy { catalog: Catalog { items }, max_keys: 3, max_depth: 2 }
  current = outline(["1 A", "1 A/x", "2 B", "1 B/y", "3 C", "1 C/z", "4 w"])
  layout = try repaired(Input { policy, current }, 0)
  expect layout.outline() == outline(["1 C", "1 C/y", "2 C/z", "2 A", "1 A/w", "3 B", "1 B/x"])
}

test "on small banks, everything is fitted in if there's any way to" {
  set_time_limit(120s)
  var possible = 0
  for seed in 0..100 {
    var bank = random_bank(u64(seed))
    bank.policy.reserved_choices.clear()  // A reserved heading could be left empty.
    is_possible = not all_costs(bank).is_empty()
    expect (seed, repaired(bank, 2000) is not none) == (seed, is_possible)
    if is_possible { possible += 1 }
  }

  expect 50 < possible < 100
}

test "a repaired layout keeps the rules, and its score is its time" (seed: u64) {
  bank = random_bank(seed)
  layout = repaired(bank, 200) else return
  expect layout.nodes.all(node => node.excess() == 0)
  if layout.score.breaches > 0 { return }

  menu = layout.outline()
  expect find_breach(bank.policy, menu) is none
  expect layout.score.time_ms == total_ms(bank.policy.catalog, menu)
}

test "a destination leaves its menu if others can make way, and otherwise nothing moves" {
  items: Map<Text, Item> = Map.of_pairs([
    ("A", Item { ..heading(1), kind: :heading(1) }),
    ("B", Item { ..heading(1), kind: :heading(2) }),
    ("w", destination(1, 1, ["A"])),
    ("x", destination(1, 1, ["A", "B"])),
    ("y", destination(1, 1, ["B"])),
  ])

  policy = Policy { catalog: Catalog { items }, max_keys: 3, max_depth: 2 }
  var layout = try Layout.of_current(policy, outline(["1 w", "2 A", "1 A/x", "3 B", "1 B/y"]))
  w = try layout.nodes.find_where(node => node.name == "w")
  expect move_out(edit layout, w)
  expect layout.outline() == outline(["1 B", "1 B/x", "2 B/y", "2 A", "1 A/w"])

  // Now the main menu has room for its two headings alone.
  full = Policy { ..policy, max_keys: 2 }
  layout = try Layout.of_current(full, layout.outline())
  for id in 1..layout.nodes.size { expect not move_out(edit layout, id) }
  expect layout.mark() == 0
}

test "a repaired layout has a key for every choice, whether or not some keys are retired" (
  seed: u64,
) {
  layout = repaired(each(staged_bank(seed), later_bank(seed)), 200) else return
  expect layout.nodes.all(node => node.excess() == 0)
}
