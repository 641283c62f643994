import random
import ./calls_reader { add_calls }
import ./input { BadInput }
import ./model { staged_bank }
import ./route { Route, dial, route_to }
import ./samples { bank_csv, bank_json, destination, heading }
import ./search

const example_json: Str = embed "../example/menu.json"

test "a menu that hasn't changed is written just as the example is" {
  written = write(Plan.choose(read_menu(example_json), none))
  expect written.lines()[6..] == example_json.replace(".0,", ",").lines()[4..]
}

test "the new menu is the current one, and an unused heading and a reserved choice are kept" {
  var bank = read_menu(
    bank_json
      .replace(`"name": "balance"}`, `"name": "balance", "reserved": true}`)
      .replace(`"cards", "seconds": 2`, `"cards", "seconds": 20.05, "max_keys": 3`)
  )

  add_calls(edit bank, bank_csv)
  expect write(Plan.choose(bank, search.propose(bank, effort: 20))) == """
    \{
      "max_keys": 4,
      "max_depth": 2,
      "reserved_keys": [
        \{"key": "0", "prompt": "To speak to an agent"}
      ],
      "headings": [
        \{"name": "cards", "seconds": 20.05, "max_keys": 3},
        \{"name": "more", "prompt": "For anything else", "seconds": 2, "approved_under": ["cards"]}
      ],
      "destinations": [
        \{"name": "loans", "seconds": 4, "approved_under": ["more"]},
        \{"name": "pin", "prompt": "For a new PIN", "seconds": 3, "approved_under": ["cards", "more"]},
        \{"name": "lost", "prompt": "To report a lost card", "seconds": 5, "approved_under": ["cards"]},
        \{"name": "balance", "prompt": "For your balance", "seconds": 1}
      ],
      "menu": [
        \{"key": "3", "name": "balance", "reserved": true},
        \{"key": "1", "name": "more", "menu": [
          \{"key": "1", "name": "loans"},
          \{"key": "2", "name": "pin"}
        ]},
        \{"key": "2", "name": "lost"}
      ]
    }

    """
}

test "any name and any length that's accepted is saved as it is" (name: Text, ms: Size) {
  source = bank_json
    .replace(`"loans"`, json.quote(name))
    .replace(`"seconds": 4`, "\"seconds\": {ms / 1000}.{(ms % 1000).zero_pad(3)}")
  bank = read_menu(source) catch _ { return }
  expect read_menu(write(Plan.choose(bank, none))) == bank
}

test "over any stages, keys that once reached a destination reach it or nothing" (seed: u64) {
  var rng = random.new(seed), remembered = List<(Text, Route)>()
  first = staged_bank(seed)
  var source = file_text(first.policy, first.current)
  for _ in 0..6 {
    var bank = read_menu(source), calls = "destination,calls\n"
    for name, item in bank.policy.catalog.items {
      if item.kind is :heading(_) { continue }
      remembered.push_unique((name, route_to(bank.current, name)))
      calls.add("{name},{4.pow(rng.below(6))}\n")
    }

    add_calls(edit bank, calls)
    bank.relearn = rng.choice([10, 50, 100, 100])
    plan = Plan.choose(bank, search.propose(bank, effort: 5)) catch _ { continue }
    for (name, keys) in remembered {
      reached = dial(plan.policy.catalog, plan.menu, keys)
      expect reached == :destination(name) or reached == :nothing
    }

    source = write(plan)
  }
}

// One destination, under this many levels of headings.
fn deep_plan(levels: Int) -> Plan {
  names = List.filled_by(levels, level => "h{level}")
  var items: Map<Text, Item> = Map.of_pairs([("goal", destination(1, 1, names))])
  for level, name in names { items[name] = heading(1, copy names[..level]) }

  current = List.filled_by(levels + 1, level => {
    Choice { name: names.get(level) else "goal", key: "1", under: copy names[..level] }
  })

  policy = Policy { catalog: Catalog { items }, max_keys: 1, max_depth: levels + 1 }
  Plan.choose(Input { policy, current }, none)
}

test "a menu that's too deep for the next run to read isn't written" {
  expect write(deep_plan(40)).contains("goal")
  expect write(deep_plan(257)) fails BadInput { .. }
}
