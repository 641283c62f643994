// Small menus for the tests of several modules.
import ./menu { Catalog, Choice, Item }
import ./menu_reader { read_menu }
import ./policy { Policy, ReservedKey }

pub fn destination(seconds: Size, calls: Size, take approved_under: List<Text> = []) -> Item {
  Item { kind: :destination(calls), prompt: "For this", prompt_ms: seconds * 1000, approved_under }
}

pub fn heading(seconds: Size, take approved_under: List<Text> = []) -> Item {
  Item { kind: :heading(none), prompt: "For these", prompt_ms: seconds * 1000, approved_under }
}

// Reads choices such as "2 cards/pin", which is the key 2 for pin in the menu under cards.
pub fn outline(lines: [Str]) -> List<Choice> {
  lines.map(line => {
    (key, some(route)) = line.cut(' ') else panic("a line has a key and a route")
    var under: List<Text> = route.split('/').map(name => "{name}")
    name = under.pop() else panic("a route has a name")
    Choice { name, key, under }
  })
}

pub fn bank_catalog() -> Catalog {
  Catalog {
    items: Map.of_pairs([
      ("loans", destination(4, 10, ["more"])),
      ("cards", heading(2)),
      ("pin", destination(3, 5, ["cards", "more"])),
      ("lost", destination(5, 20, ["cards"])),
      ("balance", destination(1, 100)),
      ("more", heading(2, ["cards"])),
    ]),
  }
}

pub fn bank_menu() -> List<Choice> {
  outline(["1 loans", "2 cards", "1 cards/pin", "2 cards/lost", "3 balance"])
}

pub fn bank_policy() -> Policy {
  Policy {
    catalog: bank_catalog(),
    max_keys: 4,
    max_depth: 2,
    reserved_keys: [ReservedKey { key: "0", prompt: "To speak to an agent" }],
  }
}

// The same bank, as the files that describe it.
pub const bank_json: Str = embed "../test/banks/small/menu.json"
pub const bank_csv: Str = embed "../test/banks/small/calls.csv"

// Returns the complaint about the bank's menu file, once a part of it has been replaced.
pub fn menu_error(part: Str, replacement: Str) -> Text {
  expect bank_json.contains(part)
  _ = read_menu(bank_json.replace(part, replacement)) catch e { return e.message }
  "accepted"
}
