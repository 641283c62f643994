import ./menu { total_ms }
import ./samples { bank_csv, bank_json, bank_menu, bank_policy, outline }

// Returns the complaint about the bank's menu file, once a part of it has been replaced.
fn menu_error(part: Str, replacement: Str) -> Text {
  expect bank_json.contains(part)
  _ = read_menu(bank_json.replace(part, replacement)) catch e { return e.message }
  "accepted"
}

fn with_calls(calls_csv: Str) -> Input {
  var input = read_menu(bank_json)
  input.add_calls(calls_csv)
  input
}

fn calls_error(calls_csv: Str) -> Text {
  _ = with_calls(calls_csv) catch e { return e.message }
  "accepted"
}

test "the files give the menu, the rules and the calls" {
  input = with_calls(bank_csv)
  expect input.current == bank_menu()
  expect Policy { ..input.policy, catalog: bank_policy().catalog } == bank_policy()
  expect input.policy.catalog.item("pin") == Item {
    kind: :destination(5),
    prompt: "For a new PIN",
    prompt_ms: 3000,
    approved_under: ["cards", "more"],
  }

  expect input.policy.catalog.item("loans").prompt == "For loans"
  expect total_ms(input.policy.catalog, input.current) == 1_065_000
}

test "a prompt's length is exact to the millisecond, and a heading may have its own limit" {
  source = bank_json.replace(`"cards", "seconds": 2`, `"cards", "seconds": 2.347, "max_keys": 3`)
  expect read_menu(source).policy.catalog.item("cards")
    == Item { kind: :heading(3), prompt: "For cards", prompt_ms: 2347 }
}

test "a reserved choice needs a reserved way to it" {
  expect menu_error(`"name": "pin"}`, `"name": "pin", "reserved": true}`)
    == `"pin" is reserved, so "cards" has to be too`

  source = bank_json
    .replace(`"name": "pin"}`, `"name": "pin", "reserved": true}`)
    .replace(`"cards", "menu"`, `"cards", "reserved": true, "menu"`)
  expect read_menu(source).policy.reserved_choices == outline(["2 cards", "1 cards/pin"])
}

test "the current menu has to be usable, but may be over a limit" {
  expect menu_error(`"name": "balance"}`, `"name": "pin"}`) == `"pin" is in the menu more than once`
  expect menu_error(`"key": "3"`, `"key": "0"`)
    == `"balance" is on a key that's reserved in every menu`
  expect menu_error(`"max_keys": 4`, `"max_keys": 2`) == "accepted"
}

test "names and approvals have to make sense" {
  expect menu_error(`{"name": "more"`, `{"name": "pin"`) == `"pin" is defined twice`
  expect menu_error(`["more"]`, `["pin"]`)
    == `"loans" is approved under "pin", which isn't a heading`
  expect menu_error(`2, "approved_under": ["cards"]`, `2, "approved_under": ["more"]`)
    == `"more" is approved under itself`
  expect menu_error(`agent"}`, `agent"}, {"key": "0", "prompt": "To repeat"}`)
    == "the key 0 is reserved twice"
}

test "any menu may have a list of retired keys beside it" {
  source = bank_json
    .replace(`"max_depth": 2`, `"max_depth": 2, "retired_keys": ["#", "4"]`)
    .replace(`"cards", "menu"`, `"cards", "retired_keys": ["3"], "menu"`)
  expect read_menu(source).policy.retired_keys.map(retired => (retired.heading, retired.key))
    == [(none, "#"), (none, "4"), (some("cards"), "3")]
}

fn main_list_error(list: Str) -> Text {
  menu_error(`"max_depth": 2`, "\"max_depth\": 2, \"retired_keys\": {list}")
}

fn cards_list_error(list: Str) -> Text {
  menu_error(`"cards", "menu"`, "\"cards\", \"retired_keys\": {list}, \"menu\"")
}

test "a retired key has to be a key, listed once, that its menu doesn't offer" {
  expect main_list_error(`["4", "5", "4"]`)
    == "the key 4 is retired in the main menu more than once"
  expect main_list_error(`["2"]`) == "the key 2 is retired in the main menu, but is offered there"
  expect cards_list_error(`["0"]`) == `the key 0 is retired in "cards", but is offered there`
  expect menu_error(`"name": "pin"}`, `"name": "pin", "retired_keys": ["5"]}`)
    == `"pin" has no menu, so it can't have retired keys`
  expect main_list_error("[]") == "accepted" and cards_list_error("[]") == "accepted"

  list = each(`["1"]`, `["0"]`, `["7", "7"]`, `["77"]`, `[""]`, "[7]", "[null]", `"7"`)
  expect main_list_error(list).contains("retired") and cards_list_error(list).contains("retired")
}

test "a destination can't have a name that the script would give a menu" {
  name = each("Menu 2", "Menu 1-*")
  expect menu_error(`"loans"`, "\"{name}\"")
    == "\"{name}\" is what the script calls a menu, so it can't be a destination"
  expect menu_error(`"loans"`, each(`"Menu"`, `"Menu 2027"`, `"Menu of fees"`)) == "accepted"
}

test "a space or an invisible character doesn't make a name safe to print" {
  expect menu_error(`"loans"`, `"Menu 2 "`)
    == `"Menu 2 " is what the script calls a menu, so it can't be a destination`
  expect menu_error(`"loans"`, `"pin "`) == `"pin " and "pin" look the same in the script`
  expect menu_error(`"loans"`, `"\u200b"`)
    == `"destinations[0].name": must be one line, and not blank`
}

// A change to a name that a reader can't see, or could take for the table's own padding.
type Disguise = invisible(at: u8, which: u8) | padded(at: u8, which: u8) | decomposed

fn disguised(name: Str, disguises: [Disguise]) -> Text {
  invisibles = ["\u{200b}", "\u{200d}", "\u{ad}", "\u{2060}", "\u{feff}", "\u{fe0f}", "\u{34f}"]
  spaces = [" ", "\u{a0}", "\u{2003}", "\u{202f}", "\u{3000}"]

  var parts = name.char_list().map(char => "{char}")
  for disguise in disguises {
    match disguise {
      :invisible(at, which) =>
        parts.insert(Int(at) % (parts.size + 1), invisibles[Int(which) % invisibles.size])
      :padded(at, which) => {
        gaps = [0, parts.size, parts.find(" ") else 0]
        parts.insert(gaps[Int(at) % gaps.size], spaces[Int(which) % spaces.size])
      }
      :decomposed =>
        parts = parts.flat_map(part => unicode.nfd(part).char_list().map(char => "{char}"))
    }
  }

  parts.join("")
}

// Returns true if the bank's file is accepted with these names for two of its destinations.
fn accepts_names(first: Str, second: Str) -> Bool {
  source = bank_json.replace(`"loans"`, json.quote(first)).replace(`"lost"`, json.quote(second))
  _ = read_menu(source) catch _ { return false }
  true
}

test "a name is accepted only if a reader can tell it from all else that a key may lead to" (
  disguises: List<Disguise>,
) {
  for name in ["Prêt relais", "Menu 2", "Menu 1-*", ""] {
    expect not accepts_names(disguised(name, disguises), "Prêt relais")
  }

  for name in ["Pret relais", "prêt relais", "Prêtrelais", "Menu 22", "余额"] {
    expect accepts_names(disguised(name, disguises), "Prêt relais")
  }
}

test "a value that's out of range is refused, with its place" {
  expect menu_error(`"max_keys": 4`, `"max_keys": 13`) == `"max_keys": must be 1 to 12`
  expect menu_error(`"max_depth": 2`, `"max_depth": 0`) == `"max_depth": must be at least 1`
  expect menu_error(`"seconds": 4`, `"seconds": 0`)
    == `"destinations[0].seconds": must be more than 0`
  expect menu_error(`"key": "3"`, `"key": "33"`) == `"menu[2].key": must be one of 0 to 9, * and #`
  expect menu_error("For a new PIN", each(`a\nb`, " ", `\u001b[2J`))
    == `"destinations[1].prompt": must be one line, and not blank`
  expect menu_error(`"name": "pin"}`, `"name": "pin", "reserve": true}`).contains("reserve")
}

test "a destination's rows add up, and one with no row has no calls" {
  catalog = with_calls("month,calls,destination\r\nMay,2,pin\r\nJune,3,pin\r\n").policy.catalog
  expect catalog.item("pin").calls() == 5 and catalog.item("lost").calls() == 0
}

test "calls that can't be counted are refused" {
  expect calls_error("destination,calls\ngifts,1\n") == `"gifts" isn't a destination`
  expect calls_error("destination,calls\ncards,1\n") == `"cards" isn't a destination`
  expect calls_error("destination,calls\npin,0\n") == "there are no calls"
  expect calls_error("destination,calls\npin,-1\n")
    == "calls: must be at least 0, and not too large, on line 2"
  expect calls_error("destination,calls\npin,9000000000000000\n") == too_large().message
}

test "a damaged file is read or refused, without a panic" (position: u16, new_byte: u8) {
  var menu_bytes = copy bank_json.bytes, calls_bytes = copy bank_csv.bytes
  menu_bytes[Int(position) % menu_bytes.size] = new_byte
  calls_bytes[Int(position) % calls_bytes.size] = new_byte
  _ = read_menu(menu_bytes) catch _ { read_menu(bank_json) }

  var input = read_menu(bank_json)
  input.add_calls(calls_bytes) catch _ {}
}
