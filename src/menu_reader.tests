import ./samples { bank_json, menu_error, outline }

test "a prompt's length is exact to the millisecond, and a heading may have its own limit" {
  source = bank_json.replace(`"cards", "seconds": 2`, `"cards", "seconds": 2.347, "max_keys": 3`)
  expect read_menu(source).policy.catalog.item("cards")
    == Item { kind: :heading(3), prompt: "For cards", prompt_ms: 2347 }
}

test "a reserved choice needs a reserved way to it" {
  expect menu_error(`"name": "pin"}`, `"name": "pin", "reserved": true}`)
    == `"pin" is reserved, so "cards" has to be too`

  source = bank_json
    .replace(`"name": "pin"}`, `"name": "pin", "reserved": true}`)
    .replace(`"cards", "menu"`, `"cards", "reserved": true, "menu"`)
  expect read_menu(source).policy.reserved_choices == outline(["2 cards", "1 cards/pin"])
}

test "the current menu has to be usable, but may be over a limit" {
  expect menu_error(`"name": "balance"}`, `"name": "pin"}`) == `"pin" is in the menu more than once`
  expect menu_error(`"key": "3"`, `"key": "0"`)
    == `"balance" is on a key that's reserved in every menu`
  expect menu_error(`"max_keys": 4`, `"max_keys": 2`) == "accepted"
}

test "names and approvals have to make sense" {
  expect menu_error(`{"name": "more"`, `{"name": "pin"`) == `"pin" is defined twice`
  expect menu_error(`["more"]`, `["pin"]`)
    == `"loans" is approved under "pin", which isn't a heading`
  expect menu_error(`2, "approved_under": ["cards"]`, `2, "approved_under": ["more"]`)
    == `"more" is approved under itself`
  expect menu_error(`agent"}`, `agent"}, {"key": "0", "prompt": "To repeat"}`)
    == "the key 0 is reserved twice"
}

test "any menu may have a list of retired keys beside it" {
  source = bank_json
    .replace(`"max_depth": 2`, `"max_depth": 2, "retired_keys": ["#", "4"]`)
    .replace(`"cards", "menu"`, `"cards", "retired_keys": ["3"], "menu"`)
  expect read_menu(source).policy.retired_keys.map(retired => (retired.heading, retired.key))
    == [(none, "#"), (none, "4"), (some("cards"), "3")]
}

fn main_list_error(list: Str) -> Text {
  menu_error(`"max_depth": 2`, "\"max_depth\": 2, \"retired_keys\": {list}")
}

fn cards_list_error(list: Str) -> Text {
  menu_error(`"cards", "menu"`, "\"cards\", \"retired_keys\": {list}, \"menu\"")
}

test "a retired key has to be a key, listed once, that its menu doesn't offer" {
  expect main_list_error(`["4", "5", "4"]`)
    == "the key 4 is retired in the main menu more than once"
  expect main_list_error(`["2"]`) == "the key 2 is retired in the main menu, but is offered there"
  expect cards_list_error(`["0"]`) == `the key 0 is retired in "cards", but is offered there`
  expect menu_error(`"name": "pin"}`, `"name": "pin", "retired_keys": ["5"]}`)
    == `"pin" has no menu, so it can't have retired keys`
  expect main_list_error("[]") == "accepted" and cards_list_error("[]") == "accepted"

  list = each(`["1"]`, `["0"]`, `["7", "7"]`, `["77"]`, `[""]`, "[7]", "[null]", `"7"`)
  expect main_list_error(list).contains("retired") and cards_list_error(list).contains("retired")
}

test "a value that's out of range is refused, with its place" {
  expect menu_error(`"max_keys": 4`, `"max_keys": 13`) == `"max_keys": must be 1 to 12`
  expect menu_error(`"max_depth": 2`, `"max_depth": 0`) == `"max_depth": must be at least 1`
  expect menu_error(`"seconds": 4`, `"seconds": 0`)
    == `"destinations[0].seconds": must be more than 0`
  expect menu_error(`"key": "3"`, `"key": "33"`) == `"menu[2].key": must be one of 0 to 9, * and #`
  expect menu_error("For a new PIN", each(`a\nb`, " ", `\u001b[2J`))
    == `"destinations[1].prompt": must be one line, and not blank`
  expect menu_error(`"name": "pin"}`, `"name": "pin", "reserve": true}`).contains("reserve")
}
