import ./menu { total_ms }
import ./menu_reader { read_menu }
import ./samples { bank_csv, bank_json, bank_menu, bank_policy }

fn with_calls(calls_csv: Str) -> Input {
  var input = read_menu(bank_json)
  add_calls(edit input, calls_csv)
  input
}

fn calls_error(calls_csv: Str) -> Text {
  _ = with_calls(calls_csv) catch e { return e.message }
  "accepted"
}

test "the files give the menu, the rules and the calls" {
  input = with_calls(bank_csv)
  expect input.current == bank_menu()
  expect Policy { ..input.policy, catalog: bank_policy().catalog } == bank_policy()
  expect input.policy.catalog.item("pin") == Item {
    kind: :destination(5),
    prompt: "For a new PIN",
    prompt_ms: 3000,
    approved_under: ["cards", "more"],
  }

  expect input.policy.catalog.item("loans").prompt == "For loans"
  expect total_ms(input.policy.catalog, input.current) == 1_065_000
}

test "a destination's rows add up, and one with no row has no calls" {
  catalog = with_calls("month,calls,destination\r\nMay,2,pin\r\nJune,3,pin\r\n").policy.catalog
  expect catalog.item("pin").calls() == 5 and catalog.item("lost").calls() == 0
}

test "calls that can't be counted are refused" {
  expect calls_error("destination,calls\ngifts,1\n") == `"gifts" isn't a destination`
  expect calls_error("destination,calls\ncards,1\n") == `"cards" isn't a destination`
  expect calls_error("destination,calls\npin,0\n") == "there are no calls"
  expect calls_error("destination,calls\npin,-1\n")
    == "calls: must be at least 0, and not too large, on line 2"
  expect calls_error("destination,calls\npin,9000000000000000\n") == too_large().message
}

test "a damaged file is read or refused, without a panic" (position: u16, new_byte: u8) {
  var menu_bytes = copy bank_json.bytes, calls_bytes = copy bank_csv.bytes
  menu_bytes[Int(position) % menu_bytes.size] = new_byte
  calls_bytes[Int(position) % calls_bytes.size] = new_byte
  _ = read_menu(menu_bytes) catch _ { read_menu(bank_json) }

  var input = read_menu(bank_json)
  add_calls(edit input, calls_bytes) catch _ {}
}
