import json
import ./menu_reader { read_menu }
import ./samples { bank_json, menu_error }

test "a destination can't have a name that the script would give a menu" {
  name = each("Menu 2", "Menu 1-*")
  expect menu_error(`"loans"`, "\"{name}\"")
    == "\"{name}\" is what the script calls a menu, so it can't be a destination"
  expect menu_error(`"loans"`, each(`"Menu"`, `"Menu 2027"`, `"Menu of fees"`)) == "accepted"
}

test "a space or an invisible character doesn't make a name safe to print" {
  expect menu_error(`"loans"`, `"Menu 2 "`)
    == `"Menu 2 " is what the script calls a menu, so it can't be a destination`
  expect menu_error(`"loans"`, `"pin "`) == `"pin " and "pin" look the same in the script`
  expect menu_error(`"loans"`, `"\u200b"`)
    == `"destinations[0].name": must be one line, and not blank`
}

// A change to a name that a reader can't see, or could take for the table's own padding.
type Disguise = invisible(at: u8, which: u8) | padded(at: u8, which: u8) | decomposed

fn disguised(name: Str, disguises: [Disguise]) -> Text {
  invisibles = ["\u{200b}", "\u{200d}", "\u{ad}", "\u{2060}", "\u{feff}", "\u{fe0f}", "\u{34f}"]
  spaces = [" ", "\u{a0}", "\u{2003}", "\u{202f}", "\u{3000}"]

  var parts = name.char_list().map(char => "{char}")
  for disguise in disguises {
    match disguise {
      :invisible(at, which) =>
        parts.insert(Int(at) % (parts.size + 1), invisibles[Int(which) % invisibles.size])
      :padded(at, which) => {
        gaps = [0, parts.size, parts.find(" ") else 0]
        parts.insert(gaps[Int(at) % gaps.size], spaces[Int(which) % spaces.size])
      }
      :decomposed =>
        parts = parts.flat_map(part => unicode.nfd(part).char_list().map(char => "{char}"))
    }
  }

  parts.join("")
}

// Returns true if the bank's file is accepted with these names for two of its destinations.
fn accepts_names(first: Str, second: Str) -> Bool {
  source = bank_json.replace(`"loans"`, json.quote(first)).replace(`"lost"`, json.quote(second))
  _ = read_menu(source) catch _ { return false }
  true
}

test "a name is accepted only if a reader can tell it from all else that a key may lead to" (
  disguises: List<Disguise>,
) {
  for name in ["Prêt relais", "Menu 2", "Menu 1-*", ""] {
    expect not accepts_names(disguised(name, disguises), "Prêt relais")
  }

  for name in ["Pret relais", "prêt relais", "Prêtrelais", "Menu 22", "余额"] {
    expect accepts_names(disguised(name, disguises), "Prêt relais")
  }
}
