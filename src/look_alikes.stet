// Refuses names that the script's reader couldn't tell apart.
import unicode
import ./input { BadInput }
import ./menu { keypad }

// What a reader sees of a text. They can't make out invisible characters, the spaces around it, the
// kind or number of spaces between its words, or how an accent was typed.
pub fn appearance(text: Str) -> Text {
  var visible = ""
  for char in text.chars {
    if not unicode.is_default_ignorable(char) { visible.push_char(char) }
  }

  unicode.nfc(unicode.words(visible).join(" "))
}

// The script says "-> Menu 2-1" of a key that opens a menu, and "-> NAME" of a destination's. Its
// reader has to be able to tell each of those from all the others.
pub fn check_names_are_clear(destinations: [Text]) {
  var names_by_appearance = Map<Text, Text>()
  for name in destinations {
    seen = appearance(name)
    if is_menu_label(seen) {
      fail BadInput {
        message: "\"{name}\" is what the script calls a menu, so it can't be a destination",
      }
    }

    if names_by_appearance.get(seen) is some(other) {
      fail BadInput { message: "\"{other}\" and \"{name}\" look the same in the script" }
    }

    names_by_appearance[seen] = name
  }
}

fn is_menu_label(name: Str) -> Bool {
  name.strip_prefix("Menu ") is some(route) and route.split('-').all(key => keypad.has(key))
}
