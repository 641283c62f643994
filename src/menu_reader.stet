// Reads the menu file, and refuses what's wrong with it.
import json { Json }
import ./input { BadInput, Input }
import ./look_alikes { appearance, check_names_are_clear }
import ./menu { Catalog, Choice, Item, Key, KeyLimit, Kind, MenuKey, is_offered }
import ./policy { Policy, ReservedKey, find_defect, is_usable }

type Phrase = Text where is_phrase(it), "must be one line, and not blank"
pub type Seconds = Decimal(3)
type PromptSeconds = Seconds where it > 0, "must be more than 0"
type Depth = Size where it >= 1, "must be at least 1"

fn is_phrase(text: Str) -> Bool {
  not appearance(text).is_empty() and not text.char_list().any(char => char.is_unsafe_to_print())
}

data MenuFile is Json {
  max_keys: KeyLimit,
  max_depth: Depth,
  reserved_keys: List<ReservedKeyEntry> = [],
  headings: List<HeadingEntry> = [],
  destinations: List<DestinationEntry>,
  retired_keys: List<Key> = [],
  menu: List<ChoiceEntry>,
}

data ReservedKeyEntry is Json { key: Key, prompt: Phrase }

data DestinationEntry is Json {
  name: Phrase,
  prompt: Phrase?,
  seconds: PromptSeconds,
  approved_under: List<Phrase> = [],
}

data HeadingEntry is Json {
  name: Phrase,
  prompt: Phrase?,
  seconds: PromptSeconds,
  approved_under: List<Phrase> = [],
  max_keys: KeyLimit?,
}

data ChoiceEntry is Json {
  key: Key,
  name: Phrase,
  reserved: Bool = false,
  retired_keys: List<Key> = [],
  menu: List<ChoiceEntry> = [],
}

// The item has an entry's words, its length and its approvals, with none added or lost.
spec fn is_as_written(
  item: Item,
  name: Text,
  prompt: Phrase?,
  seconds: PromptSeconds,
  approved: [Phrase],
) -> Bool {
  (if prompt is some(own) { item.prompt == own } else { item.prompt == "For {name}" })
    and item.prompt_ms == seconds.units
    and item.approved_under == approved
}

spec fn has_destination(catalog: Catalog, entry: DestinationEntry) -> Bool {
  catalog.items.get(entry.name) is some(item)
    and item.kind is :destination(_)
    and is_as_written(item, entry.name, entry.prompt, entry.seconds, entry.approved_under)
}

spec fn has_heading(catalog: Catalog, entry: HeadingEntry) -> Bool {
  catalog.items.get(entry.name) is some(item)
    and item.kind == :heading(entry.max_keys)
    and is_as_written(item, entry.name, entry.prompt, entry.seconds, entry.approved_under)
}

// The catalog has each of the file's destinations and headings, and nothing else.
spec fn has_items_of(catalog: Catalog, file: MenuFile) -> Bool {
  (every entry in file.destinations { has_destination(catalog, entry) })
    and (every entry in file.headings { has_heading(catalog, entry) })
    and every name, _ in catalog.items {
      file.destinations.any(entry => entry.name == name)
        or file.headings.any(entry => entry.name == name)
    }
}

spec fn has_limits_of(policy: Policy, file: MenuFile) -> Bool {
  policy.max_keys == file.max_keys
    and policy.max_depth == file.max_depth
    and policy.reserved_keys.size == file.reserved_keys.size
    and every at, entry in file.reserved_keys {
      policy.reserved_keys[at].key == entry.key and policy.reserved_keys[at].prompt == entry.prompt
    }
}

spec fn has_no_calls(catalog: Catalog) -> Bool {
  every _, item in catalog.items {
    if item.kind is :destination(calls) { calls == 0 }
  }
}

// A Choice, for a proof to build.
spec data Line { name: Text, key: Key, under: List<Text> }

spec fn lines(choices: [Choice]) -> [Line] {
  choices.map(choice => Line { name: choice.name, key: choice.key, under: choice.under })
}

// These entries and all that's nested in them, in the order of the file.
spec fn all_lines(entries: [ChoiceEntry], under: [Text]) -> [Line] {
  entries.flat_map(entry => {
    [Line { name: entry.name, key: entry.key, under }] + all_lines(entry.menu, under + [entry.name])
  })
}

// Those of them that say `"reserved": true`.
spec fn reserved_lines(entries: [ChoiceEntry], under: [Text]) -> [Line] {
  entries.flat_map(entry => {
    own: [Line] = if entry.reserved {
      [Line { name: entry.name, key: entry.key, under }]
    } else {
      []
    }

    own + reserved_lines(entry.menu, under + [entry.name])
  })
}

// This key is in the list beside a heading's menu, or in that of a menu below it.
spec fn is_listed(menu_key: MenuKey, heading: Text?, listed: [Key], menu: [ChoiceEntry]) -> Bool {
  (menu_key.heading == heading and listed.has(menu_key.key)) or any entry in menu {
    is_listed(menu_key, entry.name, entry.retired_keys, entry.menu)
  }
}

// Each heading above a reserved choice is reserved too, so all the keys to it keep their meaning.
spec fn reserves_whole_routes(entries: [ChoiceEntry]) -> Bool {
  every entry in entries {
    (entry.reserved or not entry.menu.any(inner => inner.reserved))
      and reserves_whole_routes(entry.menu)
  }
}

// The input has all that the menu file says, and no rule or choice that it doesn't.
spec fn is_read_from(input: Input, file: MenuFile) -> Bool {
  has_items_of(input.policy.catalog, file)
    and has_limits_of(input.policy, file)
    and lines(input.current) == all_lines(file.menu, [])
    and lines(input.policy.reserved_choices) == reserved_lines(file.menu, [])
    and every each: MenuKey {
      input.policy.retired_keys.has(each) == is_listed(each, none, file.retired_keys, file.menu)
    }
}

// The same, of the file's text.
pub spec fn has_menu_and_rules_of(input: Input, source: [u8]) -> Bool {
  json.decode_strict<MenuFile>(source) returns file and is_read_from(input, file)
}

// Every destination starts with no calls. calls_reader.stet supplies them.
pub fn read_menu(source: [u8]) -> Input {
  claim if succeeds {
    json.decode_strict<MenuFile>(source) returns file
      and is_read_from(result, file)
      and reserves_whole_routes(file.menu)
      and has_no_calls(result.policy.catalog)
  }

  claim if succeeds { is_usable(result.policy, result.current) }

  file = json.decode_strict<MenuFile>(source) catch e { fail BadInput { message: "{e}" } }

  var policy = Policy {
    catalog: read_catalog(file),
    max_keys: file.max_keys,
    max_depth: file.max_depth,
    reserved_keys: read_reserved_keys(file.reserved_keys),
    retired_keys: read_retired_keys(none, file.retired_keys, file.menu),
  }

  var current = List<Choice>()
  add_choices(file.menu, [], edit current, edit policy.reserved_choices)
  if find_defect(policy, current) is some(defect) { fail BadInput { message: defect.message() } }
  check_retired_keys(policy, current)

  Input { policy, current }
}

fn read_catalog(file: MenuFile) -> Catalog {
  claim if succeeds { has_items_of(result, file) and has_no_calls(result) }

  var catalog = Catalog { items: Map() }
  for entry in file.destinations {
    item = new_item(:destination(0), entry.name, entry.prompt, entry.seconds, entry.approved_under)
    add_item(edit catalog, entry.name, item)
  }

  check_names_are_clear(file.destinations.map(entry => "{entry.name}"))

  for entry in file.headings {
    kind = Kind.heading(entry.max_keys)
    item = new_item(kind, entry.name, entry.prompt, entry.seconds, entry.approved_under)
    add_item(edit catalog, entry.name, item)
  }

  for name, item in catalog.items {
    for heading in item.approved_under {
      if heading == name {
        fail BadInput { message: "\"{name}\" is approved under itself" }
      }

      if not catalog.is_heading(heading) {
        fail BadInput {
          message: "\"{name}\" is approved under \"{heading}\", which isn't a heading",
        }
      }
    }
  }

  catalog
}

fn new_item(
  kind: Kind,
  name: Str,
  prompt: Phrase?,
  seconds: PromptSeconds,
  approved: [Phrase],
) -> Item {
  Item {
    kind,
    prompt: prompt else "For {name}",
    prompt_ms: Size.of(seconds.units) else fail BadInput { message: "\"{name}\" is too long" },
    approved_under: approved.map(heading => "{heading}"),
  }
}

fn add_item(edit catalog: Catalog, name: Str, take item: Item) {
  if catalog.items.has(name) { fail BadInput { message: "\"{name}\" is defined twice" } }
  catalog.items[name] = item
}

fn read_reserved_keys(entries: [ReservedKeyEntry]) -> List<ReservedKey> {
  for entry in entries {
    if entries.count(other => other.key == entry.key) > 1 {
      fail BadInput { message: "the key {entry.key} is reserved twice" }
    }
  }

  entries.map(entry => ReservedKey { key: entry.key, prompt: entry.prompt })
}

// Returns the keys that are listed beside a menu, and then those of each menu below it.
fn read_retired_keys(heading: Text?, listed: [Key], menu: [ChoiceEntry]) -> List<MenuKey> {
  claim every each: MenuKey { result.has(each) == is_listed(each, heading, listed, menu) }

  listed.map(key => MenuKey { heading, key })
    + menu.flat_map(entry => read_retired_keys(entry.name, entry.retired_keys, entry.menu))
}

fn check_retired_keys(policy: Policy, current: [Choice]) {
  for retired in policy.retired_keys {
    if retired.heading is some(name) and not policy.catalog.is_heading(name) {
      fail BadInput { message: "\"{name}\" has no menu, so it can't have retired keys" }
    }

    menu: Text = if retired.heading is some(name) { "\"{name}\"" } else { "the main menu" }
    listing = "the key {retired.key} is retired in {menu}"
    if policy.retired_keys.count(other => other == retired) > 1 {
      fail BadInput { message: "{listing} more than once" }
    }

    if is_offered(current, retired) or policy.reserved_keys.any(each => each.key == retired.key) {
      fail BadInput { message: "{listing}, but is offered there" }
    }
  }
}

// Adds these entries, and all that's below them, to the outline.
fn add_choices(
  entries: [ChoiceEntry],
  under: [Text],
  edit outline: List<Choice>,
  edit reserved: List<Choice>,
) {
  claim if succeeds {
    lines(outline) == lines(old outline) + all_lines(entries, under)
  }

  claim if succeeds {
    lines(reserved) == lines(old reserved) + reserved_lines(entries, under)
  }

  claim if succeeds { reserves_whole_routes(entries) }

  for entry in entries {
    // A key can only keep its meaning if the keys that lead to its menu keep theirs.
    if not entry.reserved and entry.menu.first_where(inner => inner.reserved) is some(inner) {
      fail BadInput { message: "\"{inner.name}\" is reserved, so \"{entry.name}\" has to be too" }
    }

    choice = Choice { name: entry.name, key: entry.key, under: copy under }
    if entry.reserved { reserved.push(choice) }
    outline.push(choice)
    add_choices(entry.menu, choice.under + [choice.name], edit outline, edit reserved)
  }
}
