// Writes a menu file with a plan's new menu as the current one. It's laid out for a person to edit,
// with a line for each entry, and without the fields that would only repeat their defaults.
import json
import ./input { Input }
import ./menu { Catalog, Choice, Item }
import ./menu_reader { Seconds, read_menu }
import ./plan { Plan }
import ./policy { Policy }
import ./relearn { retires_old_keys }

// The next run has the plan's new menu as its current one, under the same rules. With `--relearn`,
// it also has the keys that are now retired.
pub spec fn starts_from(next: Input, plan: Plan) -> Bool {
  next.current == plan.menu
    and next.policy.max_keys == plan.policy.max_keys
    and next.policy.max_depth == plan.policy.max_depth
    and next.policy.reserved_keys == plan.policy.reserved_keys
    and (every choice in next.policy.reserved_choices { plan.policy.reserved_choices.has(choice) })
    and (every choice in plan.policy.reserved_choices { next.policy.reserved_choices.has(choice) })
    and (if plan.relearn is none {
      next.policy.retired_keys.size == 0
    } else {
      retires_old_keys(next.policy.retired_keys, plan.policy.retired_keys, plan.current, plan.menu)
    })
    and next.policy.catalog.items.keys() == plan.policy.catalog.items.keys()
    and every name, item in plan.policy.catalog.items {
      next.policy.catalog.items.get(name) is some(saved)
        and saved == Item { ..item, kind: saved.kind }
        and if item.kind is :heading(_) {
          saved.kind == item.kind
        } else {
          saved.kind is :destination(_)
        }
    }
}

// Fails if the next run would refuse the file, as it would one that's nested too deeply.
pub fn write(plan: Plan) -> Text {
  claim if succeeds { read_menu(result) returns next and starts_from(next, plan) }

  text = file_text(Policy { ..plan.policy, retired_keys: plan.next_retired_keys() }, plan.menu)
  if not is_next_start(read_menu(text), plan) { panic("a saved file means something else") }
  text
}

fn is_next_start(next: Input, plan: Plan) -> Bool {
  next.current == plan.menu
    and next.policy.max_keys == plan.policy.max_keys
    and next.policy.max_depth == plan.policy.max_depth
    and next.policy.reserved_keys == plan.policy.reserved_keys
    and next.policy.reserved_choices.all(choice => plan.policy.reserved_choices.has(choice))
    and plan.policy.reserved_choices.all(choice => next.policy.reserved_choices.has(choice))
    and next.policy.retired_keys == plan.next_retired_keys()
    and has_same_items(next.policy.catalog, plan.policy.catalog)
}

// The calls are left out, since they have a file of their own.
fn has_same_items(next: Catalog, catalog: Catalog) -> Bool {
  next.items.keys() == catalog.items.keys() and catalog.items.all((name, item) => {
    next.items.get(name) is some(saved)
      and saved
        == if item.kind is :destination(_) { Item { ..item, kind: :destination(0) } } else { item }
  })
}

fn file_text(policy: Policy, menu: [Choice]) -> Text {
  var headings = List<Text>(), destinations = List<Text>()
  for name, item in policy.catalog.items {
    edit entries = if item.kind is :heading(_) { headings } else { destinations }
    entries.push(item_entry(name, item))
  }

  reserved_keys = policy.reserved_keys.map(reserved => {
    object([text_field("key", reserved.key), text_field("prompt", reserved.prompt)])
  })

  fields: List<Text> = [
    field("max_keys", "{policy.max_keys}"),
    field("max_depth", "{policy.max_depth}"),
    field("reserved_keys", list(reserved_keys)),
    field("headings", list(headings)),
    field("destinations", list(destinations)),
  ]

  "\{\n{indented(fields + menu_fields(policy, menu, []))}}\n"
}

fn item_entry(name: Text, item: Item) -> Text {
  var fields: List<Text> = [text_field("name", name)]
  if item.prompt != "For {name}" { fields.push(text_field("prompt", item.prompt)) }
  fields.push(field("seconds", Seconds.units(item.prompt_ms).text().without_trailing_zeros()))
  if item.kind is :heading(some(limit)) { fields.push(field("max_keys", "{limit}")) }
  if not item.approved_under.is_empty() {
    names = item.approved_under.map(heading => json.quote(heading))
    fields.push(field("approved_under", "[{names.join(", ")}]"))
  }

  object(fields)
}

// The menu under these headings, after its retired keys if it has any.
fn menu_fields(policy: Policy, menu: [Choice], under: [Text]) -> List<Text> {
  var fields = List<Text>()
  keys = policy.retired_keys
    .filter(retired => retired.heading == under.last())
    .map(retired => json.quote(retired.key))
  if not keys.is_empty() { fields.push(field("retired_keys", "[{keys.join(", ")}]")) }
  fields.push(field("menu", list(choice_entries(policy, menu, under))))
  fields
}

fn choice_entries(policy: Policy, menu: [Choice], under: [Text]) -> List<Text> {
  menu.filter(choice => choice.under == under).map(choice => {
    var fields: List<Text> = [text_field("key", choice.key), text_field("name", choice.name)]
    if policy.reserved_choices.has(choice) { fields.push(field("reserved", "true")) }
    if policy.catalog.is_heading(choice.name) {
      fields.append(menu_fields(policy, menu, under + [choice.name]))
    }

    object(fields)
  })
}

fn field(name: Str, value: Str) -> Text { "{json.quote(name)}: {value}" }
fn text_field(name: Str, text: Str) -> Text { field(name, json.quote(text)) }
fn object(fields: [Text]) -> Text { "\{{fields.join(", ")}}" }

fn list(entries: [Text]) -> Text {
  if entries.is_empty() { "[]" } else { "[\n{indented(entries)}]" }
}

fn indented(entries: [Text]) -> Text {
  entries.join(",\n").lines().map(line => "  {line}\n").join("")
}
