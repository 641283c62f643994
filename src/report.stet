// Writes the menu script, the two average waits and the destinations that take longer to reach.
import unicode
import ./menu { Choice, exact_total }
import ./plan { Plan }

// The time that all the supplied calls spend listening.
pub data Totals { current_ms: Int, new_ms: Int }

pub fn write(plan: Plan, totals: Totals) -> Text {
  proved require totals.current_ms == exact_total(plan.policy.catalog, plan.current)
  proved require totals.new_ms == exact_total(plan.policy.catalog, plan.menu)

  [script(plan), averages(plan, totals), delays(plan)].join("\n")
}

fn script(plan: Plan) -> Text {
  routes = key_routes(plan.menu)
  var sections: List<Text> = ["Main menu\n" + announcements(plan, [], routes)]
  for at, choice in plan.menu {
    if not plan.policy.catalog.is_heading(choice.name) { continue }
    lines = announcements(plan, choice.under + [choice.name], routes)
    sections.push("Menu {routes[at]}: {choice.name}\n{lines}")
  }

  sections.join("\n")
}

// Lists what one menu says, beside where each key leads.
fn announcements(plan: Plan, under: [Text], routes: [Text]) -> Text {
  catalog = plan.policy.catalog
  var rows = List<List<Text>>()
  for at, choice in plan.menu {
    if choice.under != under { continue }
    target = if catalog.is_heading(choice.name) { "Menu {routes[at]}" } else { "{choice.name}" }
    rows.push([announcement(catalog.item(choice.name).prompt, choice.key), "-> {target}"])
  }

  for reserved in plan.policy.reserved_keys {
    rows.push([announcement(reserved.prompt, reserved.key)])
  }

  indented_table(rows, [])
}

fn announcement(prompt: Str, key: Str) -> Text { "{prompt}, press {key}." }

// Returns the keys that a caller presses to reach each choice, such as "2-1".
fn key_routes(menu: [Choice]) -> List<Text> {
  var routes = List<Text>(), pressed = List<Text>()
  for choice in menu {
    pressed.truncate(choice.under.size)
    pressed.push(choice.key)
    routes.push(pressed.join("-"))
  }

  routes
}

fn averages(plan: Plan, totals: Totals) -> Text {
  calls = plan.policy.catalog.items.values().sum(item => item.calls())
  rows: List<List<Text>> = [
    ["Current menu", seconds(average_ms(totals.current_ms, calls))],
    ["New menu", seconds(average_ms(totals.new_ms, calls))],
  ]

  note = if plan.menu == plan.current {
    "  No quicker menu was found, so it's unchanged.\n"
  } else {
    ""
  }

  "Average wait over {calls.with_noun("call")}\n{indented_table(rows, [:left, :right])}{note}"
}

fn average_ms(total_ms: Int, calls: Int) -> Int {
  total_ms.mul_div(1, calls, :half_up) else panic("input with no calls is refused")
}

fn delays(plan: Plan) -> Text {
  slower = plan.delays()
  if slower.is_empty() { return "No destination takes longer to reach.\n" }

  var rows: List<List<Text>> = [["Destination", "Calls", "Current", "New"]]
  for delay in slower {
    calls = plan.policy.catalog.item(delay.name).calls()
    rows.push([delay.name, calls.with_commas(), seconds(delay.current_ms), seconds(delay.new_ms)])
  }

  "Destinations that take longer to reach\n" + indented_table(rows, [:left, :right, :right, :right])
}

fn seconds(ms: Int) -> Text { "{ms / 1000}.{(ms % 1000).zero_pad(3)} s" }

fn indented_table(rows: [List<Text>], alignments: [unicode.Align]) -> Text {
  unicode.format_table(rows, alignments).lines().map(line => "  {line}\n").join("")
}

expect key_routes([
  Choice { name: "a", key: "2" },
  Choice { name: "b", key: "*", under: ["a"] },
  Choice { name: "c", key: "1" },
]) == ["2", "2-*", "1"]

expect average_ms(5, 2) == 3 and average_ms(4, 3) == 1
expect seconds(12_005) == "12.005 s"
