// Writes the menu script, the two average waits, the destinations that take longer to reach and
// those whose keys change.
import unicode
import ./changes { find_delays, find_key_changes }
import ./menu { exact_total }
import ./plan { Plan }
import ./route { Route }
import ./script { Announcement, Page }

// The time that all the supplied calls spend listening.
pub data Totals { current_ms: Int, new_ms: Int }

pub fn write(plan: Plan, totals: Totals) -> Text {
  proved require totals.current_ms == exact_total(plan.policy.catalog, plan.current)
  proved require totals.new_ms == exact_total(plan.policy.catalog, plan.menu)

  pages = script.pages(plan).map(page => page_text(page))
  (pages + [averages(plan, totals), delays(plan), key_changes(plan)]).join("\n")
}

// Lists what one menu says, beside where each key leads.
fn page_text(page: Page) -> Text {
  title = if page.heading is some(heading) { "{label(page.route)}: {heading}" } else { "Main menu" }
  "{title}\n{indented_table(page.announcements.map(said => cells(said)), [])}"
}

fn cells(said: Announcement) -> List<Text> {
  words = "{said.prompt}, press {said.key}."
  match said.target {
    :destination(name) => [words, "-> {name}"]
    :page(route) => [words, "-> {label(route)}"]
    :outside => [words]
  }
}

fn label(route: Route) -> Text { "Menu {keys(route)}" }

fn keys(route: Route) -> Text { route.join("-") }

fn averages(plan: Plan, totals: Totals) -> Text {
  calls = plan.policy.catalog.calls()
  rows: List<List<Text>> = [
    ["Current menu", seconds(average_ms(totals.current_ms, calls))],
    ["New menu", seconds(average_ms(totals.new_ms, calls))],
  ]

  note = if plan.menu == plan.current {
    "  No quicker menu was found, so it's unchanged.\n"
  } else {
    ""
  }

  "Average wait over {calls.with_noun("call")}\n{indented_table(rows, [:left, :right])}{note}"
}

fn average_ms(total_ms: Int, calls: Int) -> Int {
  // It's the nearest millisecond, and a half goes up.
  claim if total_ms >= 0 and calls > 0 {
    (2 * result - 1) * calls <= 2 * total_ms < (2 * result + 1) * calls
  }

  total_ms.mul_div(1, calls, :half_up) else panic("input with no calls is refused")
}

fn delays(plan: Plan) -> Text {
  slower = find_delays(plan)
  if slower.is_empty() { return "No destination takes longer to reach.\n" }

  var rows: List<List<Text>> = [["Destination", "Calls", "Current", "New"]]
  for delay in slower {
    calls = plan.policy.catalog.item(delay.name).calls()
    rows.push([delay.name, calls.with_commas(), seconds(delay.current_ms), seconds(delay.new_ms)])
  }

  "Destinations that take longer to reach\n" + indented_table(rows, [:left, :right, :right, :right])
}

fn key_changes(plan: Plan) -> Text {
  changes = find_key_changes(plan)
  if changes.is_empty() { return "No destination's keys change.\n" }

  var rows: List<List<Text>> = [["Destination", "Calls", "Current", "New", "Old keys reach"]]
  var changed = 0
  for change in changes {
    calls = plan.policy.catalog.item(change.name).calls()
    reached: Text = match change.old_keys_reach {
      :destination(name) => "-> {name}"
      :in_menu => "-> {label(change.current)}"
      :nothing => "nothing"
    }

    rows.push([change.name, calls.with_commas(), keys(change.current), keys(change.new), reached])
    changed += calls
  }

  all = plan.policy.catalog.calls()
  share = "{changed.with_commas()} of {all.with_noun("call")} ({percent(changed, all)}%)"
  "Keys change for {share}\n{indented_table(rows, [:left, :right])}"
}

fn percent(part: Int, whole: Int) -> Int {
  // It's rounded up.
  claim if whole > 0 { (result - 1) * whole < 100 * part <= result * whole }

  part.mul_div(100, whole, :ceiling) else panic("input with no calls is refused")
}

fn seconds(ms: Int) -> Text { "{ms / 1000}.{(ms % 1000).zero_pad(3)} s" }

fn indented_table(rows: [List<Text>], alignments: [unicode.Align]) -> Text {
  unicode.format_table(rows, alignments).lines().map(line => "  {line}\n").join("")
}

expect label(["2", "*"]) == "Menu 2-*"
expect average_ms(5, 2) == 3 and average_ms(4, 3) == 1
expect percent(40, 99) == 41 and percent(110, 200) == 55 and percent(0, 7) == 0
expect seconds(12_005) == "12.005 s"
