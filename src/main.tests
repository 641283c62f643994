// These tests run the real main, with the real Go module, on fake files.
//
// Each folder of test/banks/ has a bank's menu.json and calls.csv, and the reports that it gets.
import json
import system { FakeDisk, FakeEnv, FakeLog, FakeStdout }
import ./old_module { OldModule }
import ./route { dial }

const bank_files: [(Str, Str)] = embed "../test/banks/"
const example_json: Str = embed "../example/menu.json"
const example_csv: Str = embed "../example/calls.csv"

with Env = FakeEnv.new(),
  Fs, Disk, FileInfo, FileControl = FakeDisk.new(),
  Log = FakeLog.new(),
  Stdout, Console = FakeStdout.new()

// What a run's two files hold.
type Bank { menu: Text, calls: Text }

fn bank_file(path: Str) -> Text {
  (_, contents) = bank_files.first_where(file => file.0 == path) else panic("it's in test/banks/")
  contents
}

fn bank(name: Str) -> Bank {
  Bank { menu: bank_file("{name}/menu.json"), calls: bank_file("{name}/calls.csv") }
}

// Returns the bank with a part of its menu file replaced.
fn Bank.edited(self, part: Str, replacement: Str) -> Bank {
  expect @menu.contains(part)
  Bank { ..self, menu: @menu.replace(part, replacement) }
}

fn Bank.with_calls(self, calls: Str) -> Bank { Bank { ..self, calls } }

// Returns the exit code. Stdout and Log then have what this run alone printed.
fn run_on(files: Bank, options: Str = "") -> u8 {
  Fs.files["menu.json"] = copy files.menu.bytes
  Fs.files["calls.csv"] = copy files.calls.bytes
  Env.arguments = ["menu.json", "calls.csv"]
  if options != "" { Env.arguments += options.split(' ').map(word => "{word}") }
  Stdout.out.clear()
  Log.lines.clear()
  main()
}

fn expect_report(files: Bank, options: Str, report_path: Str) {
  expect run_on(files, options) == 0
  expect Stdout.out == bank_file(report_path)
}

fn expect_refusal(files: Bank, options: Str, exit_code: u8, message: Str) {
  expect run_on(files, options) == exit_code
  expect Stdout.out == "" and Log.lines == ["shorter-menus: {message}"]
}

fn saved_in(file: Path) -> Input { read_menu(io.read(file)) }

// Lists a menu file's retired keys, each after its heading.
fn retired_keys_in(file: Path) -> List<Text> {
  saved_in(file).policy.retired_keys.map(each => "{each.heading else "main"} {each.key}")
}

// ---- The report

test "it prints the script, both averages and the slower destinations" {
  expect_report(bank("small"), "", "small/report.out")
}

test "the report ends with the keys that change, and where the old ones lead" {
  expect_report(bank("regulars"), "", "regulars/report.out")
}

test "a menu that can't be bettered is printed as it is" {
  expect run_on(bank("small").with_calls("destination,calls\nloans,1\n")) == 0
  expect Stdout.out.starts_with("Main menu\n  For loans, press 1.")
  expect Stdout.out.ends_with("""
    Average wait over 1 call
      Current menu  4.000 s
      New menu      4.000 s
      No quicker menu was found, so it's unchanged.

    No destination takes longer to reach.

    No destination's keys change.

    """)
}

test "a heading's own limit on keys may be higher than the general one" {
  expect_report(bank("own_limit"), "", "own_limit/report.out")
}

test "a current menu that's too deep is repaired" {
  expect_report(bank("too_deep"), "", "too_deep/report.out")
}

test "reserved choices keep their keys, while the others may leave a reserved heading" {
  expect_report(bank("reserved_submenu"), "", "reserved_submenu/report.out")
}

test "a destination's rows add up, and an average's half a millisecond goes up" {
  expect_report(bank("monthly_rows"), "", "monthly_rows/report.out")
}

// ---- Refusals

fn small_with_too_few_keys() -> Bank { bank("small").edited(`"max_keys": 4`, `"max_keys": 2`) }
fn small_with_a_shared_key() -> Bank { bank("small").edited(`"key": "3"`, `"key": "1"`) }

test "rules that no menu can keep give exit code 1" {
  message = `"loans" is in a menu with too many keys, and no menu was found that keeps the rules and is as quick`
  expect_refusal(small_with_too_few_keys(), "", 1, message)
}

test "so does a broken rule that can't be repaired without costing time" {
  message = `"advice" is under a heading that isn't approved for it, and no menu was found that keeps the rules and is as quick`
  expect_refusal(bank("unapproved"), "", 1, message)
}

test "a mistake in the menu file gives exit code 2" {
  message = `menu.json: "loans" shares its key with another choice`
  expect_refusal(small_with_a_shared_key(), "", 2, message)
}

test "so do two names that differ only in their spaces" {
  message = `menu.json: "lost card" and "lost  card" look the same in the script`
  expect_refusal(bank("look_alikes"), "", 2, message)
}

test "a mistake in the calls file gives exit code 2" {
  small = bank("small")
  message = `calls.csv: "gifts" isn't a destination`
  expect_refusal(small.with_calls(small.calls + "gifts,3\n"), "", 2, message)
}

test "nothing is printed if the Go module counts differently" {
  OldModule.listening_ms.answer_next(7)
  message = "the Go module counts 7 ms of listening, where 1065000 ms was expected"
  expect_refusal(bank("small"), "", 3, message)
}

// ---- Destinations with no row of calls

test "a destination with no row is named, and the report is as it would be for 0 calls" {
  regulars = bank("regulars")
  calls = regulars.calls.replace("balance,100\n", "")
  expect_report(regulars.with_calls(calls), "--relearn 10", "regulars/no_row_10.out")
  expect Log.lines == [`shorter-menus: calls.csv: "balance" has no row, so it counts as 0 calls`]
}

type Row { destination: u8, calls: u8 }

test "however a run ends once its files are accepted, it names just the destinations with no row" (
  drawn: List<Row>,
  is_refused: Bool,
  has_options: Bool,
) {
  // The menu offers these in the other order. The last is longer than a log line usually may be.
  names: List<Text> = ["pin", "a \"gold\" card", "余额", "fees ".repeat(300) + "due"]
  entries = names.map(name => "\{\"name\": {json.quote(name)}, \"seconds\": 1}")
  choices = List.filled_by(4, at => "\{\"key\": \"{at}\", \"name\": {json.quote(names[3 - at])}}")
  source = """
    \{"max_keys": {if is_refused { 3 } else { 4 }}, "max_depth": 1,
      "destinations": [{entries.join(", ")}], "menu": [{choices.join(", ")}]}
    """

  rows = drawn.first_items(5).map(row => (Int(row.destination) % 4, row.calls % 3))
  lines = rows.map(((at, calls)) => "\"{names[at].replace(`"`, `""`)}\",{calls}\n")
  options = if has_options { "--relearn 50 --save next.json" } else { "" }
  code = run_on(Bank { menu: source, calls: "destination,calls\n" + lines.join("") }, options)
  expect code == if rows.all(row => row.1 == 0) { 2 } else if is_refused { 1 } else { 0 }

  warnings = names
    .filter(name => code != 2 and not rows.any(row => names[row.0] == name))
    .map(name => "shorter-menus: calls.csv: \"{name}\" has no row, so it counts as 0 calls")
  expect Log.lines[..Log.lines.size - if code == 0 { 0 } else { 1 }] == warnings
}

// ---- Menus with one choice

test "a short heading isn't used to hide one long prompt" {
  expect_report(bank("dropped"), "", "dropped/report.out")
}

test "a heading gets a second choice where that's quicker than dropping it" {
  expect_report(bank("second_choice"), "", "second_choice/report.out")
}

test "a current menu with one choice goes, though just reordering would be quicker" {
  expect_report(bank("in_current"), "--relearn 25", "in_current/relearn_25.out")
}

test "a heading counts as a choice, and isn't left as the only one" {
  expect_report(bank("nested"), "--relearn 15", "nested/relearn_15.out")
}

test "a menu with one choice goes even if that saves no time, and isn't saved" {
  first = bank("no_saving")
  expect_report(first, "--relearn 0 --save next.json", "no_saving/relearn_0.out")
  expect_report(Bank { ..first, menu: io.read_text("next.json") }, "", "no_saving/later.out")
}

test "the main menu may have just one choice" {
  expect_report(bank("main_menu"), "", "main_menu/report.out")
}

test "a menu with one choice stays if the rules leave no way to be rid of it" {
  free = bank("main_menu")
  reserved = free.edited(`"name": "cards", "menu"`, `"name": "cards", "reserved": true, "menu"`)
  (files, percent) = each((reserved, 100), (free, 99))
  expect run_on(files, "--relearn {percent}") == 0
  expect Stdout.out.contains("Menu 1: cards") and Stdout.out.contains("it's unchanged")
  expect Log.lines.is_empty()
}

test "a seldom used menu with one choice goes, though busy ones have to stay" {
  expect_report(bank("quiet_corner"), "", "quiet_corner/report.out")
}

// ---- One stage of --relearn

// This bank's regular callers would lose most of their keys to its quickest menu.
test "--relearn only reorders the menus, until it allows the calls that a better one needs" {
  percent = each(54, 55)
  expect_report(bank("regulars"), "--relearn {percent}", "regulars/relearn_{percent}.out")
}

test "once a menu's free keys run out nothing more moves in, even at 100" {
  expect_report(bank("branches"), "--relearn 100", "branches/relearn_100.out")
}

test "a heading that moves takes its keys along, and changes every route under it" {
  expect_report(bank("mortgages"), "--relearn 41", "mortgages/relearn_41.out")
}

test "a repair counts toward the share, and one that needs more gives exit code 1" {
  withdrawn = bank("regulars").edited(`2, "approved_under": ["accounts"]`, "2")
  message = `"payments" is under a heading that isn't approved for it, and no menu was found within --relearn 29 that keeps the rules and is as quick`
  expect_refusal(withdrawn, "--relearn 29", 1, message)

  expect run_on(withdrawn, "--relearn 30") == 0
  expect Stdout.out.contains("Keys change for 60 of 200 calls (30%)")
}

test "anything but a whole number from 0 to 100 gives exit code 2" {
  percent = each("101", "-1", "5.5", "5%", "1e1", "half", "", "99999999999999999999")
  expect run_on(bank("regulars"), "--relearn {percent}") == 2
  expect Stdout.out == "" and Log.lines[0].contains("--relearn")
}

// ---- Later stages, and retired keys
//
// The bank "retired" has the key 3 retired in its main menu, and 1 under mortgages.

test "next month starts from the saved menu, where a retired key stays retired" {
  file = each("next.json", "menu.json")
  expect_report(bank("regulars"), "--relearn 55 --save {file}", "regulars/relearn_55.out")

  later = Bank { menu: io.read_text("./{file}"), calls: bank_file("regulars/later.csv") }
  expect_report(later, "--relearn 80", "regulars/later_80.out")
}

test "listed keys aren't given out, and are saved with the newly retired ones" {
  expect_report(bank("retired"), "--relearn 25 --save next.json", "retired/relearn_25.out")
  expect retired_keys_in("next.json") == ["main 3", "mortgages 1", "borrowing 2"]

  later = Bank { menu: io.read_text("next.json"), calls: bank_file("retired/later.csv") }
  expect_report(later, "--relearn 6", "retired/later_6.out")
}

test "nothing moves into a menu whose other keys are all retired, and they're saved in order" {
  files = bank("retired")
    .edited(`["3"]`, `["#", "0", "3", "4", "6", "7", "8", "9", "*"]`)
    .with_calls(bank_file("retired/no_free_keys.csv"))
  expect_report(files, "--relearn 25 --save next.json", "retired/no_free_keys_25.out")
  expect io.read_text("next.json")
    .contains(`"retired_keys": ["3", "4", "6", "7", "8", "9", "0", "*", "#"]`)
}

test "a heading's list is dropped with it" {
  files = bank("no_saving").edited(`", "menu"`, `", "retired_keys": ["7"], "menu"`)
  expect run_on(files, "--relearn 0 --save next.json") == 0
  expect retired_keys_in("menu.json").size == 1 and retired_keys_in("next.json") == ["main 3"]
}

test "without --relearn, the lists don't affect the script and aren't saved" {
  expect_report(bank("retired"), "--save next.json", "retired/report.out")
  expect not io.read_text("next.json").contains("retired")
}

test "a retired key that's offered gives exit code 2" {
  message = "menu.json: the key 5 is retired in the main menu, but is offered there"
  expect_refusal(bank("retired").edited(`["3"]`, `["3", "5"]`), "--relearn 25", 2, message)
}

test "so does a retired key on a destination, even without --relearn" {
  files = bank("two_choices").edited(`"name": "loans"}`, `"name": "loans", "retired_keys": ["5"]}`)
  expect_refusal(files, "", 2, `menu.json: "loans" has no menu, so it can't have retired keys`)
}

test "after two stages, the example's first keys for Make a payment reach it or nothing" {
  example = Bank { menu: example_json, calls: example_csv }
  options = "--relearn 40 --save menu.json"
  expect run_on(example, options) == 0
  expect run_on(Bank { ..example, menu: io.read_text("menu.json") }, options) == 0

  saved = saved_in("menu.json")
  reached = dial(saved.policy.catalog, saved.current, ["3", "3"])
  expect reached == :destination("Make a payment") or reached == :nothing
}

// ---- Saving safely

test "--save replaces whichever file it names, even the calls file" {
  expect_report(bank("small"), "--save calls.csv", "small/report.out")
  expect saved_in("calls.csv").current[0].name == "balance"
}

test "a run that fails before its report leaves the file as it was" {
  (files, code) = each((small_with_too_few_keys(), 1), (small_with_a_shared_key(), 2))
  expect run_on(files, "--save menu.json") == code
  expect io.read_text("menu.json") == files.menu
}

test "a full disk gives exit code 3 after the report, and leaves the file as it was" {
  Fs.free_bytes = 100
  small = bank("small")
  expect run_on(small, "--save menu.json") == 3
  expect Stdout.out == bank_file("small/report.out") and io.read_text("menu.json") == small.menu
  expect Log.lines[0].starts_with("shorter-menus: the menu wasn't saved: menu.json")
}

test "a folder that isn't there gives exit code 3 after the report, and no file is written" {
  expect run_on(bank("two_choices"), "--relearn 0 --save missing/next.json") == 3
  expect Stdout.out == bank_file("two_choices/relearn_0.out")
  expect Log.lines[0].starts_with("shorter-menus: the menu wasn't saved")
  expect Fs.files.keys() == ["menu.json", "calls.csv"]
}

test "wherever the disk fails, the exit code says whether the file was replaced" {
  Fs.failing_changes = [each(0..10)]
  small = bank("small")
  code = run_on(small, "--save menu.json")
  expect Stdout.out == bank_file("small/report.out")
  if io.read_text("menu.json") == small.menu {
    expect code == 3
  } else {
    expect code == 0 and saved_in("menu.json").current[0].name == "balance"
  }
}

test "a save that's refused gives exit code 3, even if it would have changed nothing" {
  expect run_on(bank("small"), "--save next.json") == 0
  Fs.free_bytes = 0
  expect run_on(bank("small"), "--save next.json") == 3
}

test "a power cut leaves the old menu file or the new one" {
  set_time_limit(120s)
  files = Bank {
    menu: `{"max_keys": 1, "max_depth": 1, "destinations": [{"name": "pin", "seconds": 1}], "menu": [{"key": "1", "name": "pin"}]}`,
    calls: "destination,calls\npin,1\n",
  }

  expect run_on(files, "--save next.json") == 0
  saved = io.read_text("next.json")

  Disk.power_loss_after = each(0..10)
  _ = run_on(files, "--save menu.json")
  Disk.restart(each(0..10))
  expect [files.menu, saved].has(io.read_text("menu.json"))
}
