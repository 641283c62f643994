// These tests run the real main, with the real Go module, on fake files.
import json
import system { FakeDisk, FakeEnv, FakeLog, FakeStdout }
import ./old_module { OldModule }
import ./route { dial }
import ./samples { bank_csv, bank_json }

const bank_report: Str = embed "../test/small_bank.out"

// A bank whose regular callers would lose most of their keys to its quickest menu.
const regulars_json: Str = embed "../test/stages/bank.json"

const regulars_csv =
  "destination,calls\nloans,8\ntravel,2\nstatements,10\nbalance,100\npayments,50\nlost card,30\n"

const regulars_report: Str = embed "../test/stages/bank.out"
const regulars_54_report: Str = embed "../test/stages/bank_54.out"
const regulars_55_report: Str = embed "../test/stages/bank_55.out"

with Env = FakeEnv.new(),
  Fs, Disk, FileInfo, FileControl = FakeDisk.new(),
  Log = FakeLog.new(),
  Stdout, Console = FakeStdout.new()

fn run_on(menu_json: Str, calls_csv: Str, options: [Str] = []) -> u8 {
  Fs.files["menu.json"] = copy menu_json.bytes
  Fs.files["calls.csv"] = copy calls_csv.bytes
  Env.arguments = ["menu.json", "calls.csv"] + options.map(option => "{option}")
  main()
}

fn expect_refusal(message: Str) {
  expect Stdout.out == "" and Log.lines == ["shorter-menus: {message}"]
}

test "it prints the script, both averages and the slower destinations" {
  expect run_on(bank_json, bank_csv) == 0
  expect Stdout.out == bank_report
}

test "the report ends with the keys that change, and where the old ones lead" {
  expect run_on(regulars_json, regulars_csv) == 0
  expect Stdout.out == regulars_report
}

test "a menu that can't be bettered is printed as it is" {
  expect run_on(bank_json, "destination,calls\nloans,1\n") == 0
  expect Stdout.out.starts_with("Main menu\n  For loans, press 1.")
  expect Stdout.out.ends_with("""
    Average wait over 1 call
      Current menu  4.000 s
      New menu      4.000 s
      No quicker menu was found, so it's unchanged.

    No destination takes longer to reach.

    No destination's keys change.

    """)
}

test "rules that no menu can keep give exit code 1" {
  expect run_on(bank_json.replace(`"max_keys": 4`, `"max_keys": 2`), bank_csv) == 1
  expect_refusal(
    `"loans" is in a menu with too many keys, and no menu was found that keeps the rules and is as quick`
  )
}

test "a mistake in the menu file gives exit code 2" {
  expect run_on(bank_json.replace(`"key": "3"`, `"key": "1"`), bank_csv) == 2
  expect_refusal(`menu.json: "loans" shares its key with another choice`)
}

test "a mistake in the calls file gives exit code 2" {
  expect run_on(bank_json, bank_csv + "gifts,3\n") == 2
  expect_refusal(`calls.csv: "gifts" isn't a destination`)
}

test "nothing is printed if the Go module counts differently" {
  OldModule.listening_ms.answer_next(7)
  expect run_on(bank_json, bank_csv) == 3
  expect_refusal("the Go module counts 7 ms of listening, where 1065000 ms was expected")
}

test "--relearn only reorders the menus, until it allows the calls that a better one needs" {
  (percent, report) = each(("54", regulars_54_report), ("55", regulars_55_report))

  expect run_on(regulars_json, regulars_csv, ["--relearn", percent]) == 0
  expect Stdout.out == report
}

const no_row_report: Str = embed "../test/stages/bank_no_row_10.out"

test "a destination with no row is named, and the report is as it would be for 0 calls" {
  expect run_on(regulars_json, regulars_csv.replace("balance,100\n", ""), ["--relearn", "10"]) == 0
  expect Stdout.out == no_row_report
  expect Log.lines == [`shorter-menus: calls.csv: "balance" has no row, so it counts as 0 calls`]
}

type Row { destination: u8, calls: u8 }

test "however a run ends once its files are accepted, it names just the destinations with no row" (
  drawn: List<Row>,
  is_refused: Bool,
  has_options: Bool,
) {
  // The menu offers these in the other order. The last is longer than a log line usually may be.
  names: List<Text> = ["pin", "a \"gold\" card", "余额", "fees ".repeat(300) + "due"]
  entries = names.map(name => "\{\"name\": {json.quote(name)}, \"seconds\": 1}")
  choices = List.filled_by(4, at => "\{\"key\": \"{at}\", \"name\": {json.quote(names[3 - at])}}")
  source = """
    \{"max_keys": {if is_refused { 3 } else { 4 }}, "max_depth": 1,
      "destinations": [{entries.join(", ")}], "menu": [{choices.join(", ")}]}
    """

  rows = drawn.first_items(5).map(row => (Int(row.destination) % 4, row.calls % 3))
  lines = rows.map(((at, calls)) => "\"{names[at].replace(`"`, `""`)}\",{calls}\n")
  options: List<Str> = if has_options { ["--relearn", "50", "--save", "next.json"] } else { [] }
  code = run_on(source, "destination,calls\n" + lines.join(""), options)
  expect code == if rows.all(row => row.1 == 0) { 2 } else if is_refused { 1 } else { 0 }

  warnings = names
    .filter(name => code != 2 and not rows.any(row => names[row.0] == name))
    .map(name => "shorter-menus: calls.csv: \"{name}\" has no row, so it counts as 0 calls")
  expect Log.lines[..Log.lines.size - if code == 0 { 0 } else { 1 }] == warnings
}

const branches_json: Str = embed "../test/stages/branches.json"
const branches_report: Str = embed "../test/stages/branches_100.out"

test "once a menu's free keys run out nothing more moves in, even at 100" {
  calls = "destination,calls\nbranch 1,7\nbranch 2,6\nbranch 3,5\nbranch 4,4\nbranch 5,3\nbranch 6,2\nbranch 7,1\npin,42\nlimit,30\n"
  expect run_on(branches_json, calls, ["--relearn", "100"]) == 0
  expect Stdout.out == branches_report
}

const mortgages_json: Str = embed "../test/stages/mortgages.json"
const mortgages_report: Str = embed "../test/stages/mortgages_41.out"

test "a heading that moves takes its keys along, and changes every route under it" {
  calls = "destination,calls\nbalance,50\nloans,9\napplying,19\nrepaying,21\n"
  expect run_on(mortgages_json, calls, ["--relearn", "41"]) == 0
  expect Stdout.out == mortgages_report
}

test "a repair counts toward the share, and one that needs more gives exit code 1" {
  withdrawn = regulars_json.replace(`2, "approved_under": ["accounts"]`, "2")
  expect run_on(withdrawn, regulars_csv, ["--relearn", "29"]) == 1
  expect_refusal(
    `"payments" is under a heading that isn't approved for it, and no menu was found within --relearn 29 that keeps the rules and is as quick`
  )

  expect run_on(withdrawn, regulars_csv, ["--relearn", "30"]) == 0
  expect Stdout.out.contains("Keys change for 60 of 200 calls (30%)")
}

test "anything but a whole number from 0 to 100 gives exit code 2" {
  percent = each("101", "-1", "5.5", "5%", "1e1", "half", "", "99999999999999999999")
  expect run_on(regulars_json, regulars_csv, ["--relearn", percent]) == 2
  expect Stdout.out == "" and Log.lines[0].contains("--relearn")
}

const dropped_json: Str = embed "../test/one_choice/dropped.json"
const dropped_report: Str = embed "../test/one_choice/dropped.out"

test "a short heading isn't used to hide one long prompt" {
  calls = "destination,calls\nbalance,100\npayments,20\nstatements,10\nadvice,30\n"
  expect run_on(dropped_json, calls) == 0
  expect Stdout.out == dropped_report
}

const second_choice_json: Str = embed "../test/one_choice/second_choice.json"
const second_choice_report: Str = embed "../test/one_choice/second_choice.out"

test "a heading gets a second choice where that's quicker than dropping it" {
  calls = "destination,calls\nbalance,100\npayments,20\nstatements,10\nadvice,30\narrears,4\n"
  expect run_on(second_choice_json, calls) == 0
  expect Stdout.out == second_choice_report
}

const in_current_json: Str = embed "../test/one_choice/in_current.json"
const in_current_report: Str = embed "../test/one_choice/in_current.out"

test "a current menu with one choice goes, though just reordering would be quicker" {
  calls = "destination,calls\nbalance,100\npayments,20\nstatements,10\nadvice,30\n"
  expect run_on(in_current_json, calls, ["--relearn", "25"]) == 0
  expect Stdout.out == in_current_report
}

const nested_json: Str = embed "../test/one_choice/nested.json"
const nested_report: Str = embed "../test/one_choice/nested.out"

test "a heading counts as a choice, and isn't left as the only one" {
  calls = "destination,calls\nbalance,47\nloans,15\napplying,18\nrepaying,20\n"
  expect run_on(nested_json, calls, ["--relearn", "15"]) == 0
  expect Stdout.out == nested_report
}

const no_saving_json: Str = embed "../test/one_choice/no_saving.json"
const no_saving_report: Str = embed "../test/one_choice/no_saving.out"
const no_saving_next_report: Str = embed "../test/one_choice/no_saving_next.out"

test "a menu with one choice goes even if that saves no time, and isn't saved" {
  calls = "destination,calls\nbalance,60\npayments,40\n"
  expect run_on(no_saving_json, calls, ["--relearn", "0", "--save", "next.json"]) == 0
  expect Stdout.out == no_saving_report

  expect run_on(io.read_text("next.json"), calls) == 0
  expect Stdout.out == no_saving_report + no_saving_next_report
}

const main_menu_json: Str = embed "../test/one_choice/main_menu.json"
const main_menu_report: Str = embed "../test/one_choice/main_menu.out"

test "the main menu may have just one choice" {
  calls = "destination,calls\nlost card,12\n"
  expect run_on(main_menu_json, calls) == 0
  expect Stdout.out == main_menu_report
}

test "a menu with one choice stays if the rules leave no way to be rid of it" {
  reserved =
    main_menu_json.replace(`"name": "cards", "menu"`, `"name": "cards", "reserved": true, "menu"`)
  (source, percent) = each((reserved, "100"), ("{main_menu_json}", "99"))
  expect run_on(source, "destination,calls\nlost card,12\n", ["--relearn", percent]) == 0
  expect Stdout.out.contains("Menu 1: cards") and Stdout.out.contains("it's unchanged")
  expect Log.lines.is_empty()
}

const quiet_corner_json: Str = embed "../test/one_choice/quiet_corner.json"
const quiet_corner_report: Str = embed "../test/one_choice/quiet_corner.out"

test "a seldom used menu with one choice goes, though busy ones have to stay" {
  calls = "destination,calls\nm,5\nn,2\no,4\np,3\nq,5\nr,5000\ns,2000\nt,1000\nu,2000\nv,600\nw,2000\nx,200\n"
  expect run_on(quiet_corner_json, calls) == 0
  expect Stdout.out == quiet_corner_report
}

const later_report: Str = embed "../test/stages/later_80.out"

test "next month starts from the saved menu, where a retired key stays retired" {
  file = each("next.json", "menu.json")
  expect run_on(regulars_json, regulars_csv, ["--relearn", "55", "--save", file]) == 0
  expect Stdout.out == regulars_55_report

  later_csv =
    "destination,calls\nloans,8\ntravel,2\nstatements,4\nbalance,9\npayments,150\nlost card,30\n"
  expect run_on(io.read_text("./{file}"), later_csv, ["--relearn", "80"]) == 0
  expect Stdout.out == regulars_55_report + later_report
}

// A bank at a later stage, with the key 3 retired in its main menu and 1 under mortgages.
const retired_json: Str = embed "../test/stages/retired.json"

const retired_csv = "destination,calls\nbalance,100\nloans,12\noverdrafts,10\narrears,3\napplying,20\nrepaying,30\nsavings,25\n"

const retired_report: Str = embed "../test/stages/retired.out"
const retired_25_report: Str = embed "../test/stages/retired_25.out"
const retired_next_report: Str = embed "../test/stages/retired_next_6.out"
const retired_all_report: Str = embed "../test/stages/retired_all_25.out"

// Lists a menu file's retired keys, each after its heading.
fn retired_in(file: Path) -> List<Text> {
  input.read_menu(io.read(file)).policy.retired_keys
    .map(each => "{each.heading else "main"} {each.key}")
}

test "listed keys aren't given out, and are saved with the newly retired ones" {
  expect run_on(retired_json, retired_csv, ["--relearn", "25", "--save", "next.json"]) == 0
  expect Stdout.out == retired_25_report
  expect retired_in("next.json") == ["main 3", "mortgages 1", "borrowing 2"]

  later_csv = "destination,calls\nbalance,100\nloans,12\noverdrafts,10\narrears,8\napplying,25\nrepaying,42\nsavings,3\n"
  expect run_on(io.read_text("next.json"), later_csv, ["--relearn", "6"]) == 0
  expect Stdout.out == retired_25_report + retired_next_report
}

test "nothing moves into a menu whose other keys are all retired, and they're saved in order" {
  source = retired_json.replace(`["3"]`, `["#", "0", "3", "4", "6", "7", "8", "9", "*"]`)
  calls = "destination,calls\nbalance,100\nloans,10\noverdrafts,23\narrears,19\napplying,21\nrepaying,25\nsavings,2\n"
  expect run_on(source, calls, ["--relearn", "25", "--save", "next.json"]) == 0
  expect Stdout.out == retired_all_report
  expect io.read_text("next.json")
    .contains(`"retired_keys": ["3", "4", "6", "7", "8", "9", "0", "*", "#"]`)
}

test "a heading's list is dropped with it" {
  source = no_saving_json.replace(`", "menu"`, `", "retired_keys": ["7"], "menu"`)
  calls = "destination,calls\nbalance,60\npayments,40\n"
  expect run_on(source, calls, ["--relearn", "0", "--save", "next.json"]) == 0
  expect retired_in("menu.json").size == 1 and retired_in("next.json") == ["main 3"]
}

test "without --relearn, the lists don't affect the script and aren't saved" {
  expect run_on(retired_json, retired_csv, ["--save", "next.json"]) == 0
  expect Stdout.out == retired_report and not io.read_text("next.json").contains("retired")
}

test "a retired key that's offered gives exit code 2" {
  expect run_on(retired_json.replace(`["3"]`, `["3", "5"]`), retired_csv, ["--relearn", "25"]) == 2
  expect_refusal("menu.json: the key 5 is retired in the main menu, but is offered there")
}

const example_json: Str = embed "../example/menu.json"
const example_csv: Str = embed "../example/calls.csv"

test "after two stages, the example's first keys for Make a payment reach it or nothing" {
  options: List<Str> = ["--relearn", "40", "--save", "menu.json"]
  expect run_on(example_json, example_csv, options) == 0
  expect run_on(io.read_text("menu.json"), example_csv, options) == 0

  saved = input.read_menu(io.read("menu.json"))
  reached = dial(saved.policy.catalog, saved.current, ["3", "3"])
  expect reached == :destination("Make a payment") or reached == :nothing
}

test "--save replaces whichever file it names, even the calls file" {
  expect run_on(bank_json, bank_csv, ["--save", "calls.csv"]) == 0
  expect Stdout.out == bank_report
  expect input.read_menu(io.read("calls.csv")).current[0].name == "balance"
}

test "a run that fails before its report leaves the file as it was" {
  (source, code) = each(
    (bank_json.replace(`"max_keys": 4`, `"max_keys": 2`), 1),
    (bank_json.replace(`"key": "3"`, `"key": "1"`), 2),
  )

  expect run_on(source, bank_csv, ["--save", "menu.json"]) == code
  expect io.read_text("menu.json") == source
}

test "a full disk gives exit code 3 after the report, and leaves the file as it was" {
  Fs.free_bytes = 100
  expect run_on(bank_json, bank_csv, ["--save", "menu.json"]) == 3
  expect Stdout.out == bank_report and io.read_text("menu.json") == bank_json
  expect Log.lines[0].starts_with("shorter-menus: the menu wasn't saved: menu.json")
}

test "wherever the disk fails, the exit code says whether the file was replaced" {
  Fs.failing_changes = [each(0..10)]
  code = run_on(bank_json, bank_csv, ["--save", "menu.json"])
  expect Stdout.out == bank_report
  if io.read_text("menu.json") == bank_json {
    expect code == 3
  } else {
    expect code == 0 and input.read_menu(io.read("menu.json")).current[0].name == "balance"
  }
}

test "the menu file isn't replaced if it can't be read to see whether it has changed" {
  Fs.files["menu.json"] = copy bank_json.bytes
  chosen = Plan.choose(input.read_menu(bank_json), none)
  original = Original { path: "menu.json", contents: bank_json.bytes, is_to_be_replaced: true }
  for _ in 0..2 { Fs.read.answer_next(:failed(:denied)) }

  expect save(chosen, "menu.json", original) fails Failure { problem: :not_saved, .. }
  expect io.read_text("menu.json") == bank_json
}

test "a save that's refused gives exit code 3, even if it would have changed nothing" {
  expect run_on(bank_json, bank_csv, ["--save", "next.json"]) == 0
  Fs.free_bytes = 0
  expect run_on(bank_json, bank_csv, ["--save", "next.json"]) == 3
}

test "a power cut leaves the old menu file or the new one" {
  set_time_limit(120s)
  source = `{"max_keys": 1, "max_depth": 1, "destinations": [{"name": "pin", "seconds": 1}], "menu": [{"key": "1", "name": "pin"}]}`
  calls = "destination,calls\npin,1\n"
  expect run_on(source, calls, ["--save", "next.json"]) == 0
  saved = io.read_text("next.json")

  Disk.power_loss_after = each(0..10)
  _ = run_on(source, calls, ["--save", "menu.json"])
  Disk.restart(each(0..10))
  expect [source, saved].has(io.read_text("menu.json"))
}
