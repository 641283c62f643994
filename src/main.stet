// shorter-menus MENU CALLS [--relearn PERCENT] [--save FILE]
//
// Reads the two files, looks for a quicker menu, prints the report and may then save the menu.
import cli
import io
import system
import ./calls_reader { add_calls, has_calls_of }
import ./failure { Failure }
import ./input { BadInput, Input }
import ./menu { Catalog, Choice }
import ./menu_reader { has_menu_and_rules_of, read_menu }
import ./old_module
import ./plan { Plan, is_better, is_no_slower }
import ./policy { keeps_rules }
import ./relearn { Percent }
import ./report { Totals }
import ./saving { Original, read_original, save }
import ./search

// Regroups a telephone menu to cut the time that callers spend listening.
data Options {
  menu: cli.File,     // a JSON file with the current menu, its prompts and its rules
  calls: cli.File,    // a CSV file with the columns destination and calls
  relearn: Percent?,  // keep callers' keys safe, and change them for at most this share of calls
  save: cli.File?,    // write a menu file that has the new menu as its current one
}

Options is cli.Cli {
  menu as "MENU", calls as "CALLS", relearn as "--relearn PERCENT", save as "--save FILE"
}

fn unreadable_file(error: io.Error) -> Failure {
  Failure { problem: :bad_input, message: error.unquoted() }
}

fn bad_file(file: cli.File, error: BadInput) -> Failure {
  Failure { problem: :bad_input, message: "{file}: {error.message}" }
}

fn read_input(options: Options) -> (Input, Original) {
  // The input is what these two files say, with nothing lost, added or changed.
  claim if succeeds {
    any io.read(menu_path, _) returned menu_json {
      any io.read(calls_path, _) returned calls_csv {
        menu_path == options.menu.path()
          and calls_path == options.calls.path()
          and has_menu_and_rules_of(result.0, menu_json)
          and has_calls_of(result.0, calls_csv)
          and result.1.path == menu_path
          and result.1.contents == menu_json
      }
    }
  }

  claim if succeeds { result.0.relearn == options.relearn }

  original = read_original(options.menu.path(), options.save?.path()) catch e {
    fail unreadable_file(e)
  }

  calls_csv = io.read(options.calls.path()) catch e { fail unreadable_file(e) }
  var given = read_menu(original.contents) catch e { fail bad_file(options.menu, e) }
  add_calls(edit given, calls_csv) catch e { fail bad_file(options.calls, e) }
  given.relearn = options.relearn
  (given, original)
}

// A row that was lost would otherwise pass for a destination that nobody calls.
fn warn_of_missing_rows(file: cli.File, names: [Text]) {
  for name in names {
    message = "{file}: \"{name}\" has no row, so it counts as 0 calls"
    Log.line("shorter-menus: {system.unquoted_line(message)}")
  }
}

// The report has the Go module's totals, which are the ones that the bank already goes by. The
// promise that they never rise is about our own count, so the two have to agree.
fn agreed_total_ms(catalog: Catalog, choices: [Choice]) -> Int {
  claim if succeeds { result == menu.exact_total(catalog, choices) }
  claim if fails { fails Failure { problem: :no_report, .. } }

  theirs = old_module.total_ms(catalog, choices)
  ours = menu.total_ms(catalog, choices)
  if theirs != ours {
    message = "the Go module counts {theirs} ms of listening, where {ours} ms was expected"
    fail Failure { problem: :no_report, message }
  }

  theirs
}

fn run(options: Options) {
  // What's printed is the report on a plan for these files' rules, calls and current menu.
  claim if succeeds {
    any read_input(asked) returned (read, _) {
      any report.write(reported, _) returned text {
        identical(asked, options)
          and identical(reported.policy, read.policy)
          and reported.current == read.current
          and reported.relearn == options.relearn
          and io.printed() == text.bytes
      }
    }
  }

  // Once the files are accepted, the warnings are given however the run ends.
  claim after read_input(_) returned (read, _) {
    any warn_of_missing_rows(_, names) returned _ { names == read.without_rows }
  }

  // The search is made on those files, and the menu that's reported is as good as what it found,
  // unless that's slower than the current menu.
  claim if succeeds {
    any read_input(_) returned (read, _) {
      any search.propose(searched, _) returned proposal {
        any report.write(reported, _) returned _ {
          identical(searched, read)
            and if proposal is some(found)
                and is_no_slower(read.policy.catalog, found, read.current) {
                  not is_better(read.policy.catalog, found, reported.menu)
                }
        }
      }
    }
  }

  // The bank is only told that there's no menu if its current one breaks a rule, and the search was
  // made and found nothing as quick.
  claim if fails Failure { problem: :no_menu, .. } {
    any read_input(_) returned (read, _) {
      any search.propose(searched, _) returned proposal {
        identical(searched, read)
          and not keeps_rules(read.policy, read.current)
          and if proposal is some(found) {
            not is_no_slower(read.policy.catalog, found, read.current)
          }
      }
    }
  }

  // A menu is saved just if that was asked for. It's the one in the report, which is printed first.
  claim if succeeds and options.save is not none { save returned _ }
  claim before save(_, _, original) {
    any read_input(_) returned (_, read) { identical(original, read) }
  }

  claim before save(saved, file, _) {
    options.save is some(asked)
      and file == asked.path()
      and any report.write(reported, _) returned text {
        identical(saved, reported) and io.printed() == text.bytes
      }
  }

  claim never uses files except [files.read, save]

  (given, original) = read_input(options)
  warn_of_missing_rows(options.calls, given.without_rows)
  chosen = Plan.choose(given, search.propose(given)) catch e {
    limit = if given.relearn is some(percent) { " within --relearn {percent}" } else { "" }
    message =
      "{e.breach.message()}, and no menu was found{limit} that keeps the rules and is as quick"
    fail Failure { problem: :no_menu, message }
  }

  totals = Totals {
    current_ms: agreed_total_ms(chosen.policy.catalog, chosen.current),
    new_ms: agreed_total_ms(chosen.policy.catalog, chosen.menu),
  }

  written = report.write(chosen, totals)
  io.with_stdout(add => add(written)) catch e {
    fail Failure { problem: :no_report, message: "the output is incomplete: {e.text()}" }
  }

  if options.save is some(file) { save(chosen, file.path(), original) }
}

fn main() -> u8 {
  // A run that failed never passes for one that printed its report.
  claim if result == 0 { run never called or run returned _ }

  options = cli.read<Options>("shorter-menus") catch e { return cli.report(e) }
  run(options) catch failure {
    return io.report(
      failure.problem.exit_code,
      "shorter-menus: {system.unquoted_line(failure.message)}",
    )
  }

  0
}
