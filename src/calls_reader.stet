// Reads the calls file, and refuses what's wrong with it.
import csv
import ./input { BadInput, Input }
import ./menu { Catalog, Item }
import ./policy { Policy }

data CallsRow { destination: Text, calls: Size }
CallsRow is csv.Csv

spec fn calls_in(rows: [CallsRow], name: Text) -> Int {
  rows.sum(row => if row.destination == name { row.calls } else { 0 })
}

// Each row is counted once, for the destination that it names. Nothing else about an item changes.
spec fn has_rows_added(after: Catalog, before: Catalog, rows: [CallsRow]) -> Bool {
  (every row in rows {
    before.items.get(row.destination)?.kind is some(:destination(_))
  })
    and (every name, _ in after.items { before.items.has(name) })
    and every name, was in before.items {
      after.items.get(name) is some(item)
        and item == Item { ..was, kind: item.kind }
        and match was.kind {
          :destination(had) =>
            item.kind is :destination(calls) and calls == had + calls_in(rows, name)
          :heading(_) => item.kind == was.kind
        }
    }
}

// These are the destinations that no row names, even with a count of 0.
spec fn are_left_out(names: [Text], catalog: Catalog, rows: [CallsRow]) -> Bool {
  every name: Text {
    names.has(name)
      == (catalog.items.get(name)?.kind is some(:destination(_))
        and not rows.any(row => row.destination == name))
  }
}

// The input has the calls that this file gives, with none lost or added.
pub spec fn has_calls_of(input: Input, source: [u8]) -> Bool {
  source.utf8() is some(text)
    and csv.decode<CallsRow>(text, ',') returns rows
    and are_left_out(input.without_rows, input.policy.catalog, rows)
    and (every row in rows {
      input.policy.catalog.items.get(row.destination)?.kind is some(:destination(_))
    })
    and every name, item in input.policy.catalog.items {
      if item.kind is :destination(calls) { calls == calls_in(rows, name) }
    }
}

// Adds the counts in a CSV file. A destination may have any number of rows.
pub fn add_calls(edit input: Input, source: [u8]) {
  claim if succeeds {
    source.utf8() is some(text)
      and csv.decode<CallsRow>(text, ',') returns rows
      and has_rows_added(input.policy.catalog, old input.policy.catalog, rows)
      and are_left_out(input.without_rows, input.policy.catalog, rows)
  }

  claim identical(input, Input {
    ..old input,
    policy: Policy { ..old input.policy, catalog: input.policy.catalog },
    without_rows: input.without_rows,
  })

  text = source.utf8() else fail BadInput { message: "it isn't UTF-8" }
  rows = csv.decode<CallsRow>(text, ',') catch e { fail BadInput { message: "{e}" } }

  spec before = input.policy.catalog
  for at, row in rows {
    invariant has_rows_added(input.policy.catalog, before, rows[..at])

    not_found = BadInput { message: "\"{row.destination}\" isn't a destination" }
    edit item = input.policy.catalog.items.get(row.destination) else fail not_found
    :destination(calls) = item.kind else fail not_found
    item.kind = :destination(Size.of(calls + row.calls) else fail too_large())
  }

  check_totals(input.policy.catalog)
  input.without_rows = left_out(input.policy.catalog, rows)
}

fn left_out(catalog: Catalog, rows: [CallsRow]) -> List<Text> {
  claim are_left_out(result, catalog, rows)

  var named = Set<Text>()
  for row in rows { named.add(row.destination) }

  catalog.items.keys().filter(name => not catalog.is_heading(name) and not named.has(name))
}

// No call can hear more than every prompt. So if that much fits in an Int for all the calls, so
// does each total that's worked out later, here or in Go.
fn check_totals(catalog: Catalog) {
  var calls = 0, prompts_ms = 0
  for _, item in catalog.items {
    calls = calls.checked_add(item.calls()) else fail too_large()
    prompts_ms = prompts_ms.checked_add(item.prompt_ms) else fail too_large()
  }

  if calls == 0 { fail BadInput { message: "there are no calls" } }
  if calls.checked_mul(prompts_ms) is none { fail too_large() }
}

fn too_large() -> BadInput {
  BadInput { message: "the listening time of these calls is too large to add up" }
}
