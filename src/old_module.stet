// Calls the old Go module in legacy/. old_module.go answers the port.
import ./menu { Catalog, Choice }

// A menu as the Go module takes it, which is a tree.
pub data Option { name: Text, prompt_ms: Int, submenu: List<Option> }

pub port OldModule {
  listening_ms(menu: [Option], calls: Map<Text, Int>) readonly -> Int

  // The search has replaced this. It's kept for the tests to compare with.
  sort_by_popularity(menu: [Option], calls: Map<Text, Int>) readonly -> List<Option>
}

// Returns the time that all the supplied calls spend listening, as the Go module counts it.
pub fn total_ms(catalog: Catalog, menu: [Choice]) -> Int {
  OldModule.listening_ms(options(catalog, menu), call_counts(catalog))
}

// Returns what that time would be if the Go module had sorted the menu.
pub fn sorted_total_ms(catalog: Catalog, menu: [Choice]) -> Int {
  calls = call_counts(catalog)
  OldModule.listening_ms(OldModule.sort_by_popularity(options(catalog, menu), calls), calls)
}

// Converts the part of an outline that's under one heading, or the whole of it.
fn options(catalog: Catalog, outline: [Choice]) -> List<Option> {
  [first, ..] = outline else return []

  var converted = List<Option>(), rest = outline
  while rest is [choice, ..] {
    below = rest[1..]
    end = below.find_where(next => next.under.size <= first.under.size) else below.size
    submenu = options(catalog, below[..end])
    converted.push(Option {
      name: choice.name,
      prompt_ms: catalog.item(choice.name).prompt_ms,
      submenu,
    })

    rest = below[end..]
  }

  converted
}

fn call_counts(catalog: Catalog) -> Map<Text, Int> {
  var counts = Map<Text, Int>()
  for name, item in catalog.items {
    if item.kind is :destination(calls) { counts[name] = calls }
  }

  counts
}
