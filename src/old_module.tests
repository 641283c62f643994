import ./samples { bank_catalog, bank_menu, outline }

test "the Go module totals the listening time" {
  expect total_ms(bank_catalog(), bank_menu()) == 10 * 4000 + 5 * 9000 + 20 * 14_000 + 100 * 7000
}

test "it follows a menu three deep, and back out to the main menu" {
  menu =
    outline(["1 cards", "1 cards/lost", "2 cards/more", "1 cards/more/pin", "2 balance", "3 loans"])
  expect total_ms(bank_catalog(), menu) == 20 * 7000 + 5 * 12_000 + 100 * 3000 + 10 * 7000
}

test "it sorts each menu by popularity, and moves nothing between them" {
  catalog = bank_catalog()
  sorted = outline(["1 balance", "2 cards", "1 cards/lost", "2 cards/pin", "3 loans"])
  expect OldModule.sort_by_popularity(options(catalog, bank_menu()), call_counts(catalog))
    == options(catalog, sorted)
  expect sorted_total_ms(catalog, bank_menu()) == total_ms(catalog, sorted)
}
