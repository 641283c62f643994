import ./input { Input }
import ./samples { bank_menu, bank_policy, outline }

test "each page has its route, and a heading's key leads to its page" {
  policy = Policy { ..bank_policy(), max_depth: 3 }
  current =
    outline(["2 cards", "* cards/more", "# cards/more/pin", "1 cards/lost", "1 balance", "3 loans"])
  written = pages(Plan.choose(Input { policy, current }, none))

  expect written.map(each => (each.heading, each.route))
    == [(none, []), ("cards", ["2"]), ("more", ["2", "*"])]
  expect written[1].announcements == [
    Announcement { prompt: "For these", key: "*", target: :page(["2", "*"]) },
    Announcement { prompt: "For this", key: "1", target: :destination("lost") },
    Announcement { prompt: "To speak to an agent", key: "0", target: :outside },
  ]
}
