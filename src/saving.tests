// main.tests and test/edits.py try saving as a part of a whole run.
import system { FakeDisk, FakeLog }
import ./menu_reader { read_menu }
import ./samples { bank_json }

with Fs, Disk, FileInfo, FileControl = FakeDisk.new(), Log = FakeLog.new()

test "the menu file isn't replaced if it can't be read to see whether it has changed" {
  Fs.files["menu.json"] = copy bank_json.bytes
  chosen = Plan.choose(read_menu(bank_json), none)
  original = read_original("menu.json", "menu.json")
  for _ in 0..2 { Fs.read.answer_next(:failed(:denied)) }

  expect save(chosen, "menu.json", original) fails Failure { problem: :not_saved, .. }
  expect io.read_text("menu.json") == bank_json
}
