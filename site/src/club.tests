import test_tabs { BrowserTab, css, open_tab, role }
import ./reading { complete }

with test_tabs

// The titles that the toasts with this news name.
fn told(tab: BrowserTab, news: Str) -> List<Text> {
  toasts = tab.texts(css(".toast", showing: news)).join("")
  toasts.split_text("“").list()[1..].map(rest => Text(rest.cut_text("”").0)).sorted()
}

test "saving a part or a repair tells just which repairs became complete, or stopped being so" {
  (screen, opener, entries, changed) = saves[each(0..saves.size)]
  tab = open_tab("/")
  tab.click("Pack Fix the fuel supply for Raúl")
  before = complete(tab)
  tab.click(role(:tab, screen))
  tab.click(opener)
  for (field, text) in entries { tab.type(field, text) }
  tab.click("Save")
  (gained, lost) = (told(tab, "Now complete"), told(tab, "No longer complete"))
  tab.click(role(:tab, "Repairs"))
  after = complete(tab)
  expect gained == after.filter(title => not before.has(title)).sorted()
  expect lost == before.filter(title => not after.has(title)).sorted()
  expect (gained.size, lost.size) == changed
}

// Each is a screen, the button of a form, its entries, and how many repairs it gains and loses.
const saves: List<(Text, Text, List<(Text, Text)>, (Int, Int))> = [
  ("Parts", "Edit Spark plugs", [("Pack price ($)", "50")], (0, 0)),
  ("Parts", "Edit Spark plugs", [("Pieces in a pack", "4")], (0, 2)),
  ("Parts", "Edit Hose clamps", [("Pieces in a pack", "16")], (1, 0)),
  ("Repairs", "Edit Tune-up for Yusniel", [("What needs doing", "Tune-up")], (0, 0)),
  ("Repairs", "Edit Tune-up for Yusniel", [("Pieces of part 2", "3")], (0, 1)),
  ("Repairs", "Edit Yearly service for Raúl", [("Pieces of part 3", "2")], (1, 0)),
  (
    "Repairs",
    "Add a repair to Odalys's 1954 Chevrolet 3100",
    [("What needs doing", "Horn"), ("Part 1", "Spark plugs")],
    (1, 0),
  ),
]

test "a save doesn't tell of what another tab did unheard" {
  other = open_tab("/", browser: "other")
  other.click("Edit Caridad's 1956 Ford Sunliner")
  other.click("Remove car")
  other.click("Pack Replace the clutch for Odalys")
  tab = open_tab("/")
  tab.click(role(:tab, "Parts"))
  tab.click("Edit Spark plugs")
  tab.type("Pieces in a pack", "8")
  tab.store(:unsent, "order", other.stored(:unsent, "order"), is_heard: false)
  tab.click("Save")
  expect (told(tab, "Now complete"), told(tab, "No longer complete")) == ([], ["Tune-up"])
}
