import test_tabs { BrowserTab, css, open_tab, role }
import ../reading { gauges, owed, score, set_tax }

with test_tabs

fn edit_part(tab: BrowserTab, name: Str) {
  tab.click(role(:tab, "Parts"))
  tab.click("Edit {name}")
}

test "a smaller, cheaper pack changes the totals, and no longer does for two cars" {
  tab = open_tab("/")
  edit_part(tab, "Spark plugs")
  tab.type("Pieces in a pack", "8")
  tab.type("Pack price ($)", "20")
  tab.type("Pack weight (g)", "450")
  tab.click("Save")
  expect gauges(tab) == ["11.06 kg of 23 kg", "$336.89 of $650.00"]
  expect score(tab) == "3 of 12 repairs complete"
  expect tab.is_visible("No longer complete: Yusniel's “Tune-up”.")
}

test "a part can't take another's name" {
  tab = open_tab("/")
  edit_part(tab, "Fuel pump")
  tab.type("Name", "water pump ")
  tab.click("Save")
  expect tab.is_visible("Another part has that name.")
}

test "a part can be removed only once no repair takes it" {
  tab = open_tab("/")
  tab.click("Edit Odalys's 1954 Chevrolet 3100")
  tab.click("Remove car")
  edit_part(tab, "Sealed-beam headlamps")
  expect not tab.is_visible("Remove part")
  tab.click("Cancel")
  edit_part(tab, "Clutch kit")
  tab.click("Remove part")
  expect tab.count(css(".stepper")) == 13
}

test "the toast of a removed part brings back the part, but not a car that went before it" {
  tab = open_tab("/")
  tab.click("Edit Odalys's 1954 Chevrolet 3100")
  tab.click("Remove car")
  edit_part(tab, "Clutch kit")
  tab.click("Remove part")
  expect tab.is_visible("The part was removed.") and tab.count(css(".stepper")) == 13
  tab.click(css(".toast button", text: "Undo"))
  expect tab.count(css(".stepper")) == 14 and score(tab) == "4 of 10 repairs complete"
}

test "a part can't take a name that another tab has just given out" {
  tab = open_tab("/")
  tab.click("Pack New headlamps for Caridad")
  edit_part(tab, "Fuel pump")
  tab.type("Name", "dynamo")
  tab.store(
    :unsent,
    "order",
    tab.stored(:unsent, "order")?.replace("Alternator", "Dynamo"),
    is_heard: false,
  )
  tab.click("Save")
  expect tab.is_visible("Another part has that name.")
}

test "the form says to leave the sales tax out of the price, since the rate adds it" {
  tab = open_tab("/")
  set_tax(tab, "6")
  expect gauges(tab)[1] == "$387.97 of $650.00" and owed(tab).has("Caridad $168.12")
  edit_part(tab, "Water pump")
  expect tab.value("Pack price ($)") == "98.00"
  expect tab.has_text(role(:dialog), "Leave the sales tax out of the price")
}
