import test_tabs { BrowserTab, css, open_tab, role }
import ../reading { complete, gauges, owed, score }

with test_tabs

fn begin_repair() -> BrowserTab {
  tab = open_tab("/")
  tab.click("Add a repair to Odalys's 1954 Chevrolet 3100")
  tab.type("What needs doing", "Rewire")
  tab
}

test "a repair can take a listed part and a new one" {
  tab = begin_repair()
  tab.click(role(:radio, "Can wait"))
  tab.type("Part 1", "plug")
  tab.click(role(:option, "Spark plugs"))
  expect tab.is_visible("Already listed at $52.80 and 1.25 kg for 1 pack of 24.")
  tab.click("Add a part")
  tab.type("Part 2", "Leads")
  tab.type("Pieces of part 2", "7")
  tab.type("Pieces in a pack", "4")
  tab.type("Pack price ($)", "10.05")
  tab.type("Pack weight (g)", "120")
  tab.click("Save")
  expect tab.texts(css(".car:nth-of-type(4) .badge")) == ["Off the road", "Needed soon", "Can wait"]
  tab.click("Pack Rewire for Odalys")
  expect score(tab) == "5 of 13 repairs complete"
  expect gauges(tab) == ["12.1 kg of 23 kg", "$389.79 of $650.00"]
}

test "a repair that spare pieces cover is complete at once, and a blank line is ignored" {
  tab = begin_repair()
  tab.click("Add a part")
  tab.type("Part 1", "SPARK PLUGS")
  tab.type("Pieces of part 1", "10")
  tab.click("Save")
  expect complete(tab).has("Rewire")
}

test "a repair isn't saved with no parts, a part twice, or a new part that has no price" {
  tab = begin_repair()
  tab.click("Save")
  expect tab.is_visible("List at least one part.")
  tab.click("Add a part")
  tab.type("Part 2", "fan belts")
  tab.type("Part 1", "Fan belts")
  tab.press_in("What needs doing", "enter")
  expect tab.is_visible("“Fan belts” is listed twice.")
  tab.type("Part 2", "Leads")
  tab.click("Save")
  tab.click("Cancel")
  expect tab.is_disabled("Undo")
}

// Opens a repair, and names a new part in place of its water pump.
fn retype_pump_as_radiator() -> BrowserTab {
  tab = open_tab("/")
  tab.click("Edit Stop the overheating for Caridad")
  tab.type("Part 1", "Radiator")
  tab.type("Pack price ($)", "120")
  tab.type("Pack weight (g)", "4000")
  tab
}

test "a new part isn't listed if its line goes back to a listed one" {
  tab = retype_pump_as_radiator()
  expect tab.is_visible("Pack price ($)")
  tab.type("Part 1", "Water pump")
  expect not tab.is_visible("Pack price ($)")
  tab.click("Save")
  expect score(tab) == "4 of 12 repairs complete" and gauges(tab)[1] == "$369.69 of $650.00"
  tab.click(role(:tab, "Parts"))
  expect tab.count(css(".stepper")) == 14
}

test "a new part's figures last while its name is typed past a listed one's" {
  tab = retype_pump_as_radiator()
  for name in ["Water pump", "Water pump, large"] { tab.type("Part 1", name) }
  expect (tab.value("Pack price ($)"), tab.value("Pack weight (g)")) == ("120.00", "4000")
}

test "a complete repair that comes to need more is no longer complete" {
  tab = open_tab("/")
  tab.click("Edit Cure the misfire for Raúl")
  expect (tab.value("Part 2"), tab.value("Pieces of part 2")) == ("Ignition points", "1")
  tab.type("Pieces of part 2", "3")
  tab.click("Remove part 1")
  tab.click("Save")
  expect complete(tab) == ["Rebuild the brakes", "Tune-up", "Stop the overheating"]
  expect tab.is_visible("1 short, after what's promised to Yusniel")
}

test "removing a repair closes its form in another tab too" {
  (first, second) = (open_tab("/"), open_tab("/"))
  second.click("Edit Tune-up for Yusniel")
  first.click("Edit Tune-up for Yusniel")
  first.click("Remove repair")
  expect not second.is_visible(role(:dialog))
  expect score(second) == "3 of 11 repairs complete"
}

test "a new part that another tab has just listed is shared, and not listed twice" {
  tab = open_tab("/")
  tab.click("Pack New headlamps for Caridad")
  tab.click("Edit Tune-up for Yusniel")
  tab.type("Part 2", "dynamo")
  tab.type("Pack price ($)", "10")
  tab.type("Pack weight (g)", "120")
  tab.store(
    :unsent,
    "order",
    tab.stored(:unsent, "order")?.replace("Alternator", "Dynamo"),
    is_heard: false,
  )
  tab.click("Save")
  expect tab.is_visible("Another tab has just listed one of these parts. Check it, and save again.")
  tab.click("Save")
  expect tab.count(css(".need span", text: "1 × Dynamo")) == 2
}

test "removing a repair leaves the pack that another complete repair draws on" {
  tab = open_tab("/")
  tab.click("Pack New headlamps for Caridad")
  tab.click("Edit New headlamps for Caridad")
  tab.click("Remove repair")
  expect gauges(tab) == ["14.66 kg of 23 kg", "$417.69 of $650.00"]
  expect owed(tab).has("Odalys $64.31")
}

test "a complete repair that drops a part doesn't leave it on a waiting member's slip" {
  tab = open_tab("/")
  tab.click("Edit Stop the overheating for Caridad")
  tab.click("Remove part 2")
  tab.click("Save")
  expect complete(tab).has("Stop the overheating")
  expect gauges(tab) == ["11.5 kg of 23 kg", "$350.79 of $650.00"]
  expect owed(tab).has("Caridad $140.30") and owed(tab).has("Lázaro $0.00")
  tab.click("Undo")
  expect gauges(tab) == ["11.86 kg of 23 kg", "$369.69 of $650.00"] and tab.is_disabled("Undo")
}

test "Escape asks before it discards a repair that's been begun" {
  tab = open_tab("/")
  tab.click("Add a repair to Odalys's 1954 Chevrolet 3100")
  tab.type("What needs doing", "Horn")
  tab.press("escape")
  tab.click("Keep editing")
  expect tab.value("What needs doing") == "Horn"
  tab.press("escape")
  tab.click("Discard")
  expect not tab.is_visible(role(:dialog))
  expect score(tab) == "4 of 12 repairs complete"
}

fn rename_part(tab: BrowserTab, name: Str, new_name: Str) {
  tab.click(role(:tab, "Parts"))
  tab.click("Edit {name}")
  tab.type("Name", new_name)
  tab.click("Save")
}

test "a line keeps its part when another tab renames it, though its pieces have changed" {
  (first, second) = (open_tab("/"), open_tab("/"))
  first.click("Edit Stop the overheating for Caridad")
  first.click(role(:radio, "Off the road"))
  first.type("Pieces of part 1", "2")
  rename_part(second, "Water pump", "Water pump, Ford")
  expect not first.is_visible("Pack price ($)") and first.value("Part 1") == "Water pump, Ford"
  first.click("Save")
  expect second.count(css(".stepper")) == 14
  expect first.texts(css(".car:nth-of-type(2) .badge")) == ["Off the road", "Can wait"]
  expect first.count(css(".need span", text: "2 × Water pump, Ford")) == 1
  expect score(first) == "3 of 12 repairs complete" and gauges(first)[1] == "$369.69 of $650.00"
}

test "an untouched form keeps its part when another tab gives that one's name to another" {
  (first, second) = (open_tab("/"), open_tab("/"))
  first.click("Edit Stop the overheating for Caridad")
  rename_part(second, "Water pump", "Water pump, Ford")
  rename_part(second, "Fuel pump", "Water pump")
  first.click("Save")
  expect score(first) == "4 of 12 repairs complete" and gauges(first)[1] == "$369.69 of $650.00"
  expect first.count(css(".complete .need span", text: "1 × Water pump, Ford")) == 1
}

test "a line that's retyped or picked again takes the part that has that name by then" {
  (first, second) = (open_tab("/"), open_tab("/"))
  first.click("Edit Stop the overheating for Caridad")
  rename_part(second, "Water pump", "Water pump, Ford")
  rename_part(second, "Fuel pump", "Water pump")
  first.type("Part 2", "water pump, ford")
  first.press_in("What needs doing", "enter")
  expect first.is_visible("“Water pump, Ford” is listed twice.")
  first.type("Part 2", "Fan belts")
  if each(true, false) {
    first.type("Part 1", "water pump ")
    expect first.value("Part 1") == "water pump "
  } else {
    first.type("Part 1", "pump")
    first.click(role(:option, "Water pump"))
  }

  expect first.is_visible("Already listed at $56.00 and 1.1 kg for 1.")
  first.press_in("What needs doing", "enter")
  expect score(first) == "3 of 12 repairs complete" and gauges(first)[1] == "$271.69 of $650.00"
}

test "a line whose part another tab has removed doesn't take one that gets its name" {
  (first, second) = (open_tab("/"), open_tab("/"))
  for tab in [first, second] { tab.click("Edit Stop the overheating for Caridad") }
  second.click("Remove part 1")
  second.click("Save")
  second.click(role(:tab, "Parts"))
  second.click("Edit Water pump")
  second.click("Remove part")
  rename_part(second, "Fuel pump", "Water pump")
  theirs = second.stored(:unsent, "order")
  expect first.is_visible("Another tab has removed this part. To list it again, retype its name.")
  first.type("Pieces of part 1", "2")
  first.click("Save")
  expect first.is_visible("Another tab has removed this car, or one of these parts.")
  first.type("Pieces of part 1", "1")
  first.click("Save")
  expect not first.is_visible(role(:dialog)) and first.stored(:unsent, "order") == theirs
}
