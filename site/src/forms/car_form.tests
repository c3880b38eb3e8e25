import test_tabs { css, open_tab, role }
import ../reading { gauges, owed, score }

with test_tabs

test "a member's second car joins the street, and shares their slip" {
  tab = open_tab("/")
  tab.click("Add a car")
  tab.type("Member", " lazaro")
  tab.type("Year and model", "1950 Studebaker")
  tab.click("coffee")
  tab.click("Save")
  expect tab.texts(css(".street li:has(.paint-coffee)")) == ["Lázaro 0/0"]
  tab.click(role(:tab, "Buy and pay"))
  expect tab.texts(css(".slip h3")) == ["Yusniel", "Caridad", "Raúl", "Odalys", "Lázaro"]
}

test "a car that changes hands takes its portion to the new member, whose slip moves up" {
  tab = open_tab("/")
  tab.click("Pack New headlamps for Caridad")
  tab.click("Edit Caridad's 1956 Ford Sunliner")
  tab.type("Member", "Odalys")
  tab.click("Save")
  expect owed(tab) == ["Yusniel $154.00", "Odalys $216.17", "Raúl $47.52", "Lázaro $0.00"]
}

test "a new car starts in the least used paint" {
  tab = open_tab("/")
  tab.click("Add a car")
  expect tab.is_checked("orchid")
  tab.type("Member", "Ana")
  tab.type("Year and model", "Dodge")
  tab.click("Save")
  tab.click("Add a car")
  expect tab.is_checked("coffee")
}

test "an edit that's abandoned is forgotten" {
  tab = open_tab("/")
  tab.click("Edit Caridad's 1956 Ford Sunliner")
  tab.type("Year and model", "Lada")
  tab.press("escape")
  tab.click("Discard")
  tab.click("Edit Caridad's 1956 Ford Sunliner")
  expect tab.value("Year and model") == "1956 Ford Sunliner"
}

test "removing a car unpacks what it frees, and the toast brings it all back" {
  tab = open_tab("/")
  tab.click("Edit Caridad's 1956 Ford Sunliner")
  tab.click("Remove car")
  expect score(tab) == "3 of 10 repairs complete"
  expect gauges(tab) == ["7.4 kg of 23 kg", "$243.80 of $650.00"]
  expect owed(tab) == ["Yusniel $187.73", "Raúl $56.07", "Odalys $0.00", "Lázaro $0.00"]
  expect tab.texts(css(".paper .alert")) == []
  tab.click(css(".toast button", text: "Undo"))
  expect score(tab) == "4 of 12 repairs complete"
  expect gauges(tab) == ["11.86 kg of 23 kg", "$369.69 of $650.00"]
}

test "removing a car leaves a pack that someone added by hand" {
  tab = open_tab("/")
  tab.click(role(:tab, "Parts"))
  tab.click("Add a pack of Fuel pump")
  tab.click(role(:tab, "Repairs"))
  tab.click("Edit Caridad's 1956 Ford Sunliner")
  tab.click("Remove car")
  expect gauges(tab) == ["8.5 kg of 23 kg", "$299.80 of $650.00"]
  expect owed(tab) == ["Yusniel $176.32", "Raúl $123.48", "Odalys $0.00", "Lázaro $0.00"]
  expect tab.texts(css(".paper .alert"))
    == ["1 pack of Fuel pump finishes nothing. The members who are waiting for it pay for it."]
}

test "the toast goes at the next change, so it can't undo the wrong one" {
  tab = open_tab("/")
  tab.click("Edit Caridad's 1956 Ford Sunliner")
  tab.click("Remove car")
  tab.click("Pack Replace the clutch for Odalys")
  expect tab.count(css(".toast button", text: "Undo")) == 0
}

test "a doubled space doesn't make a second member" {
  tab = open_tab("/")
  for name in ["Ana María", "Ana  María"] {
    tab.click("Add a car")
    tab.type("Member", name)
    tab.type("Year and model", "Dodge")
    tab.click("Save")
  }

  tab.click(role(:tab, "Buy and pay"))
  expect tab.texts(css(".slip h3"))[5..] == ["Ana María"]
}

test "Peña and Pena get a slip each, and PEÑA is Peña" {
  tab = open_tab("/")
  for name in ["Peña", "Pena", "PEÑA"] {
    tab.click("Add a car")
    tab.type("Member", name)
    tab.type("Year and model", "Dodge")
    tab.click("Save")
  }

  tab.reload()
  expect tab.texts(css(".street li b"))[6..] == ["Peña", "Pena", "Peña"]
  expect owed(tab)[5..] == ["Peña $0.00", "Pena $0.00"]
}

const no_match = "Cars that have the same member's name go on one bill."

test "while a name matches a member's, the form says whose slip the car goes on, and with which cars" {
  tab = open_tab("/")
  tab.click("Add a car")
  expect tab.texts(css(".slip-note")) == [no_match]
  tab.type("Member", "raul")
  expect tab.texts(css(".slip-note")) == [
    "This car will go on Raúl's slip, with the 1955 Buick Special and the 1953 Oldsmobile 88. If it's someone else's, give them a different name.",
  ]
  tab.type("Member", each("rau", "Raúl Peña"))
  expect tab.texts(css(".slip-note")) == [no_match]
}

test "the car that's being edited isn't one of its member's other cars" {
  tab = open_tab("/")
  tab.click("Edit Raúl's 1955 Buick Special")
  expect tab.has_text(css(".slip-note"), "on Raúl's slip, with the 1953 Oldsmobile 88.")
  tab.click("Cancel")
  tab.click("Edit Caridad's 1956 Ford Sunliner")
  expect tab.texts(css(".slip-note")) == [no_match]
  tab.type("Member", "Odalys")
  expect tab.has_text(css(".slip-note"), "on Odalys's slip, with the 1954 Chevrolet 3100.")
}
