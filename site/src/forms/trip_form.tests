import test_tabs { css, open_tab, role }
import ../reading { gauges }

with test_tabs

test "new limits reach the totals and the suggestion" {
  tab = open_tab("/")
  tab.click("Trip and limits")
  tab.type("Weight limit (kg)", "11.5")
  tab.type("Empty case (kg)", "2.5")
  tab.type("Budget ($)", "400")
  tab.type("Baggage fee ($)", "40.50")
  tab.click("Save")
  expect gauges(tab) == ["10.86 kg of 11.5 kg", "$345.19 of $400.00"]
  expect tab.is_visible("That brings the suitcase to 11.31 kg and $366.93.")
}

test "a trip that makes no sense isn't saved" {
  (field, text) = each(
    ("Club", "  "),
    ("Budget ($)", ""),
    ("Budget ($)", "64.99"),
    ("Baggage fee ($)", "-1"),
    ("Weight limit (kg)", "heavy"),
    ("Weight limit (kg)", "3.5"),
  )
  tab = open_tab("/")
  tab.click("Trip and limits")
  tab.type(field, text)
  tab.click("Save")
  expect tab.is_visible(role(:dialog))
  tab.click("Cancel")
  expect tab.is_disabled("Undo")
}

test "naming the traveler doesn't take back a budget that another tab has cut meanwhile" {
  (first, second) = (open_tab("/"), open_tab("/"))
  first.click("Trip and limits")
  second.click("Trip and limits")
  second.type("Budget ($)", "400")
  second.click("Save")
  first.type("Who's flying", "Eva")
  first.click("Save")
  expect gauges(second) == ["11.86 kg of 23 kg", "$369.69 of $400.00"]
}
