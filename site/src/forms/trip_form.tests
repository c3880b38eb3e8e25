import test_tabs { css, open_blank_tab, open_tab, role }
import ../reading { complete, gauges, set_tax }

with test_tabs

test "new limits reach the totals and the suggestion" {
  tab = open_tab("/")
  tab.click("Trip and limits")
  tab.type("Weight limit (kg)", "11.5")
  tab.type("Empty case (kg)", "2.5")
  tab.type("Budget ($)", "400")
  tab.type("Baggage fee ($)", "40.50")
  tab.click("Save")
  expect gauges(tab) == ["10.86 kg of 11.5 kg", "$345.19 of $400.00"]
  expect tab.is_visible("That brings the suitcase to 11.31 kg and $366.93.")
}

test "a trip that makes no sense isn't saved" {
  (field, text) = each(
    ("Club", "  "),
    ("Budget ($)", ""),
    ("Budget ($)", "64.99"),
    ("Baggage fee ($)", "-1"),
    ("Weight limit (kg)", "heavy"),
    ("Weight limit (kg)", "3.5"),
  )
  tab = open_tab("/")
  tab.click("Trip and limits")
  tab.type(field, text)
  tab.click("Save")
  expect tab.is_visible(role(:dialog))
  tab.click("Cancel")
  expect tab.is_disabled("Undo")
}

test "the limits have to leave room for the case and cover the fee, though no repair then fits" {
  tab = open_tab("/")
  tab.click("Trip and limits")
  tab.type("Weight limit (kg)", "3.5")
  tab.click("Save")
  expect tab.texts(css("dialog .alert"))
    == ["The weight limit has to be more than the empty case weighs."]
  tab.type("Weight limit (kg)", "23")
  tab.type("Budget ($)", "64.99")
  tab.click("Save")
  expect tab.texts(css("dialog .alert")) == ["The budget has to cover the baggage fee."]
  tab.type("Budget ($)", "65")
  tab.click("Save")
  tab.click("More")
  tab.click("Empty the suitcase")
  expect gauges(tab) == ["3.5 kg of 23 kg", "$0.00 of $65.00"]
  expect tab.texts(css(".verdict")) == ["No repair fits within the trip's limits."]
}

test "naming the traveler doesn't take back a budget that another tab has cut meanwhile" {
  (first, second) = (open_tab("/"), open_tab("/"))
  first.click("Trip and limits")
  second.click("Trip and limits")
  second.type("Budget ($)", "400")
  second.click("Save")
  first.type("Who's flying", "Eva")
  first.click("Save")
  expect gauges(second) == ["11.86 kg of 23 kg", "$369.69 of $400.00"]
}

test "a rate is from 0 to 25 with up to three decimals, and anything else is told so" {
  tab = open_tab("/")
  set_tax(tab, each("-1", "25.001", "6.1234", "six", "", "6.5.1", "99999999999999999999"))
  expect tab.texts(css("dialog .alert"))
    == ["Enter a sales tax from 0 to 25%, with up to three decimals."]
  tab.click("Cancel")
  expect tab.is_disabled("Undo") and gauges(tab)[1] == "$369.69 of $650.00"
}

test "a rate may have a point or a comma in any language, and comes back without trailing zeros" {
  (typed, shown, total) = each(
    ("25", "25", "$445.86"),
    ("6.50", "6.5", "$389.49"),
    ("8.875", "8.875", "$396.73"),
    (" 8,875 ", "8.875", "$396.73"),
    ("0.001", "0.001", "$369.69"),
    ("0", "0", "$369.69"),
  )
  tab = open_blank_tab()
  tab.set_language(each("en-US", "es-ES"))
  tab.visit("/")
  set_tax(tab, typed)
  expect gauges(tab)[1] == "{total} of $650.00"
  tab.click("Trip and limits")
  expect tab.value("Sales tax (%)") == shown
}

test "a rate that breaks the budget takes nothing out, and the page says that it's over" {
  tab = open_tab("/")
  tab.click("Pack Replace the clutch for Odalys")
  before = complete(tab)
  set_tax(tab, "25")
  tab.reload()
  expect gauges(tab) == ["20.06 kg of 23 kg", "$652.11 of $650.00"] and complete(tab) == before
  expect tab.texts(css(".gauge.over .left")) == ["$2.11 over"]
  expect tab.is_visible("The suitcase is over a limit, so something has to come out.")
}

test "the tax is in the price beside Pack, the suggestion and the phone's totals" {
  tab = open_tab("/")
  set_tax(tab, "6")
  expect tab.is_visible("+$174.90 · +8.2 kg")
  tab.resize(390, 800)
  expect tab.texts(css(".ticker")) == ["4 of 12 complete 11.86 kg $387.97"]
  promised = tab.texts(css(".additions footer p"))
  tab.click("Pack these")
  figures = gauges(tab).map(gauge => Text(gauge.cut_text(" of ").0))
  expect promised == ["That brings the suitcase to {figures[0]} and {figures[1]}."]
}

test "a new order's form starts at 0 whatever the last rate was, and keeps what's entered" {
  tab = open_tab("/")
  set_tax(tab, "6")
  tab.click("Start your own order")
  expect tab.value("Sales tax (%)") == "0"
  tab.type("Club", "Los Clásicos")
  tab.type("Who's flying", "Eva")
  tab.type("Sales tax (%)", "7")
  tab.click("Save")
  tab.click("Trip and limits")
  expect tab.value("Club") == "Los Clásicos" and tab.value("Sales tax (%)") == "7"
}
