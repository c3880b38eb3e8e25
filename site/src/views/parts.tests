import test_tabs { css, in_row, open_tab, role }
import ../reading { gauges, score }

with test_tabs

test "a repair is complete only once the last of its parts goes in" {
  tab = open_tab("/")
  tab.click(role(:tab, "Parts"))
  tab.click("Add a pack of Fuel pump")
  expect score(tab) == "4 of 12 repairs complete"
  expect tab.is_disabled("Add a pack of Fuel pump")
  tab.click("Add a pack of Fuel filters")
  expect score(tab) == "5 of 12 repairs complete"
  expect tab.is_visible("Now complete: Raúl's “Fix the fuel supply”.")
  tab.click("Take out a pack of Spark plugs")
  expect tab.is_visible("No longer complete: Raúl's “Cure the misfire” and Yusniel's “Tune-up”.")
  expect score(tab) == "3 of 12 repairs complete"
}

test "a row gives a pack's price and weight, and counts the pieces wanted and spare" {
  tab = open_tab("/")
  tab.click(role(:tab, "Parts"))
  expect tab.texts(css("tbody tr", showing: "Spark plugs"))
    == ["Spark plugs · pack of 24 $52.80 1.25 kg 30 10 1 of 2"]
}

test "packs that finish nothing come out together" {
  tab = open_tab("/")
  tab.click(role(:tab, "Parts"))
  tab.click("Add a pack of Fuel pump")
  tab.click("Add a pack of Spark plugs")
  tab.click("Take out packs that finish nothing")
  expect gauges(tab) == ["11.86 kg of 23 kg", "$369.69 of $650.00"]
  expect tab.is_disabled("Take out packs that finish nothing")
}
