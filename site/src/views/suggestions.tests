import json
import test_tabs { BrowserTab, css, open_tab }
import ../reading { complete, gauges, score }
import ../rules/fixtures { long_order }

with test_tabs

test "taking the suggestion does what it said" {
  tab = open_tab("/")
  expect tab.texts(css(".verdict")) == ["6 more repairs fit."]
  expect tab.texts(css(".gains li")) == [
    "Fix the fuel supply Raúl",
    "Left headlamp Odalys",
    "Reline the front brakes Raúl",
    "New headlamps Caridad",
    "Smooth the idle Lázaro",
    "Yearly service Raúl",
  ]
  expect tab.texts(css(".packs li")) == [
    "1 pack of 24 × Spark plugs shared by 4 cars",
    "1 pack of 5 × Fuel filters shared by 3 cars",
    "1 pack of 4 × Sealed-beam headlamps shared by 2 cars",
    "1 pack of 10 × Hose clamps shared by 3 cars",
    "1 pack of 4 × Brake shoes",
    "1 × Fuel pump",
    "1 × Carburetor rebuild kit",
  ]
  expect tab.is_visible("That brings the suitcase to 20.96 kg and $634.73.")
  tab.click("Pack these")
  expect score(tab) == "10 of 12 repairs complete"
  expect gauges(tab) == ["20.96 kg of 23 kg", "$634.73 of $650.00"]
  expect tab.texts(css(".verdict")) == ["No other whole repair fits in what's left."]
  expect tab.count(css(".fresh")) == 0
}

test "putting urgency first gets every car on the road, with fewer repairs" {
  tab = open_tab("/")
  tab.click("Urgent first")
  tab.click("Pack these")
  expect score(tab) == "7 of 12 repairs complete"
  expect complete(tab).has("Replace the clutch") and complete(tab).has("Fix the fuel supply")
}

test "an overweight suitcase is offered only a repacking that fits" {
  tab = open_tab("/")
  tab.click("Pack Replace the clutch for Odalys")
  tab.click("Pack Charge the battery for Lázaro")
  expect tab.texts(css(".verdict"))
    == ["The suitcase is over a limit, so something has to come out."]
  expect tab.texts(css(".fresh p")) == [
    "Repacking from empty completes 10 in all, 2 marked off the road, at 21.96 kg and $625.73. It leaves out Odalys's “Replace the clutch” and Caridad's “Stop the overheating”.",
  ]
  tab.click("Repack")
  expect gauges(tab) == ["21.96 kg of 23 kg", "$625.73 of $650.00"]
}

test "a suggestion isn't taken if another tab has just cut the budget" {
  tab = open_tab("/")
  tab.click("Pack New headlamps for Caridad")
  key = tab.stored_keys(:unsent).first_where(it => it.ends_with("order")) else panic("it's saved")
  tab.store(:unsent, key, tab.stored(:unsent, key)?.replace("65000", "42000"), is_heard: false)
  tab.click("Pack these")
  expect gauges(tab) == ["14.66 kg of 23 kg", "$417.69 of $420.00"]
}

fn open_with(saved: Order) -> BrowserTab {
  tab = open_tab("/")
  tab.store(:unsent, "order", json.encode(saved))
  tab
}

test "additions that were cut short say so, and so does a repacking that found nothing better" {
  set_time_limit(2m)
  tab = open_with(long_order(1))
  expect tab.texts(css(".verdict"))[0]
    .ends_with("fit. With a list this long, a better mix may exist.")
  tab.click("Pack these")
  expect tab.texts(css(".fresh"))
    == ["Repacking from empty found nothing better. With a list this long, a better mix may exist."]
}

test "an offer to repack says so if its search was cut short" {
  set_time_limit(2m)
  var overfull = long_order(1)
  overfull.pack_for(overfull.waiting())
  [offer] = open_with(overfull).texts(css(".fresh p")) else panic("there's one offer")
  expect offer.starts_with("Repacking from empty completes")
  expect offer.ends_with("With a list this long, a better mix may exist.")
}
