import test_tabs { BrowserTab, css, open_tab, role }
import ./reading { complete, gauges, score }

with test_tabs

test "the first visit shows the example, partly packed" {
  tab = open_tab("/")
  expect score(tab) == "4 of 12 repairs complete"
  expect complete(tab)
    == ["Rebuild the brakes", "Tune-up", "Stop the overheating", "Cure the misfire"]
  expect gauges(tab) == ["11.86 kg of 23 kg", "$369.69 of $650.00"]
  expect tab.texts(css(".gauge .left")) == ["11.14 kg left", "$280.31 left"]
  expect tab.texts(css(".held")) == ["2 short, after what's promised to Caridad"]
}

test "packing a repair adds what it quoted, and taking it out gives that back" {
  tab = open_tab("/")
  expect tab.is_visible("+$165.00 · +8.2 kg")
  tab.click("Pack Replace the clutch for Odalys")
  expect gauges(tab) == ["20.06 kg of 23 kg", "$534.69 of $650.00"]
  tab.click("Take out Replace the clutch for Odalys")
  expect gauges(tab) == ["11.86 kg of 23 kg", "$369.69 of $650.00"]
}

test "only a repair that has a pack to itself can be taken out" {
  tab = open_tab("/")
  tab.click("Pack New headlamps for Caridad")
  expect score(tab) == "6 of 12 repairs complete" and gauges(tab)[1] == "$417.69 of $650.00"
  expect tab.texts(css(".repair.complete :is(h4, footer button, footer small)"))
      .chunks(2)
      .map(repair => repair.join(": "))
    == [
      "Rebuild the brakes: Take out",
      "Tune-up: All from shared packs",
      "Stop the overheating: Take out",
      "New headlamps: All from shared packs",
      "Cure the misfire: All from shared packs",
      "Left headlamp: All from shared packs",
    ]
}

test "the first price includes the baggage fee and says so, and the next one doesn't" {
  tab = open_tab("/")
  tab.click("More")
  tab.click("Empty the suitcase")
  expect price_of(tab, "Replace the clutch") == ["+$230.00 with the baggage fee · +8.2 kg"]
  tab.click("Pack Replace the clutch for Odalys")
  expect gauges(tab) == ["11.7 kg of 23 kg", "$230.00 of $650.00"]
  expect price_of(tab, "Left headlamp") == ["+$48.00 · +2.8 kg"]
}

fn price_of(tab: BrowserTab, title: Str) -> List<Text> {
  tab.texts(css(`.repair:has([aria-label^="Pack ` + title + `"]) .quote`))
}

test "going over a limit is warned of before, and shown after" {
  tab = open_tab("/")
  tab.click("Pack Replace the clutch for Odalys")
  expect tab.is_visible("+$89.00 · +4.9 kg · too heavy")
  tab.click("Pack Charge the battery for Lázaro")
  expect tab.texts(css(".gauge.over .left")) == ["1.96 kg over"]
  expect tab.is_visible("+$42.00 · +3.2 kg · too heavy · over budget")
}

test "reassigning pieces completes one repair at another's cost" {
  tab = open_tab("/")
  tab.click("Pack Fix the fuel supply for Raúl")
  tab.click("Reassign pieces to Yearly service for Raúl")
  expect tab.is_visible(
    "No longer complete: Raúl's “Fix the fuel supply” and Caridad's “Stop the overheating”."
  )
  expect complete(tab) == ["Rebuild the brakes", "Tune-up", "Cure the misfire", "Yearly service"]
}

test "a change can be undone and redone, and outlasts a reload" {
  tab = open_tab("/")
  tab.click("Pack New headlamps for Caridad")
  tab.click("Undo")
  expect score(tab) == "4 of 12 repairs complete" and tab.is_disabled("Undo")
  tab.click("Redo")
  tab.reload()
  expect score(tab) == "6 of 12 repairs complete"
}

test "two tabs share the order, and neither can undo the other's work" {
  (first, second) = (open_tab("/"), open_tab("/"))
  first.click("Pack New headlamps for Caridad")
  second.click("Pack Replace the clutch for Odalys")
  expect score(first) == "7 of 12 repairs complete"
  expect first.is_disabled("Undo")
}

test "the suitcase draws each part by its weight, and says who its pieces are for" {
  tab = open_tab("/")
  expect tab.count(css(".tile")) == 7
  expect tab.count(
    css(`[data-tip="Spark plugs, 1.25 kg: 6 for Yusniel, 8 for Raúl, 10 spare"] .paint-cherry`)
  ) == 1

  // The water pump is 3.9 kg of the 19.5 kg that there's room for.
  (pump, lining) = (tab.bounding_box(css(".tile:first-child")), tab.bounding_box(css(".lining")))
  expect (pump.width * pump.height / (lining.width * lining.height) - 0.2).abs() < 0.002
}

test "the bars and the stripes are as wide as their shares" {
  tab = open_tab("/")
  (part, whole, share) = each(
    (".gauge:last-child .overhead", ".gauge:last-child .bar", 65.0 / 650.0),
    (".gauge:last-child .overhead + div", ".gauge:last-child .bar", 304.69 / 650.0),
    (".tile[data-tip^=Spark] .spare", ".tile[data-tip^=Spark]", 10.0 / 24.0),
  )
  drawn = tab.bounding_box(css(part)).width / tab.bounding_box(css(whole)).width
  expect (drawn - share).abs() < 0.01
}

test "a car comes off its blocks once the repair that stopped it is complete" {
  tab = open_tab("/")
  expect tab.texts(css(".street li")) == [
    "Yusniel 2/2",
    "Caridad 1/2",
    "Raúl 1/2 still off the road",
    "Odalys 0/2 still off the road",
    "Lázaro 0/2",
    "Raúl 0/2",
  ]
  expect tab.count(css(".street li:has(.blocks)")) == 2
  tab.click("Pack Replace the clutch for Odalys")
  expect tab.texts(css(".street li:has(.blocks) b")) == ["Raúl"]
}

test "every screen fits a small phone, which keeps the totals in sight" {
  tab = open_tab("/")
  tab.resize(340, 700)
  for choice in Screen.all {
    tab.click(role(:tab, choice.label))
    expect not tab.overflows_horizontally(css("html"))
  }

  expect tab.texts(css(".ticker")) == ["4 of 12 complete 11.86 kg $369.69"]
}

test "a double click on Pack doesn't take the repair out again" {
  tab = open_tab("/")
  tab.double_click("Pack Charge the battery for Lázaro")
  expect score(tab) == "5 of 12 repairs complete"
}

test "random use doesn't break the page" {
  set_time_limit(2m)
  open_tab("/").run_random_steps(150)
}
