import test_tabs { BrowserTab, TabStorageArea, becomes_true, css, open_tab, role }
import ./reading {
  file_from, gauges, kept_in_menu, link_for, link_from, open_file, open_offer, open_share,
  saved_text, score, set_tax,
}
import ./rules/fixtures { random_order, small_order }
import ./rules/shelf { Shelf }

with test_tabs

// Another member's browser, in which the clutch is packed.
fn sender() -> BrowserTab {
  tab = open_tab("/", browser: "sender")
  tab.click("Pack Replace the clutch for Odalys")
  tab
}

test "Copy the link copies the link that's shown" {
  set_time_limit(2m)
  tab = sender()
  open_share(tab)
  tab.click("Copy the link")
  expect tab.copied() == tab.value("Link") and tab.value("Link").contains("#{marker}")
}

test "a link carries the order to another browser, and isn't opened again by a reload" {
  set_time_limit(2m)
  tab = open_tab(link_from(sender()))
  expect becomes_true(5s, () => score(tab) == "5 of 12 repairs complete")
  expect kept_in_menu(tab) == []
  tab.click("Pack New headlamps for Caridad")
  tab.reload()
  expect score(tab) == "7 of 12 repairs complete" and not tab.address().contains(marker)
}

test "a link replaces someone's own work only if they agree" {
  set_time_limit(2m)
  (answer, complete) = each(("Keep mine", 6), ("Replace mine", 5))
  tab = open_tab("/")
  tab.click("Pack New headlamps for Caridad")
  tab.visit(link_from(sender()))
  expect becomes_true(5s, () => tab.is_visible(answer))
  tab.click(answer)
  expect score(tab) == "{complete} of 12 repairs complete"
  tab.reload()
  expect kept_in_menu(tab)
    == if answer == "Keep mine" { [] } else { ["Bring back Amigos del Almendrón, with 12 repairs"] }
}

// All the ways that opening a link can end.
type Ending = keep | escape | back | cancel_merge | merge | replace | damaged | same_order

fn open_and_end(tab: BrowserTab, link: Text, ending: Ending) {
  match ending {
    :damaged => tab.visit(link.first_bytes(100))
    :same_order => tab.visit(link_from(tab))
    else => open_offer(tab, link)
  }

  match ending {
    :keep => tab.click("Keep mine")
    :escape => tab.press("escape")
    :back => tab.back()
    :cancel_merge => for button in ["Merge", "Cancel"] { tab.click(button) }
    :merge => for button in ["Merge", "Ana", "Merge"] { tab.click(button) }
    :replace => tab.click("Replace mine")
    :damaged | :same_order => {}
  }

  expect becomes_true(5s, () => not tab.address().contains(marker))
}

// Earlier releases left "/?" in tabs and bookmarks, and other sites add queries of their own.
test "wherever a tab starts and however its links end, every change can be undone and redone" {
  set_time_limit(3m)
  (link, tab) = (link_for(small_order()), open_tab(each("/", "/?", "/?from=chat")))
  set_tax(tab, "6")
  var history: List<Text> = [saved_text(tab)]
  tab.click("Pack Left headlamp for Odalys")
  history.push(saved_text(tab))
  for ending in Ending.all {
    is_change = ending is :merge | :replace
    if not is_change { tab.click(css(".tools [aria-label=Undo]")) }
    open_and_end(tab, link, ending)
    if is_change { history.push(saved_text(tab)) } else { tab.click("Redo") }
    expect history.last() == saved_text(tab)
  }

  for earlier in history.reversed() {
    expect saved_text(tab) == earlier
    tab.click(css(".tools [aria-label=Undo]"))
  }

  for later in history {
    tab.click("Redo")
    expect saved_text(tab) == later
  }

  tab.reload()
  expect Set.of(history).size == 4 and not tab.address().contains(marker)
}

test "a link that's cut short changes nothing" {
  set_time_limit(2m)
  tab = open_tab(link_from(sender()).first_bytes(200))
  expect becomes_true(
    5s,
    () => tab.is_visible("That link is damaged or cut short. Ask for it again, or for a file."),
  )
  expect score(tab) == "4 of 12 repairs complete"
}

test "a file carries the order too, and the wrong file is turned away" {
  set_time_limit(2m)
  file = file_from(sender())
  tab = open_tab("/")
  open_file(tab, "[]")
  expect tab.is_visible("That file isn't an order from this page.")
  open_file(tab, file)
  expect score(tab) == "5 of 12 repairs complete"
}

test "a file of the order that's already here is neither offered nor opened" {
  set_time_limit(2m)
  tab = open_tab("/")
  open_file(tab, file_from(tab))
  expect tab.is_visible("You already have that order.")
  expect tab.count(css("dialog")) == 0 and tab.is_disabled("Undo")
}

test "a file doesn't replace work unasked, even if this tab hasn't heard of that work" {
  set_time_limit(2m)
  area = each(TabStorageArea.unsent, :local)
  tab = open_tab("/")
  tab.store(area, "order", json.encode(small_order()), is_heard: false)
  open_file(tab, json.encode(random_order(1, 5)))
  expect tab.is_visible("Keep mine")
  tab.click("Keep mine")
  expect score(tab) == "0 of 3 repairs complete"
}

test "the kept order goes into neither a link nor a file" {
  set_time_limit(2m)
  shelf = Shelf { current: small_order(), kept: random_order(1, 5) }
  var sent = List<(Text, Text)>()
  for at, saved in [json.encode(shelf), json.encode(shelf.current)] {
    tab = open_tab("/", browser: "sender {at}")
    tab.store(:unsent, "order", saved)
    expect kept_in_menu(tab).size == 1 - at
    sent.push((link_from(tab), file_from(tab)))
  }

  expect sent[0] == sent[1] and sent[0].0.starts_with("/#{marker}")
  expect sent[0].1 == json.encode(shelf.current)
}

fn tax_and_total(tab: BrowserTab) -> List<Text> {
  tab.click(role(:tab, "Buy and pay"))
  tab.texts(css(".spending div"))[1..].filter(line => not line.starts_with("Baggage fee"))
}

test "the rate outlasts a reload, and goes with a link" {
  set_time_limit(2m)
  expected: List<Text> = ["Sales tax at 8.875% $31.30", "Total spent $448.99"]
  tab = open_tab("/")
  set_tax(tab, "8.875")
  tab.click("Pack Left headlamp for Odalys")
  expect tax_and_total(tab) == expected
  tab.reload()
  expect tax_and_total(tab) == expected
  other = open_tab(link_from(tab), browser: "other")
  expect becomes_true(5s, () => score(other) == "6 of 12 repairs complete")
  expect tax_and_total(other) == expected
}

// The last release without a rate saved this file of the example.
const before_tax: Str = embed "example_before_tax.json"

test "a file from before there was a rate opens at 0, whatever mine was" {
  tab = open_tab("/")
  set_tax(tab, "6")
  open_file(tab, before_tax)
  tab.click("Replace mine")
  expect gauges(tab) == ["11.86 kg of 23 kg", "$369.69 of $650.00"]
  expect tax_and_total(tab) == ["Total spent $369.69"]
  tab.click("Trip and limits")
  expect tab.value("Sales tax (%)") == "0"
}
