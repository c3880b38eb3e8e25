import json
import test_tabs { BrowserTab, css, open_tab, role }
import ../example
import ../reading { saved_text }
import ../rules/order { Order }
import ../rules/wishlist { Part, PartId }

with test_tabs

type Form = trip | car | part | repair
type Entry = text(field: Text, typed: Text) | press(target: Text) | new_line(part: Text)

// A change to each thing that the form can change.
fn entries(form: Form) -> List<Entry> {
  match form {
    :trip => [
      :text("Club", "Los Clásicos"),
      :text("Who's flying", "Eva"),
      :text("Weight limit (kg)", "20"),
      :text("Empty case (kg)", "2"),
      :text("Budget ($)", "400"),
      :text("Baggage fee ($)", "40"),
      :text("Sales tax (%)", "6.5"),
    ]
    :car => [
      :text("Member", "Ana"),
      :text("Year and model", "Lada"),
      :press(role(:radio, "pickup")),
      :press("coffee"),
    ]
    :part => [
      :text("Name", "Dynamo"),
      :text("Pieces in a pack", "2"),
      :text("Pack price ($)", "70"),
      :text("Pack weight (g)", "4000"),
      :text("Shop (optional)", "Scrapyard"),
    ]
    :repair => [
      :text("What needs doing", "Overhaul"),
      :press(role(:radio, "Off the road")),
      :text("Pieces of part 1", "2"),
      :new_line("Alternator"),
      :press("Remove part 3"),
    ]
  }
}

fn open_form(form: Form, browser: Str = "tab") -> BrowserTab {
  tab = open_tab("/", browser: browser)
  if form == :part { tab.click(role(:tab, "Parts")) }
  tab.click(match form {
    :trip => "Trip and limits"
    :car => "Edit Caridad's 1956 Ford Sunliner"
    :part => "Edit Alternator"
    :repair => "Edit Smooth the idle for Lázaro"
  })

  tab
}

fn enter(tab: BrowserTab, entry: Entry) {
  match entry {
    :text(field, typed) => tab.type(field, typed)
    :press(target) => tab.click(target)
    :new_line(part) => {
      tab.click("Add a part")
      tab.type("Part 4", part)
    }
  }
}

fn save(tab: BrowserTab) -> Text {
  tab.click("Save")
  expect not tab.is_visible(role(:dialog))
  saved_text(tab)
}

fn saved_after(form: Form, made: [Entry], browser: Str) -> Text {
  tab = open_form(form, browser: browser)
  for entry in made { enter(tab, entry) }
  text = save(tab)
  tab.close()
  text
}

test "when two tabs change different things in a form, it's as if one had changed them all" {
  set_time_limit(3m)
  form = each(Form.all)
  all = entries(form)
  together = json.decode<Order>(saved_after(form, all, "together"))
  for at, mine in all {
    theirs = saved_after(form, all.filter(entry => entry != mine), "theirs {at}")
    for is_heard in [true, false] {
      tab = open_form(form, browser: "mine {at} {is_heard}")
      enter(tab, mine)
      tab.store(:unsent, "order", theirs, is_heard: is_heard)
      expect json.decode<Order>(save(tab)) == together
      tab.close()
    }
  }
}

// Renames each part that has its name from the example. Half of the old names go to other parts.
fn with_parts_renamed(take order: Order) -> Order {
  originals = example.example_order().wishlist.parts
  var list = copy order.wishlist
  untouched = list.parts.filter((id, part) => part.name == originals[id].name)
  list.put_parts_numbering_clashes(Map.of_pairs(untouched.map((id, part) => {
    name = if Int(id) % 2 == 0 { originals[PartId(Int(id) + 1)].name } else { "New {part.name}" }
    (id, Part { ..part, name })
  })))

  order.revise(list)
  order
}

test "a save changes only what was changed in its form, whatever another tab has renamed" {
  set_time_limit(3m)
  form = each(Form.part, :repair)
  theirs = json.encode(with_parts_renamed(example.example_order()))
  sessions = [List<Entry>()] + entries(form).map(entry => List.filled(1, entry))[..]
  made = sessions[each(0..sessions.size)]
  expected = with_parts_renamed(json.decode<Order>(saved_after(form, made, "alone")))
  for is_heard in [true, false] {
    tab = open_form(form, browser: "mine {is_heard}")
    for entry in made { enter(tab, entry) }
    tab.store(:unsent, "order", theirs, is_heard: is_heard)
    expect json.decode<Order>(save(tab)) == expected
    tab.close()
  }
}

test "the browser asks before a reload loses a half-filled form, and only then" {
  form = each(Form.all)
  ending = each("untouched", "half-filled", "Save", "Cancel")
  tab = open_form(form)
  if ending != "untouched" { enter(tab, entries(form)[0]) }
  if ending is "Save" | "Cancel" { tab.click(ending) }
  tab.reload()
  expect tab.browser_messages().has("Leave site?") == (ending == "half-filled")
}

// Makes the entry, and leaves no list open that would take the next Escape for itself.
fn enter_and_leave(tab: BrowserTab, entry: Entry) {
  enter(tab, entry)
  tab.focus("Cancel")
}

test "after any entry, Escape asks, and declining leaves the form as it was" {
  set_time_limit(3m)
  form = each(Form.all)
  for at, entry in entries(form) {
    tab = open_form(form, browser: "entry {at}")
    enter_and_leave(tab, entry)
    before = tab.screen()
    tab.press("escape")
    tab.click("Keep editing")
    expect tab.screen() == before
    tab.press("escape")
    tab.click("Discard")
    expect not tab.is_visible(role(:dialog)) and tab.stored(:unsent, "order") is none
    tab.close()
  }
}

test "a pick from a list is an entry, though nothing was typed" {
  (opener, field, option) = each(
    ("Add a car", "Member", "Odalys"),
    ("Add a repair to Odalys's 1954 Chevrolet 3100", "Part 1", "Fan belts"),
  )
  tab = open_tab("/")
  tab.click(opener)
  tab.press_in(field, "down")
  tab.click(role(:option, option))
  tab.press("escape")
  tab.click("Keep editing")
  expect tab.value(field) == option
}

test "what isn't a number yet is an entry too" {
  tab = open_form(:part)
  tab.type("Pack price ($)", "about 70")
  tab.press("escape")
  way = each("click", "enter", "escape")
  if way == "click" { tab.click("Keep editing") } else { tab.press(way) }
  expect not tab.is_visible("Keep editing") and tab.is_focused("Pack price ($)")
  expect tab.value("Pack price ($)") == "about 70"
}

test "Cancel, and Escape on an untouched form, close it at once" {
  form = each(Form.all)
  tab = open_form(form)
  if each(true, false) {
    enter_and_leave(tab, entries(form)[0])
    tab.click("Cancel")
  } else {
    tab.press("escape")
  }

  expect tab.count(css("dialog")) == 0
}

// A browser lets a page hold a dialog open against only one Escape in a row.
test "no number of Escapes loses a form" {
  set_time_limit(2m)
  tab = open_form(:repair)
  tab.type("Part 1", "Fan")
  expect not tab.overflows_horizontally(css("html"))  // This moves the test to Chromium.
  for _ in 0..7 { tab.press("escape") }
  expect tab.value("Part 1") == "Fan" and not tab.is_visible("Keep editing")
  tab.press("escape")
  tab.click("Keep editing")
  tab.type("Part 1", "Fan belts")
  tab.click("Save")
  expect tab.count(css(".need span", text: "1 × Fan belts")) == 3
}

// The form's sentences that mention tax.
fn said_of_tax(tab: BrowserTab) -> List<Text> {
  tab.texts(css("dialog :is(p, small)"))
    .flat_map(note => note.split('.').list().map(sentence => Text(sentence.trim())))
    .filter(sentence => sentence.lower_ascii().contains("tax"))
}

test "each part's price is asked for without tax, the rate says why, and no form says otherwise" {
  form = each(Form.all)
  tab = open_form(form)
  if form == :repair {
    tab.type("Part 1", "Leads")
    tab.type("Part 3", "Relay")
  }

  prices = tab.count(css("dialog label", text: "Pack price ($)"))
  expect prices == match form {
    :part => 1
    :repair => 2
    :trip | :car => 0
  }

  expect said_of_tax(tab)
    == if form == :trip {
      [
        "The sales tax rate is added to every price, so correct any price that already includes tax",
        "The case counts toward the weight limit, and the fee and the tax toward the budget",
      ]
    } else {
      List<Text>.filled(
        prices,
        "Leave the sales tax out of the price, since the trip's rate is added to it",
      )
    }
}
