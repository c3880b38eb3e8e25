import json
import random
import test_tabs { BrowserTab, css, open_blank_tab, open_tab, role }
import ../reading {
  dialog_warnings, gauges, kept_in_menu, link_for, open_file, open_offer, saved_order, saved_text,
  score,
}
import ../rules/fixtures { random_order, small_order, small_trip }
import ../rules/shelf { Shelf }

with test_tabs

test "a club goes from an empty order to its bill" {
  tab = open_tab("/")
  tab.click("Start your own order")
  tab.type("Club", "Los Clásicos")
  tab.type("Who's flying", "Eva")
  tab.click("Save")
  expect tab.is_visible("No cars yet") and not tab.is_visible("Start your own order")
  expect score(tab) == "0 of 0 repairs complete"

  tab.click("Add a car")
  tab.type("Member", "Ana")
  tab.type("Year and model", "Dodge")
  tab.click("Save")
  tab.click("Add a repair to Ana's Dodge")
  tab.type("What needs doing", "Horn")
  tab.type("Part 1", "Relay")
  tab.type("Pack price ($)", "7.5")
  tab.type("Pack weight (g)", "40")
  tab.click("Save")
  tab.click("Pack these")
  expect tab.is_visible("Every repair is complete. ¡Buen viaje!")
  tab.click(role(:tab, "Buy and pay"))
  expect tab.texts(css(".slip"))
    == ["Ana 1 × Relay $7.50 Baggage fee for 40 g $65.00 To pay $72.50"]
}

fn fill_in(tab: BrowserTab, opener: Str, entries: [(Str, Str)]) {
  tab.click(opener)
  for (field, text) in entries { tab.type(field, text) }
}

test "the example in README.md runs as shown" {
  set_time_limit(2m)
  tab = open_tab("/")
  fill_in(tab, "Start your own order", [
    ("Club", "Los Clásicos"), ("Who's flying", "Eva"), ("Sales tax (%)", "6"),
  ])
  tab.click("Save")
  fill_in(tab, "Add a car", [("Member", "Ana"), ("Year and model", "1957 Dodge")])
  tab.click("Save")
  fill_in(tab, "Add a repair to Ana's 1957 Dodge", [
    ("What needs doing", "Tune-up"),
    ("Part 1", "Spark plugs"),
    ("Pieces of part 1", "6"),
    ("Pieces in a pack", "10"),
    ("Pack price ($)", "30"),
    ("Pack weight (g)", "500"),
  ])
  tab.click("Save")
  fill_in(tab, "Add a car", [("Member", "Raúl"), ("Year and model", "1955 Buick")])
  tab.click("Save")
  fill_in(tab, "Add a repair to Raúl's 1955 Buick", [("What needs doing", "Cure the misfire")])
  tab.press_in("Part 1", "down")
  tab.click(role(:option, "Spark plugs"))
  tab.type("Pieces of part 1", "4")
  fill_in(tab, "Add a part", [
    ("Part 2", "Fuel pump"), ("Pack price ($)", "50"), ("Pack weight (g)", "1500"),
  ])
  tab.click("Save")
  expect tab.texts(css(".verdict")) == ["2 more repairs fit."]
  tab.click("Pack these")
  expect score(tab) == "2 of 2 repairs complete"
  expect gauges(tab) == ["5.5 kg of 23 kg", "$149.80 of $650.00"]
  tab.click(role(:tab, "Buy and pay"))
  tab.click("Print")
  tab.set_printing(true)
  expect tab.is_visible("Buying list for Eva")
  expect tab.texts(css("tbody tr:has(.to-buy)")) == [
    "Fuel pump for Raúl 1 1.5 kg $50.00",
    "Spark plugs for Ana and Raúl 1 pack of 10 500 g $30.00",
  ]
  expect tab.texts(css(".slip")) == [
    "Ana 6 × Spark plugs $18.00 Sales tax at 6% $1.08 Baggage fee for 300 g $9.75 To pay $28.83",
    "Raúl 4 × Spark plugs $12.00 1 × Fuel pump $50.00 Sales tax at 6% $3.72 Baggage fee for 1.7 kg $55.25 To pay $120.97",
  ]
}

test "emptying the suitcase keeps the repairs and drops the fee, and the keys undo it" {
  tab = open_tab("/")
  tab.click("More")
  tab.click("Empty the suitcase")
  expect gauges(tab) == ["3.5 kg of 23 kg", "$0.00 of $650.00"]
  tab.press("ctrl+z")
  expect score(tab) == "4 of 12 repairs complete"
  tab.press("ctrl+shift+z")
  expect score(tab) == "0 of 12 repairs complete"
}

test "the page says so if what was saved can't be read" {
  tab = open_tab("/")
  tab.store(each(:unsent, :local), "order", "[]")
  tab.reload()
  expect tab.has_text(css(".alert.warning"), "couldn't be read")
  tab.click("Pack Replace the clutch for Odalys")
  expect tab.count(css(".alert.warning")) == 0
}

test "an order that an earlier release saved is carried on from" {
  tab = open_blank_tab()
  tab.store(:local, "order", json.encode(small_order()))
  tab.visit("/")
  expect score(tab) == "0 of 3 repairs complete"
  tab.click("Pack Repair for Ana")
  tab.click("Undo")
  expect score(tab) == "0 of 3 repairs complete"
  tab.click("Redo")
  tab.reload()
  expect score(tab) == "1 of 3 repairs complete"
}

fn fill_in_new_order(tab: BrowserTab, club_name: Str) {
  tab.click("More")
  tab.click("Start a new order")
  tab.type("Club", club_name)
  tab.type("Who's flying", "Eva")
}

fn start_order(tab: BrowserTab, club_name: Str) {
  fill_in_new_order(tab, club_name)
  tab.click("Save")
}

fn add_car(tab: BrowserTab) {
  tab.click("Add a car")
  tab.type("Member", "Ana")
  tab.type("Year and model", "Dodge")
  tab.click("Save")
}

fn bring_back(tab: BrowserTab) {
  tab.click("More")
  tab.click(css("[role=menuitem]", showing: "Bring back"))
}

test "an order that a new one replaced can be swapped back after a reload" {
  tab = open_tab("/")
  tab.click("Pack Left headlamp for Odalys")
  expect kept_in_menu(tab) == []
  start_order(tab, "Los Clásicos")
  add_car(tab)
  tab.reload()
  expect kept_in_menu(tab) == ["Bring back Amigos del Almendrón, with 12 repairs"]
  bring_back(tab)
  expect score(tab) == "6 of 12 repairs complete"
  expect gauges(tab) == ["14.66 kg of 23 kg", "$417.69 of $650.00"]
  expect kept_in_menu(tab) == ["Bring back Los Clásicos, with 0 repairs"]
}

test "a new order keeps the one that another tab saved unheard, or that an earlier release did" {
  tab = open_tab("/")
  tab.store(each(:unsent, :local), "order", json.encode(small_order()), is_heard: false)
  start_order(tab, "Los Clásicos")
  expect kept_in_menu(tab) == ["Bring back Club, with 3 repairs"]
}

test "a long club name fits in the menu on a small phone" {
  tab = open_tab("/")
  tab.resize(340, 700)
  start_order(tab, "Asociación de Amigos del Almendrón de La Habana y Matanzas")
  start_order(tab, "Los Clásicos")
  tab.click("More")
  expect tab.count(css(".kept")) == 1 and not tab.overflows_horizontally(role(:menu))
}

test "two tabs share the kept order" {
  (first, second) = (open_tab("/"), open_tab("/"))
  first.click("Pack Left headlamp for Odalys")
  start_order(second, "Los Clásicos")
  add_car(second)
  bring_back(first)
  expect score(second) == "6 of 12 repairs complete" and second.is_disabled("Undo")
  expect kept_in_menu(second) == ["Bring back Los Clásicos, with 0 repairs"]
}

test "a swap that can't be saved loses neither order" {
  tab = open_tab("/")
  tab.click("Pack Left headlamp for Odalys")
  start_order(tab, "Los Clásicos")
  tab.set_storage_full(true)
  bring_back(tab)
  tab.reload()
  expect score(tab) == "0 of 0 repairs complete"
  expect kept_in_menu(tab) == ["Bring back Amigos del Almendrón, with 12 repairs"]
}

test "work that couldn't be saved isn't taken for the example" {
  tab = open_tab("/")
  tab.set_storage_full(true)
  tab.click("Pack Left headlamp for Odalys")
  tab.set_storage_full(false)
  expect score(tab) == "6 of 12 repairs complete"
  start_order(tab, "Los Clásicos")
  expect kept_in_menu(tab) == ["Bring back Amigos del Almendrón, with 12 repairs"]
}

fn example_called(name: Text) -> Order {
  var order = example.example_order()
  order.trip.club = name
  order
}

fn warning_of(club_name: Str, repairs: Int) -> Text {
  "Only one replaced order is kept, so replacing will lose {club_name}, with {repairs} repairs."
}

test "an offer and a new order's form warn just when the kept order would be lost" {
  set_time_limit(3m)
  (eva, ana) = (link_for(example_called("Eva")), link_for(example_called("Ana")))
  tab = open_tab("/")
  tab.store(:unsent, "order", json.encode(example_called("My club")))
  open_offer(tab, eva)
  expect dialog_warnings(tab) == []
  tab.click("Replace mine")
  open_offer(tab, ana)
  expect dialog_warnings(tab) == [warning_of("My club", 12)]
  tab.click("Keep mine")
  expect kept_in_menu(tab) == ["Bring back My club, with 12 repairs"]

  tab.click("Trip and limits")
  expect dialog_warnings(tab) == []
  tab.click("Cancel")
  fill_in_new_order(tab, "Los Clásicos")
  expect dialog_warnings(tab) == [warning_of("My club", 12)]
  tab.click("Save")
  expect kept_in_menu(tab) == ["Bring back Eva, with 12 repairs"]

  open_offer(tab, ana)
  expect dialog_warnings(tab) == []
  tab.click("Replace mine")
  expect json.encode(saved_order(tab)) == json.encode(example_called("Ana"))
  expect kept_in_menu(tab) == ["Bring back Eva, with 12 repairs"]
}

test "the warning is in sight as a new order's form opens on a small phone" {
  tab = open_tab("/")
  tab.resize(340, 500)
  tab.store(:unsent, "order", json.encode(Shelf {
    current: small_order(),
    kept: example_called("W".repeat(60)),
  }))

  fill_in_new_order(tab, "Los Clásicos")
  warning = tab.bounding_box(css("dialog .alert.warning"))
  expect warning.y >= 0.0 and warning.y + warning.height <= 500.0
  expect not tab.overflows_horizontally(css("dialog"))
}

fn order_called(name: Text, repairs: Int) -> Order {
  var order = random_order(1, repairs)
  order.trip.club = name
  order
}

// An order is lost if it was kept, and is now neither kept nor on the page.
fn check_replacing(tab: BrowserTab, button: Str, latest: Shelf, is_heard: Bool) {
  tab.store(:unsent, "order", json.encode(latest), is_heard: is_heard)
  var told = dialog_warnings(tab)
  tab.click(button)
  is_held_back = tab.is_visible(button)
  if is_held_back {
    expect not is_heard and saved_text(tab) == json.encode(latest)
    expect tab.is_visible("Another tab has changed the order, so nothing was replaced.")
    told = dialog_warnings(tab)
    tab.click(button)
  }

  after = json.decode<Shelf>(saved_text(tab))
  expect after.current.trip.club == "Eva" and tab.count(css("dialog")) == 0
  if latest.kept is some(lost) and lost != after.current and lost != after.kept {
    expect told == [warning_of(lost.trip.club, lost.wishlist.repairs.size)]
  } else {
    expect not is_held_back and (told == [] or not is_heard)
  }
}

test "whatever another tab has saved, heard or not, just the order that's lost is warned of" {
  set_time_limit(3m)
  (received, other) = (order_called("Eva", 2), order_called("My club", 3))
  button = each("Replace mine", "Save")
  (kept_at_first, is_heard) =
    each<(Order?, Bool)>((none, true), (none, false), (some(small_order()), false))
  tab = open_tab("/")
  for current in [order_called("Ana", 4), Order(small_trip, Wishlist())] {
    for kept in [none, some(other), some(received), some(current)] {
      tab.store(:unsent, "order", json.encode(Shelf { current: other, kept: kept_at_first }))
      if button == "Save" {
        fill_in_new_order(tab, "Eva")
      } else {
        open_file(tab, json.encode(received))
      }

      check_replacing(tab, button, Shelf { current, kept }, is_heard)
    }
  }
}

type Step = start | add_car | pack | bring_back | undo | redo | reload

// What README.md says that the browser holds, with each order as the text of its file.
data Held { current: Text, kept: Text? }
data Plain { now: Held, past: List<Held> = [], undone: List<Held> = [], has_saved: Bool = false }

fn Plain.go_to(edit self, current: Text, take kept: Text?) {
  @past.push(@now)
  @undone.clear()
  @now = Held { current, kept }
  @has_saved = true
}

fn take_step(tab: BrowserTab, edit plain: Plain, step: Step, number: Int) {
  Held { current, kept } = copy plain.now
  match step {
    :start => {
      start_order(tab, "Club {number}")
      list = json.decode<Order>(current).wishlist
      is_blank = list.cars.is_empty() and list.parts.is_empty()
      is_kept = plain.has_saved and not (is_blank and kept is not none)
      plain.go_to(json.encode(saved_order(tab)), if is_kept { current } else { kept })
    }
    :add_car => {
      add_car(tab)
      plain.go_to(json.encode(saved_order(tab)), kept)
    }
    :pack => if tab.is_visible("Pack these") {
      tab.click("Pack these")
      plain.go_to(json.encode(saved_order(tab)), kept)
    }
    :bring_back => if kept is some(other) {
      bring_back(tab)
      plain.go_to(other, current)
    }
    :undo => if plain.past.pop() is some(held) {
      tab.click(css(".tools [aria-label=Undo]"))
      plain.undone.push(replace(edit plain.now, held))
    }
    :redo => if plain.undone.pop() is some(held) {
      tab.click("Redo")
      plain.past.push(replace(edit plain.now, held))
    }
    :reload => {
      tab.reload()
      (plain.past, plain.undone) = ([], [])
    }
  }
}

fn drawn_steps(seed: u32) -> List<Step> {
  var rng = random.new(seed)
  List.filled_by(12, _ => Step.all[rng.below(Step.all.size)])
}

// A run takes some seconds, so there are a few seeds in place of generated parameters.
test "after any steps, the last order that was replaced is offered, and comes back as it was" {
  set_time_limit(3m)
  chosen: List<List<Step>> = [
    [:start, :start, :add_car, :start, :start, :undo, :undo, :redo],
    [:pack, :start, :start, :bring_back, :undo, :reload, :bring_back, :undo, :redo],
  ]
  sessions = chosen + List.filled_by(6, seed => drawn_steps(u32(seed)))
  steps = sessions[each(0..sessions.size)]
  tab = open_tab("/")
  var plain = Plain { now: Held { current: json.encode(example.example_order()), kept: none } }
  for number, step in steps[..] + [:reload, :bring_back] {
    take_step(tab, edit plain, step, number)
    if plain.has_saved {
      expect json.encode(saved_order(tab)) == plain.now.current
    } else {
      expect tab.stored(:unsent, "order") is none
    }

    expect kept_in_menu(tab) == match plain.now.kept.map(text => json.decode<Order>(text)) {
      some(kept) => ["Bring back {kept.trip.club}, with {kept.wishlist.repairs.size} repairs"]
      none => []
    }
  }
}
