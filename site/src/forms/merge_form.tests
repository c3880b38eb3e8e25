import json
import test_tabs { BrowserTab, becomes_true, css, open_tab, role, wait }
import ../example
import ../reading {
  complete, dialog_warnings, gauges, kept_in_menu, link_for, link_from, open_file, open_offer, owed,
  saved_order, saved_text, score, set_tax,
}
import ../rules/order { Trip }
import ../rules/shelf { Shelf }
import ../rules/wishlist { Car, CarId, Part, PartId, Pieces, Repair, RepairId, Wishlist }

with test_tabs

// The example, with Left headlamp packed.
fn my_order() -> Order {
  var order = example.example_order()
  order.pack_for([repair_called(order.wishlist, "Left headlamp")])
  order
}

fn my_tab() -> BrowserTab {
  tab = open_tab("/")
  tab.click("Pack Left headlamp for Odalys")
  tab
}

fn edited<E>(take order: Order, make_change: fn(edit Wishlist) fails E) -> Order fails E {
  var list = copy order.wishlist
  make_change(edit list)
  order.revise(list)
  order
}

fn repair_called(list: Wishlist, title: Str) -> RepairId {
  list.repairs.keys().first_where(id => list.repairs[id].title == title) else panic("it's listed")
}

fn part_called(list: Wishlist, name: Str) -> PartId {
  list.part_named(name) else panic("it's listed")
}

fn change_part(edit list: Wishlist, name: Str, make_change: fn(edit Part)) {
  id = part_called(list, name)
  var part = copy list.parts[id]
  make_change(edit part)
  list.put_part(id, part)
}

fn add_repair(edit list: Wishlist, id: Int, owner: Str, title: Text, items: [(Str, Pieces)]) {
  needs = Map.of(items, ((name, pieces)) => (part_called(list, name), pieces))
  list.put_repair(RepairId(id), Repair {
    car: list.cars_of(owner)[0],
    title,
    urgency: :soon,
    needs,
  })
}

fn open_merge(tab: BrowserTab, received: Order) {
  open_file(tab, json.encode(received))
  tab.click("Merge")
}

fn lines(tab: BrowserTab) -> List<Text> { tab.texts(css(".difference")) }
fn ticked(tab: BrowserTab) -> List<Text> { tab.texts(css("dialog label:has(:checked)")) }
fn result(tab: BrowserTab) -> List<Text> { tab.texts(css(".result :is(p, li)")) }

// The score, the weight and the total.
fn summary(tab: BrowserTab) -> Text {
  figures = gauges(tab).map(gauge => Text(gauge.cut_text(" of ").0))
  ([Text(score(tab).cut_text(" repairs").0)] + figures[..]).join(", ")
}

fn open_link(tab: BrowserTab, link: Str) {
  open_offer(tab, link)
  tab.click("Merge")
}

const nothing_to_merge =
  "There's nothing to merge. This copy's cars, repairs and parts agree with yours."

test "a member's repair comes back by link without her packs, and only once" {
  set_time_limit(2m)
  tab = my_tab()
  hers = open_tab(link_from(tab), browser: "Odalys")
  expect becomes_true(5s, () => summary(hers) == "6 of 12, 14.66 kg, $417.69")
  hers.click("Add a repair to Odalys's 1954 Chevrolet 3100")
  for (field, text) in [
    ("What needs doing", "Horn"),
    ("Part 1", "Relay"),
    ("Pieces in a pack", "2"),
    ("Pack price ($)", "15"),
    ("Pack weight (g)", "120"),
  ] {
    hers.type(field, text)
  }

  hers.click("Save")
  hers.click("Pack Horn for Odalys")
  link = link_from(hers)

  open_link(tab, link)
  expect lines(tab) == [
    "Add “Horn” 1954 Chevrolet 3100 · Needed soon · 1 × Relay Relay is a new part, at $15.00 and 120 g for 1 pack of 2.",
  ]
  expect ticked(tab) == [] and tab.is_disabled("Merge") and not tab.is_visible(nothing_to_merge)
  tab.click("Odalys")
  tab.click("Merge")
  expect summary(tab) == "6 of 13, 14.66 kg, $417.69" and not tab.address().contains("order=")
  expect saved_order(tab).packs_of(part_called(saved_order(tab).wishlist, "Relay")) == 0
  open_link(tab, link)
  expect lines(tab) == [] and tab.is_visible(nothing_to_merge)
}

fn with_relay(edit list: Wishlist, id: Int, name: Text, cents: wishlist.Cents) {
  list.put_part(PartId(id), Part { name, pack_size: 2, cents, grams: 120 })
}

fn from_odalys() -> Order {
  edited(my_order(), list => {
    with_relay(edit list, 100, "Relay", 1500)
    add_repair(edit list, 100, "Odalys", "Horn", [("Relay", 1)])
  })
}

fn from_lazaro() -> Order {
  edited(my_order(), list => {
    with_relay(edit list, 200, "RELAY", 1600)
    add_repair(edit list, 200, "Lázaro", "Right headlamp", [("Sealed-beam headlamps", 1)])
    add_repair(edit list, 201, "Lázaro", "Wipers", [("Relay", 1)])
  })
}

fn merge_in(tab: BrowserTab, received: Order, line: Str) {
  open_merge(tab, received)
  tab.click(line)
  tab.click("Merge")
}

test "two members who each listed a relay share one, at the first price" {
  set_time_limit(2m)
  tab = my_tab()
  merge_in(tab, from_odalys(), "Odalys")
  open_merge(tab, from_lazaro())
  expect tab.texts(css("legend")) == ["Odalys", "Lázaro", "Parts"]
  expect lines(tab) == [
    "Remove “Horn” The copy lacks this repair of the 1954 Chevrolet 3100.",
    "Add “Right headlamp” 1958 Plymouth Belvedere · Needed soon · 1 × Sealed-beam headlamps",
    "Add “Wipers” 1958 Plymouth Belvedere · Needed soon · 1 × Relay",
    "Change Relay Name: Relay in mine, RELAY in the copy Pack price: $15.00 in mine, $16.00 in the copy",
  ]
  tab.click("Lázaro")
  tab.click("Merge")
  expect summary(tab) == "7 of 15, 14.66 kg, $417.69" and owed(tab).has("Lázaro $16.08")
  expect saved_order(tab).wishlist.parts.values()[14..]
    == from_odalys().wishlist.parts.values()[14..]
  tab.click(role(:tab, "Repairs"))
  tab.click("Pack Horn for Odalys")
  expect summary(tab) == "9 of 15, 14.78 kg, $432.69"
  expect owed(tab)[3..] == ["Odalys $23.88", "Lázaro $23.88"]

  // His relay is still the club's, though he renames it.
  tab.reload()
  open_merge(
    tab,
    edited(from_lazaro(), list => change_part(edit list, "Relay", it => it.name = "Relé")),
  )
  expect tab.texts(css(".difference label")) == ["Remove “Horn”", "Change Relay"]
}

fn from_caridad() -> Order {
  edited(my_order(), list => {
    list.remove_repair(repair_called(list, "Stop the overheating"))
    add_repair(edit list, 300, "Caridad", "Change the pump", [("Water pump", 1)])
  })
}

test "a removed repair's pump finishes a new one, its other packs come out, and one Undo reverses it" {
  tab = my_tab()
  open_merge(tab, from_caridad())
  expect result(tab) == []
  tab.click("Caridad")
  expect result(tab) == [
    "6 of 12 repairs complete, 14.1 kg, $389.80",
    "Would be complete: Caridad's “Change the pump”.",
    "Would stop being complete: Caridad's “Stop the overheating”.",
    // A lighter suitcase leaves the others more of the fee.
    "Yusniel from $154.00 to $154.96",
    "Caridad from $194.74 to $165.36",
    "Raúl from $47.52 to $47.76",
    "Odalys from $21.43 to $21.72",
  ]
  tab.click("Merge")
  expect summary(tab) == "6 of 12, 14.1 kg, $389.80" and owed(tab).has("Caridad $165.36")
  packs = ["Water pump", "Fan belts", "Hose clamps"].map(
    name => saved_order(tab).packs_of(part_called(my_order().wishlist, name))
  )
  expect packs == [1, 0, 0]
  tab.click(css(each(".toast button:not([aria-label])", ".tools [aria-label=Undo]")))
  expect saved_order(tab) == my_order() and summary(tab) == "6 of 12, 14.66 kg, $417.69"
}

fn from_marisol() -> Order {
  var order = edited(my_order(), list => {
    change_part(edit list, "Water pump", it => it.cents = 11_000)
    change_part(edit list, "Spark plugs", it => it.pack_size = 8)
  })

  order.trip.budget = 90_000
  order.pack_for([repair_called(order.wishlist, "Replace the clutch")])
  order
}

test "only a copy's parts are offered, Escape asks, and Cancel changes nothing" {
  tab = my_tab()
  open_merge(tab, from_marisol())
  expect lines(tab) == [
    "Change Spark plugs Pieces in a pack: 24 in mine, 8 in the copy",
    "Change Water pump Pack price: $98.00 in mine, $110.00 in the copy",
  ]
  tab.click("Change Water pump")
  expect result(tab)
    == ["6 of 12 repairs complete, 14.66 kg, $429.69", "Caridad from $194.74 to $206.74"]
  tab.click("Change Spark plugs")
  expect result(tab)[1] == "Would stop being complete: Yusniel's “Tune-up”."
  tab.press("escape")
  tab.click("Keep editing")
  expect ticked(tab) == ["Change Spark plugs", "Change Water pump"]
  tab.click("Cancel")
  expect saved_order(tab) == my_order() and tab.count(css("dialog")) == 0
}

test "a merge is priced at my rate of tax, which stays" {
  tab = my_tab()
  set_tax(tab, "6")
  expect summary(tab) == "6 of 12, 14.66 kg, $438.85"
  var theirs =
    edited(my_order(), list => change_part(edit list, "Water pump", it => it.cents = 11_000))
  theirs.trip.tax_rate = 8875
  open_merge(tab, theirs)
  expect lines(tab) == ["Change Water pump Pack price: $98.00 in mine, $110.00 in the copy"]
  tab.click("Change Water pump")
  expect result(tab)
    == ["6 of 12 repairs complete, 14.66 kg, $451.57", "Caridad from $204.21 to $216.93"]
  tab.click("Merge")
  expect saved_order(tab).trip.tax_rate == 6000 and summary(tab) == "6 of 12, 14.66 kg, $451.57"
}

test "Escape closes an offer, or a merge in which nothing is ticked" {
  tab = my_tab()
  open_merge(tab, from_marisol())
  for _ in 0..each(0, 2) { tab.click("Change Water pump") }
  tab.press("escape")
  expect tab.count(css("dialog")) == 0
  open_file(tab, json.encode(from_marisol()))
  expect tab.is_visible("Replace mine")
  tab.press("escape")
  expect saved_order(tab) == my_order() and tab.count(css("dialog")) == 0
}

test "a renamed repair is a change, and one that needs more takes nobody's pieces" {
  tab = my_tab()
  open_merge(tab, edited(my_order(), list => {
    id = repair_called(list, "Cure the misfire")
    var knock = Repair { ..list.repairs[id], title: "Cure the knock", urgency: :off_road }
    knock.needs[part_called(list, "Spark plugs")] = 20
    list.put_repair(id, knock)
    change_part(edit list, "Spark plugs", it => it.name = "Bujías")
  }))

  expect tab.texts(css(".difference > *")) == [
    "Change “Cure the misfire”",
    "1955 Buick Special",
    "Title: Cure the misfire in mine, Cure the knock in the copy",
    "Urgency: Needed soon in mine, Off the road in the copy",
    "Spark plugs: 8 in mine, 20 in the copy",
    "Change Spark plugs",
    "Name: Spark plugs in mine, Bujías in the copy",
  ]
  tab.click("Raúl")
  tab.click("Merge")
  expect summary(tab) == "5 of 12, 14.66 kg, $417.69" and complete(tab).has("Tune-up")
  expect owed(tab).has("Yusniel $201.52") and owed(tab).has("Raúl $0.00")
  expect saved_order(tab).wishlist.parts == my_order().wishlist.parts
}

fn los_clasicos() -> Order {
  var list = Wishlist()
  list.put_car(CarId(701), Car {
    owner: "raul",
    model: "1955 buick special",
    paint: :palm,
    body: :sedan,
  })

  list.put_car(CarId(702), Car { owner: "Peña", model: "Dodge", paint: :mango, body: :pickup })
  for at, name in ["spark plugs", "ignition points", "hose clamps", "fan belts"] {
    list.put_part(PartId(700 + at), Part { name, pack_size: 1, cents: 100, grams: 10 })
  }

  add_repair(edit list, 701, "raul", "cure the misfire", [
    ("spark plugs", 8), ("ignition points", 1),
  ])
  add_repair(edit list, 702, "raul", "Radiator hose", [("hose clamps", 2)])
  add_repair(edit list, 703, "Peña", "New belt", [("fan belts", 1)])
  Order(Trip { ..example.trip, club: "Los Clásicos" }, list)
}

test "an unrelated order is matched by names, and a repair brings its car" {
  tab = my_tab()
  open_merge(tab, los_clasicos())
  expect tab.texts(css(".difference label")).filter(line => line.starts_with("Add"))
    == ["Add “Radiator hose”", "Add the Dodge", "Add “New belt”"]
  tab.click("Add “Radiator hose”")
  tab.click("Add “New belt”")
  expect ticked(tab) == ["Add “Radiator hose”", "Peña", "Add the Dodge", "Add “New belt”"]
  expect tab.texts(css(".follows")) == ["It comes with its ticked repair."]
  tab.click("Merge")
  expect summary(tab) == "8 of 14, 14.66 kg, $417.69"
  expect (saved_order(tab).wishlist.cars.size, saved_order(tab).wishlist.parts.size) == (7, 14)
  expect owed(tab).filter(slip => slip.starts_with("R") or slip.starts_with("r")) == ["Raúl $50.91"]
  expect owed(tab).has("Peña $10.50")
    and saved_order(tab).trip == example.trip
    and kept_in_menu(tab) == []
}

test "the result names each limit that's exceeded, and a total that's just at one isn't" {
  tab = my_tab()
  (cents, grams, warnings) = each(
    (33_031, 12_240, List<Text>()),
    (33_032, 12_240, ["That's $0.01 over the budget of $650.00."]),
    (33_031, 12_241, ["That's 1 g over the weight limit of 23 kg."]),
  )
  open_merge(tab, edited(from_marisol(), list => {
    change_part(edit list, "Water pump", it => (it.cents, it.grams) = (cents, grams))
  }))

  tab.click("Change Water pump")
  expect tab.texts(css(".result .alert")) == warnings
}

test "the result says how a part would be numbered, and when no portion changes" {
  tab = my_tab()
  open_merge(tab, edited(my_order(), list => {
    change_part(edit list, "Spark plugs", it => it.name = "Bujías")
    with_relay(edit list, 100, "Spark plugs", 1500)
    add_repair(edit list, 100, "Odalys", "Tune-up", [("Spark plugs", 1)])
  }))

  tab.click("Odalys")
  expect result(tab) == [
    "6 of 13 repairs complete, 14.66 kg, $417.69",
    "The copy's Spark plugs would be listed as Spark plugs (2), since another part has that name.",
    "No portion would change.",
  ]
}

test "a car's changes are shown, and its portion moves to a new owner" {
  tab = my_tab()
  open_merge(tab, edited(my_order(), list => {
    car = Car { owner: "Ana", model: "Fairlane", paint: :coffee, body: :sedan }
    list.put_car(list.cars_of("Caridad")[0], car)
  }))

  expect tab.texts(css(".difference > *")) == [
    "Change the 1956 Ford Sunliner",
    "Member: Caridad in mine, Ana in the copy",
    "Year and model: 1956 Ford Sunliner in mine, Fairlane in the copy",
    "Body: convertible in mine, sedan in the copy",
    "Paint: flamingo in mine, coffee in the copy",
  ]
  tab.click("Ana")
  expect result(tab)[1..] == ["Caridad from $194.74 to $0.00", "Ana from $0.00 to $194.74"]
}

fn without_caridad() -> Order {
  edited(my_order(), list => list.remove_car(list.cars_of("Caridad")[0]))
}

test "a car that another tab adds during a merge is kept" {
  set_time_limit(2m)
  (tab, other) = (my_tab(), open_tab("/"))
  open_merge(tab, without_caridad())
  other.click("Add a car")
  other.type("Member", "Ana")
  other.type("Year and model", "Dodge")
  other.click("Save")
  expect becomes_true(5s, () => tab.is_visible("Remove the Dodge"))
  tab.click("Caridad")
  tab.click("Merge")
  for _ in 0..2 {
    expect summary(tab) == "4 of 10, 10.2 kg, $291.80"
    expect owed(tab).has("Odalys $75.16") and owed(tab).has("Ana $0.00")
    tab.reload()
  }
}

test "a removed car's repairs show that they go with it" {
  tab = my_tab()
  open_merge(tab, without_caridad())
  tab.click("Remove the 1956 Ford Sunliner")
  expect ticked(tab).size == 4 and tab.is_disabled("Remove “New headlamps”")
  expect tab.texts(css(".follows")) == ["It's removed with its car.", "It's removed with its car."]
  tab.click("Remove the 1956 Ford Sunliner")
  expect ticked(tab) == [] and tab.count(css(".follows")) == 0
}

test "a repair that the copy has moved goes with its removed car, unless it's ticked too" {
  tab = open_tab("/")
  tab.store(:unsent, "order", json.encode(example.example_order()))
  open_merge(tab, edited(example.example_order(), list => {
    id = repair_called(list, "Stop the overheating")
    list.put_repair(id, Repair { ..list.repairs[id], car: list.cars_of("Odalys")[0] })
    list.remove_car(list.cars_of("Caridad")[0])
  }))

  moved = "Change “Stop the overheating”"
  expect tab.texts(css("fieldset", showing: moved)) == [
    "Odalys {moved} 1956 Ford Sunliner Car: Caridad's 1956 Ford Sunliner in mine, another car, Odalys's 1954 Chevrolet 3100, in the copy",
  ]
  tab.click("Remove the 1956 Ford Sunliner")
  expect tab.is_checked("Remove “New headlamps”") and tab.is_disabled("Remove “New headlamps”")
  expect lines(tab)[2].ends_with("in the copy It's removed with its car.")
  expect not tab.is_checked(moved) and tab.is_enabled(moved)
  expect result(tab)[0] == "3 of 10 repairs complete, 7.4 kg, $243.80"
  tab.click(moved)
  expect tab.is_checked(moved) and lines(tab)[2].ends_with("in the copy")
  expect result(tab) == [
    "4 of 11 repairs complete, 11.86 kg, $369.69",
    "Caridad from $160.57 to $0.00",
    "Odalys from $0.00 to $160.57",
  ]
  tab.click("Merge")
  expect summary(tab) == "4 of 11, 11.86 kg, $369.69"
  expect owed(tab) == ["Yusniel $160.07", "Raúl $49.05", "Odalys $160.57", "Lázaro $0.00"]
}

test "another tab's change is shown before anything is merged, even if this tab hadn't heard" {
  (tab, is_heard) = (my_tab(), each(true, false))
  open_merge(tab, without_caridad())
  tab.click("Caridad")
  expect result(tab)[0] == "4 of 10 repairs complete, 10.2 kg, $291.80"
    and dialog_warnings(tab) == []
  var latest = my_order()
  latest.pack_for([repair_called(latest.wishlist, "Replace the clutch")])
  tab.store(:unsent, "order", json.encode(latest), is_heard: is_heard)
  if not is_heard { tab.click("Merge") }
  expect saved_order(tab) == latest
    and result(tab)[0] == "5 of 10 repairs complete, 18.4 kg, $456.80"
  expect dialog_warnings(tab) == [
    "Another tab has changed the order, and nothing has been merged yet. Look over what's shown now.",
  ]
  tab.click("Merge")
  expect summary(tab) == "5 of 10, 18.4 kg, $456.80"
  tab.click(css(".tools [aria-label=Undo]"))
  expect saved_order(tab) == latest
}

test "a car isn't removed with a repair that another tab has added since it was ticked" {
  (tab, is_heard) = (my_tab(), each(true, false))
  open_merge(tab, without_caridad())
  tab.click("Caridad")
  latest =
    edited(my_order(), list => add_repair(edit list, 900, "Caridad", "Belt", [("Fan belts", 1)]))
  tab.store(:unsent, "order", json.encode(latest), is_heard: is_heard)
  if not is_heard { tab.click("Merge") }
  expect ticked(tab) == ["Remove “Stop the overheating”", "Remove “New headlamps”"]
  expect dialog_warnings(tab)[0].contains("The lines that it affected are no longer ticked.")
  tab.click("Merge")
  expect complete(tab).has("Belt") and saved_order(tab).wishlist.repairs.size == 11
}

test "a merge leaves the kept order alone" {
  tab = open_tab("/")
  tab.store(:unsent, "order", json.encode(Shelf { current: my_order(), kept: los_clasicos() }))
  merge_in(tab, from_odalys(), "Odalys")
  expect summary(tab) == "6 of 13, 14.66 kg, $417.69"
  expect json.decode<Shelf>(saved_text(tab)).kept == los_clasicos()
}

test "a link that's opened during a merge waits its turn, and Back declines it" {
  set_time_limit(2m)
  link = link_from(open_tab("/", browser: "sender"))
  tab = my_tab()
  open_merge(tab, from_odalys())
  tab.click("Odalys")
  tab.visit(link)
  wait(1s)
  expect not tab.is_visible("Keep mine") and ticked(tab) == ["Odalys", "Add “Horn”"]
  tab.click("Merge")
  expect becomes_true(5s, () => tab.is_visible("Keep mine"))
  tab.back()
  expect tab.count(css("dialog")) == 0 and summary(tab) == "6 of 13, 14.66 kg, $417.69"
}

// The example, with one more car, whose one repair takes a new part.
fn with_new_car(id: Int, owner: Text, model: Text, part: Part) -> Order {
  edited(example.example_order(), list => {
    list.put_car(CarId(id), Car { owner, model, paint: :palm, body: :sedan })
    list.put_part(PartId(id), part)
    add_repair(edit list, id, owner, "Mend the {model}", [(part.name, 1)])
  })
}

fn my_club_tab() -> BrowserTab {
  tab = open_tab("/")
  tab.click("Trip and limits")
  tab.type("Club", "My club")
  tab.click("Save")
  tab
}

test "three links that are merged in a row are undone one by one" {
  set_time_limit(2m)
  tab = my_club_tab()
  for at, owner in ["Eva", "Ana", "Zoe"] {
    part = Part { name: "Part {at}", pack_size: 1, cents: 100, grams: 10 }
    open_link(tab, link_for(with_new_car(100 + at, owner, "Dodge", part)))
    tab.click(owner)
    tab.click("Merge")
  }

  for repairs in [15, 14, 13] {
    expect score(tab) == "4 of {repairs} repairs complete"
    tab.click(css(".tools [aria-label=Undo]"))
  }

  expect score(tab) == "4 of 12 repairs complete"
}

fn from_eva() -> Order {
  radiator = Part { name: "Radiator", pack_size: 1, cents: 12_000, grams: 4000 }
  with_new_car(100, "Eva", "Ford", radiator)
}

fn from_ana() -> Order {
  radiator = Part { name: "Radiator", pack_size: 1, cents: 20_000, grams: 6000 }
  with_new_car(200, "Ana", "Cadillac", radiator)
}

// Merges Eva's repair and this line of Ana's, renames the radiator, and opens Ana's copy again.
fn after_renaming_radiator(line: Str) -> BrowserTab {
  tab = my_club_tab()
  merge_in(tab, from_eva(), "Eva")
  merge_in(tab, from_ana(), line)
  tab.click(role(:tab, "Parts"))
  tab.click("Edit Radiator")
  tab.type("Name", "Radiator, Ford")
  tab.click("Save")
  tab.click(role(:tab, "Repairs"))
  open_merge(tab, from_ana())
  tab
}

// The lines other than those for Eva's car and repair, which Ana's copy lacks.
fn anas_lines(tab: BrowserTab) -> List<Text> {
  lines(tab).filter(line => not line.starts_with("Remove"))
}

test "two parts of one name are told apart by renaming one before the repair is taken" {
  set_time_limit(2m)
  tab = after_renaming_radiator("Add the Cadillac")
  expect anas_lines(tab) == [
    "Add “Mend the Cadillac” Cadillac · Needed soon · 1 × Radiator Radiator is a new part, at $200.00 and 6 kg for 1.",
  ]
  tab.click("Ana")
  tab.click("Merge")
  tab.click("Pack Mend the Cadillac for Ana")
  expect summary(tab) == "5 of 14, 17.86 kg, $569.69"
  open_merge(tab, from_ana())
  expect anas_lines(tab) == [] and lines(tab).size == 2
}

test "once a ticked repair has taken my part, the two stay one though it's renamed" {
  set_time_limit(2m)
  tab = after_renaming_radiator("Add “Mend the Cadillac”")
  expect anas_lines(tab).size == 1 and anas_lines(tab)[0].starts_with("Change Radiator, Ford ")
  tab.click("Cancel")
  tab.click("Pack Mend the Cadillac for Ana")
  expect summary(tab) == "5 of 14, 15.86 kg, $489.69"
}

test "long names fit a small phone, a tick doesn't move the lines, and Enter doesn't confirm" {
  tab = my_tab()
  tab.resize(340, 1400)
  (owner, title, name) = ("M".repeat(60), "T".repeat(60), "P".repeat(60))
  open_merge(tab, edited(my_order(), list => {
    list.put_car(CarId(100), Car { owner, model: title, paint: :palm, body: :sedan })
    change_part(edit list, "Spark plugs", it => (it.name, it.shop) = (name, name))
    add_repair(edit list, 100, owner, title, [(name, 1)])
  }))

  before = tab.bounding_box(css("fieldset:first-child legend"))
  tab.click(owner)
  expect tab.bounding_box(css("fieldset:first-child legend")) == before
  tab.press("enter")
  expect result(tab).size > 2 and not tab.overflows_horizontally(css("dialog"))
}
