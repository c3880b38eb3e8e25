import json
import test_tabs { BrowserTab, css, open_tab, role }
import ../reading { gauges, owed, score, set_tax }
import ../rules/fixtures { chevy, ford, repair_of, small_trip, small_wishlist }
import ../rules/order { Order, Trip }
import ../rules/wishlist { Part, PartId, RepairId }

with test_tabs

test "the buying list has what's packed, shop by shop" {
  tab = open_tab("/")
  tab.click("Pack Yearly service for Raúl")
  tab.click(role(:tab, "Buy and pay"))
  expect tab.texts(css("tbody tr:has(.to-buy)")) == [
    "Brake master cylinder for Yusniel 1 Classic parts by mail 2.1 kg $64.50",
    "Water pump for Caridad 1 Classic parts by mail 3.9 kg $98.00",
    "Wheel cylinder kits for Yusniel 1 pack of 8 Classic parts by mail 400 g $36.00",
    "Hose clamps for Caridad and Raúl 2 packs of 10 Hardware store 400 g $17.98",
    "Fan belts for Caridad 1 pack of 2 Hialeah Auto Supply 360 g $18.90",
    "Fuel filters for Raúl 1 pack of 5 Hialeah Auto Supply 250 g $12.75",
    "Ignition points for Yusniel and Raúl 1 pack of 3 Hialeah Auto Supply 150 g $25.50",
    "Spark plugs for Yusniel and Raúl 1 pack of 24 Hialeah Auto Supply 1.25 kg $52.80",
  ]
  expect tab.texts(css(".spending div"))
    == ["Parts, weighing 8.81 kg $326.43", "Baggage fee $65.00", "Total spent $391.43"]
}

test "each member's slip has their share of the packs and the fee" {
  tab = open_tab("/")
  tab.click(role(:tab, "Buy and pay"))

  // Raúl takes 8 of the 14 plugs that are used and half the points, which is 789 g of 8,360 g.
  expect tab.texts(css(".slip", showing: "Raúl")) == [
    "Raúl 8 × Spark plugs $30.17 1 × Ignition points $12.75 Baggage fee for 789 g $6.13 To pay $49.05",
  ]
  expect tab.texts(css(".slip .total dd")) == ["$160.07", "$160.57", "$49.05", "$0.00", "$0.00"]
  expect tab.texts(css(".tally")) == ["The portions add up to $369.69."]
}

test "a part for an unfinished repair is charged to whoever asked for it" {
  tab = open_tab("/")
  tab.click(role(:tab, "Parts"))
  tab.click("Add a pack of Carburetor rebuild kit")
  tab.click(role(:tab, "Buy and pay"))
  expect tab.texts(css(".slip", showing: "Lázaro")) == [
    "Lázaro Carburetor rebuild kit, for an unfinished repair $44.50 Baggage fee for 300 g $2.25 To pay $46.75",
  ]
}

test "printing from any screen gives just the papers, which warn of a broken limit" {
  tab = open_tab("/")
  tab.click("Pack Replace the clutch for Odalys")
  tab.click("Pack Charge the battery for Lázaro")
  expect not tab.is_visible("Buying list for Marisol") and tab.is_visible("What to pack next")
  tab.set_printing(true)
  expect tab.is_visible("Buying list for Marisol") and not tab.is_visible("What to pack next")
  expect tab.count(css(".to-buy")) == 9 and tab.count(css(".slip")) == 5
  expect tab.is_visible("This order is over its weight or money limit.")
}

test "a long buying list has all its rows on one page" {
  var list = small_wishlist()
  for id in 10..40 {
    list.put_part(PartId(id), Part { name: "Bolt {id}", pack_size: 1, cents: 10, grams: 5 })
    list.put_repair(RepairId(id), repair_of(chevy, :soon, [(PartId(id), 1)]))
  }

  var long = Order(small_trip, list)
  long.pack_for(list.repairs.keys())
  tab = open_tab("/")
  tab.store(:unsent, "order", json.encode(long))
  tab.click(role(:tab, "Buy and pay"))
  expect tab.count(css("main .to-buy")) == 32
  expect tab.count(css(".print-only .to-buy")) == 32
}

test "the largest numbers that the forms take still give a bill, at every visit" {
  var list = small_wishlist()
  for id in 10..30 {
    part = Part { name: "Engine {id}", pack_size: 1, cents: 10_000_000, grams: 1_000_000 }
    list.put_part(PartId(id), part)
    list.put_repair(RepairId(id), repair_of(chevy, :soon, [(PartId(id), 9999)]))
    list.put_repair(RepairId(-id), repair_of(ford, :soon, [(PartId(id), 3333)]))
  }

  (tax_rate, ana, raul) = each(
    (0, "$19,998,074,999.99", "$6,666,025,000.00"),
    (25_000, "$24,997,574,999.99", "$8,332,525,000.00"),
  )
  var huge = Order(Trip { ..small_trip, budget: 10_000_000, fee: 9_999_999, tax_rate }, list)
  huge.pack_for(list.repairs.keys().filter(id => Int(id).abs() >= 10))
  tab = open_tab("/")
  tab.store(:unsent, "order", json.encode(huge))
  tab.reload()
  tab.click(role(:tab, "Buy and pay"))
  expect tab.texts(css(".slip .total dd")) == [ana, raul]
}

test "a saved order that spells a member two ways gives them one slip" {
  var packed = Order(small_trip, small_wishlist())
  packed.pack_for(packed.waiting())
  tab = open_tab("/")
  tab.store(:unsent, "order", json.encode(packed).replace("Raúl", "ana"))
  tab.click(role(:tab, "Buy and pay"))
  expect tab.texts(css(".slip h3")) == ["Ana"]
  expect tab.texts(css(".slip .total dd")) == ["$130.00"]
}

test "the papers warn of packs that finish nothing, above the buying list, while there are any" {
  is_printed = each(false, true)
  tab = open_tab("/")
  tab.click(role(:tab, "Parts"))
  tab.click("Add a pack of Fuel pump")
  expect warnings(tab, is_printed)
    == ["1 pack of Fuel pump finishes nothing. The members who are waiting for it pay for it."]

  // The first pack of plugs finishes two repairs, and the second none.
  tab.click("Add a pack of Spark plugs")
  expect warnings(tab, is_printed) == [
    "1 pack of Spark plugs and 1 pack of Fuel pump finish nothing. The members who are waiting for them pay for them.",
  ]
  tab.click("Take out packs that finish nothing")
  expect warnings(tab, is_printed) == []
}

// Reads what stands between the buying list's heading and its table, and goes back to the parts.
fn warnings(tab: BrowserTab, is_printed: Bool) -> List<Text> {
  if is_printed { tab.set_printing(true) } else { tab.click(role(:tab, "Buy and pay")) }
  found = tab.texts(css(".paper > header + .alert"))
  if is_printed { tab.set_printing(false) } else { tab.click(role(:tab, "Parts")) }
  found
}

test "the buying list has the tax between the parts and the fee, on the screen and in print" {
  set_time_limit(2m)
  tab = open_tab("/")
  set_tax(tab, "6")
  expect score(tab) == "4 of 12 repairs complete"
  expect gauges(tab) == ["11.86 kg of 23 kg", "$387.97 of $650.00"]
  if each(false, true) { tab.set_printing(true) } else { tab.click(role(:tab, "Buy and pay")) }
  expect tab.texts(css(".spending div")) == [
    "Parts, weighing 8.36 kg $304.69",
    "Sales tax at 6% $18.28",
    "Baggage fee $65.00",
    "Total spent $387.97",
  ]
  expect tab.texts(css("tbody tr:has(.to-buy)")).last()
    == "Spark plugs for Yusniel and Raúl 1 pack of 24 Hialeah Auto Supply 1.25 kg $52.80"
}

test "each slip with parts has its tax above the fee, and one Undo takes every tax line away" {
  tab = open_tab("/")
  set_tax(tab, "6")
  expect owed(tab)
    == ["Yusniel $168.22", "Caridad $168.12", "Raúl $51.63", "Odalys $0.00", "Lázaro $0.00"]
  expect tab.texts(css(".slip dl > div", showing: "Sales tax"))
    == ["Sales tax at 6% $8.15", "Sales tax at 6% $7.55", "Sales tax at 6% $2.58"]
  expect tab.texts(css(".slip"))[2..4] == [
    "Raúl 8 × Spark plugs $30.17 1 × Ignition points $12.75 Sales tax at 6% $2.58 Baggage fee for 789 g $6.13 To pay $51.63",
    "Odalys Baggage fee for 0 g $0.00 To pay $0.00",
  ]
  expect tab.texts(css(".tally")) == ["The portions add up to $387.97."]
  tab.click("Undo")
  expect gauges(tab)[1] == "$369.69 of $650.00" and not tab.screen().contains("Sales tax")
}

test "an empty suitcase has no tax, and half a cent goes up" {
  tab = open_tab("/")
  set_tax(tab, "6.50")
  tab.click("More")
  tab.click("Empty the suitcase")
  expect gauges(tab)[1] == "$0.00 of $650.00"
  tab.click("Pack Replace the clutch for Odalys")
  expect owed(tab).filter(slip => not slip.ends_with("$0.00")) == ["Odalys $240.73"]
  expect tab.texts(css(".sums > div", showing: "Sales tax"))
    == ["Sales tax at 6.5% $10.73", "Sales tax at 6.5% $10.73"]
  expect tab.texts(css(".spending .total")) == ["Total spent $240.73"]
}
