// The made-up club that a first visit shows.
import ./rules/order { Order, Trip }
import ./rules/wishlist { Car, CarId, Part, PartId, Pieces, Repair, RepairId, Urgency, Wishlist }

table Model  | owner: Str | model: Str                | paint: wishlist.Paint | body: wishlist.Body {
  bel_air    | "Yusniel"  | "1957 Chevrolet Bel Air"  | :turquoise            | :sedan
  sunliner   | "Caridad"  | "1956 Ford Sunliner"      | :flamingo             | :convertible
  special    | "Raúl"     | "1955 Buick Special"      | :cherry               | :sedan
  truck      | "Odalys"   | "1954 Chevrolet 3100"     | :palm                 | :pickup
  plymouth   | "Lázaro"   | "1958 Plymouth Belvedere" | :mango                | :convertible
  oldsmobile | "Raúl"     | "1953 Oldsmobile 88"      | :cobalt               | :sedan
}

table Item | label: Str | pack_size: Pieces | cents: wishlist.Cents | grams: wishlist.Grams
    | shop: Str {
  plugs      | "Spark plugs"            | 24 | 5280   | 1250 | "Hialeah Auto Supply"
  points     | "Ignition points"        | 3  | 2550   | 150  | "Hialeah Auto Supply"
  belts      | "Fan belts"              | 2  | 1890   | 360  | "Hialeah Auto Supply"
  filters    | "Fuel filters"           | 5  | 1275   | 250  | "Hialeah Auto Supply"
  lamps      | "Sealed-beam headlamps"  | 4  | 4800   | 2800 | "Hialeah Auto Supply"
  alternator | "Alternator"             | 1  | 8900   | 4900 | "Hialeah Auto Supply"
  clamps     | "Hose clamps"            | 10 | 899    | 200  | "Hardware store"
  master     | "Brake master cylinder"  | 1  | 6450   | 2100 | "Classic parts by mail"
  seals      | "Wheel cylinder kits"    | 8  | 3600   | 400  | "Classic parts by mail"
  shoes      | "Brake shoes"            | 4  | 4200   | 3200 | "Classic parts by mail"
  water_pump | "Water pump"             | 1  | 9800   | 3900 | "Classic parts by mail"
  fuel_pump  | "Fuel pump"              | 1  | 5600   | 1100 | "Classic parts by mail"
  clutch     | "Clutch kit"             | 1  | 16_500 | 8200 | "Classic parts by mail"
  carburetor | "Carburetor rebuild kit" | 1  | 4450   | 300  | "Classic parts by mail"
}

pub const trip = Trip {
  club: "Amigos del Almendrón",
  traveler: "Marisol",
  max_grams: 23_000,
  case_grams: 3500,
  budget: 65_000,
  fee: 6500,
}

pub fn example_order() -> Order {
  var list = Wishlist()
  for car in Model.all {
    list.put_car(CarId(Int(car)), Car {
      owner: car.owner,
      model: car.model,
      paint: car.paint,
      body: car.body,
    })
  }

  for item in Item.all {
    part = Part {
      name: item.label,
      pack_size: item.pack_size,
      cents: item.cents,
      grams: item.grams,
      shop: item.shop,
    }

    list.put_part(PartId(Int(item)), part) catch _ { panic("each part has its own name") }
  }

  add_repairs(edit list) catch _ { panic("the example's repairs name its own cars and parts") }
  var order = Order(trip, list)
  order.pack_for([RepairId(0), RepairId(1), RepairId(2)])
  order
}

fn add_repairs(edit list: Wishlist) {
  add(edit list, :bel_air, "Rebuild the brakes", :off_road, [(:master, 1), (:seals, 4)])
  add(edit list, :bel_air, "Tune-up", :can_wait, [(:plugs, 6), (:points, 1)])
  add(edit list, :sunliner, "Stop the overheating", :soon, [
    (:water_pump, 1), (:belts, 1), (:clamps, 4),
  ])
  add(edit list, :sunliner, "New headlamps", :can_wait, [(:lamps, 2)])
  add(edit list, :special, "Fix the fuel supply", :off_road, [
    (:fuel_pump, 1), (:filters, 2), (:clamps, 4),
  ])
  add(edit list, :special, "Cure the misfire", :soon, [(:plugs, 8), (:points, 1)])
  add(edit list, :truck, "Replace the clutch", :off_road, [(:clutch, 1)])
  add(edit list, :truck, "Left headlamp", :soon, [(:lamps, 1)])
  add(edit list, :plymouth, "Charge the battery", :soon, [(:alternator, 1), (:belts, 1)])
  add(edit list, :plymouth, "Smooth the idle", :can_wait, [
    (:carburetor, 1), (:filters, 1), (:plugs, 8),
  ])
  add(edit list, :oldsmobile, "Reline the front brakes", :soon, [(:shoes, 4), (:seals, 2)])
  add(edit list, :oldsmobile, "Yearly service", :can_wait, [
    (:plugs, 8), (:filters, 1), (:clamps, 8),
  ])
}

fn add(edit list: Wishlist, car: Model, title: Str, urgency: Urgency, items: [(Item, Pieces)]) {
  needs = Map.of(items, ((item, pieces)) => (PartId(Int(item)), pieces))
  list.put_repair(RepairId(list.repairs.size), Repair {
    car: CarId(Int(car)),
    title,
    urgency,
    needs,
  })
}
