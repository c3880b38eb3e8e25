// A small club that the rules' tests share.
import random
import ./order { Order, Trip }
import ./wishlist { Car, CarId, Part, PartId, Pieces, Repair, RepairId, Urgency, Wishlist }

pub const chevy = CarId(1)
pub const ford = CarId(2)

pub const plugs = PartId(1)  // 10 for $30, 500 g.
pub const pump = PartId(2)   // 1 for $50, 2 kg.

pub const chevy_tune_up = RepairId(1)  // It takes 6 plugs, and can wait.
pub const ford_tune_up = RepairId(2)   // It takes 8 plugs, and is needed soon.
pub const ford_overhaul = RepairId(3)  // It takes 2 plugs and the pump, and is off the road.

pub fn car_owned_by(owner: Str) -> Car { Car { owner, model: "Car", paint: :cherry, body: :sedan } }

pub fn repair_of(car: CarId, urgency: Urgency, take needs: List<(PartId, Pieces)>) -> Repair {
  Repair { car, title: "Repair", urgency, needs: Map.of_pairs(needs) }
}

pub fn small_wishlist() -> Wishlist {
  var list = Wishlist()
  list.put_car(chevy, car_owned_by("Ana"))
  list.put_car(ford, car_owned_by("Raúl"))
  list.put_part(plugs, Part { name: "Plugs", pack_size: 10, cents: 3000, grams: 500 })
  list.put_part(pump, Part { name: "Pump", pack_size: 1, cents: 5000, grams: 2000 })
  list.put_repair(chevy_tune_up, repair_of(chevy, :can_wait, [(plugs, 6)]))
  list.put_repair(ford_tune_up, repair_of(ford, :soon, [(plugs, 8)]))
  list.put_repair(ford_overhaul, repair_of(ford, :off_road, [(plugs, 2), (pump, 1)]))
  list
}

// The case weighs 1 kg and may weigh 10 kg. The budget is $200, and the fee is $20.
pub const small_trip = Trip {
  club: "Club",
  traveler: "Eva",
  max_grams: 10_000,
  case_grams: 1000,
  budget: 20_000,
  fee: 2000,
}

pub fn small_order() -> Order { Order(small_trip, small_wishlist()) }

// A club of three members and four cars whose repairs overlap, with a few packs already in the
// case.
pub fn random_order(seed: u32, repair_count: Int, part_count: Int = 6) -> Order {
  var rng = random.new(seed), list = Wishlist()
  for id in 0..4 { list.put_car(CarId(id), car_owned_by("Member {id % 3}")) }
  for id in 0..part_count {
    (pack_size, cents, grams) = (1 + rng.below(8), rng.below(5000), 1 + rng.below(2000))
    list.put_part(PartId(id), Part { name: "Part {id}", pack_size, cents, grams })
  }

  for id in 0..repair_count {
    needs = List<(PartId, Pieces)>.filled_by(
      1 + rng.below(3),
      _ => (PartId(rng.below(part_count)), 1 + rng.below(5)),
    )
    list.put_repair(RepairId(id), repair_of(CarId(rng.below(4)), Urgency.all[rng.below(3)], needs))
  }

  max_grams = 2000 + rng.below(1 + 1500 * repair_count)
  budget = 1000 + rng.below(1 + 5000 * repair_count)
  var order = Order(Trip { ..small_trip, max_grams, budget }, list)
  for _ in 0..rng.below(4) { order.add_pack(PartId(rng.below(part_count))) }
  order
}

// A club with far too many repairs for the search to finish, about a third of which fit.
pub fn long_order(seed: u32) -> Order {
  var order = random_order(seed, 120, part_count: 150)
  (order.trip.max_grams, order.trip.budget) = (32_000, 90_000)
  order
}
