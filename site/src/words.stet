// How amounts and lists are written on the page. Nothing is rounded, so the figures add up.
import ./rules/tax { TaxRate }
import ./rules/wishlist { RepairId, Wishlist }

pub type Dollars = Decimal(2)
pub type Kilos = Decimal(3)
pub type Percent = Decimal(3)

pub fn money(cents: Int) -> Text { "${Dollars.units(cents).text().with_commas()}" }

pub fn weight(grams: Int) -> Text {
  if grams < 1000 { "{grams} g" } else { "{Kilos.units(grams).text().without_trailing_zeros()} kg" }
}

pub fn percent(rate: TaxRate) -> Text { Percent.units(rate).text().without_trailing_zeros() }

pub fn sales_tax(rate: TaxRate) -> Text { "Sales tax at {percent(rate)}%" }

pub fn packs(count: Int, pack_size: Int) -> Text {
  if pack_size == 1 { "{count}" } else { "{count.with_noun("pack", "packs")} of {pack_size}" }
}

pub fn listed(names: [Text]) -> Text {
  if names.size < 2 { return names.join("") }
  "{names[..names.size - 1].join(", ")} and {names[names.size - 1]}"
}

pub fn repairs(list: Wishlist, ids: [RepairId]) -> Text {
  listed(ids.map(id => "{list.car_of(id).owner}'s “{list.repairs[id].title}”"))
}

expect money(123_405) == "$1,234.05"
expect [weight(999), weight(20_000), weight(1050)] == ["999 g", "20 kg", "1.05 kg"]
expect [percent(0), percent(1), percent(6500), percent(20_000)] == ["0", "0.001", "6.5", "20"]
expect [listed(["Ana"]), listed(["Ana", "Eva", "Raúl"])] == ["Ana", "Ana, Eva and Raúl"]
