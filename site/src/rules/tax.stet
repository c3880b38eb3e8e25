// The shops' sales tax.

// A rate counts thousandths of a percent, so 6.5% is 6500.
pub type TaxRate = Int where 0 <= it <= 25_000

const hundred_percent = 100_000

// The tax on a price, to the nearest cent, with half a cent going up.
pub fn on_price(cents: Int, rate: TaxRate) -> Int {
  require cents >= 0
  claim result == due(cents, rate)

  cents.mul_div(rate, hundred_percent, :half_up) else never
}

// The claims use this in place of the function above, so that a slip in it is caught.
pub spec fn due(cents: Int, rate: Int) -> Int { (cents * rate + 50_000) / 100_000 }

// Whether the amount is less than a cent from the exact tax on this price.
pub spec fn is_near(amount: Int, cents: Int, rate: Int) -> Bool {
  (amount - 1) * 100_000 < cents * rate < (amount + 1) * 100_000
}

// The highest price that this money covers, together with its tax. It's negative if the money is.
pub fn price_within(money: Int, rate: TaxRate) -> Int {
  claim every cents: Size { (cents <= result) == (cents + due(cents, rate) <= money) }

  // Anything under half a cent too much is rounded away.
  (money * hundred_percent + hundred_percent / 2 - 1).floor_div(hundred_percent + rate)
}

// Divides the tax on the sum of these prices. Rounding each price's own tax could gain or lose some
// cents, so each is rounded down, and the odd cents go to those that lost the most by that.
pub fn shares(prices: [Int], rate: TaxRate) -> List<Int> {
  proved require prices.all(cents => cents >= 0)
  claim result.size == prices.size and result.sum() == due(prices.sum(), rate)
  claim every i in 0..prices.size { is_near(result[i], prices[i], rate) }
  claim if prices.sum(cents => due(cents, rate)) == due(prices.sum(), rate) {
    every i in 0..prices.size { result[i] == due(prices[i], rate) }
  }

  var taxes = prices.map(cents => rounded_down(cents, rate))
  var lost = prices.map(cents => fraction(cents, rate))
  proof nothing_else_is_lost(prices, rate, taxes, lost)
  total = on_price(prices.sum(), rate)
  while taxes.sum() < total {
    invariant taxes.size == prices.size and lost.size == prices.size and taxes.sum() <= total
    invariant lost.sum() == prices.sum() * rate - taxes.sum() * hundred_percent
    invariant every i in 0..prices.size {
      lost[i] == prices[i] * rate - taxes[i] * hundred_percent
        and is_near(taxes[i], prices[i], rate)
    }

    invariant every a in lost {
      every b in lost { a - b <= hundred_percent }
    }

    most = lost.find(lost.max() else never) else never
    taxes[most] += 1
    lost[most] -= hundred_percent
  }

  taxes
}

fn rounded_down(cents: Int, rate: TaxRate) -> Int {
  require cents >= 0
  claim result == cents * rate / hundred_percent

  cents.mul_div(rate, hundred_percent, :floor) else never
}

// What rounding down leaves out, in 100,000ths of a cent.
fn fraction(cents: Int, rate: TaxRate) -> Int {
  claim result == cents * rate % hundred_percent

  Int(i128(cents) * rate % hundred_percent)
}

proof fn nothing_else_is_lost(prices: [Int], rate: Int, taxes: [Int], lost: [Int]) {
  require taxes.size == prices.size and lost.size == prices.size
  require every i in 0..prices.size { lost[i] == prices[i] * rate - taxes[i] * hundred_percent }
  claim lost.sum() == prices.sum() * rate - taxes.sum() * hundred_percent

  if not prices.is_empty() {
    nothing_else_is_lost(prices[1..], rate, taxes[1..], lost[1..])
  }
}

expect [on_price(16_500, 6500), on_price(16_499, 6500), on_price(16_500, 0)] == [1073, 1072, 0]
expect [price_within(17_573, 6500), price_within(17_572, 6500)] == [16_500, 16_499]
expect [price_within(0, 25_000), price_within(-1, 25_000)] == [0, -1]
