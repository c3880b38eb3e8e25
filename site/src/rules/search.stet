// Chooses the most valuable set of jobs that fits. It's a knapsack with two limits, except that a
// job's cost depends on which others were chosen, since they share packs.

pub data Load { grams: Int = 0, cents: Int = 0 }

pub fn Load.plus(self, other: Load, times: Int = 1) -> Load {
  Load { grams: @grams + other.grams * times, cents: @cents + other.cents * times }
}

fn Load.is_within(self, room: Load) -> Bool { @grams <= room.grams and @cents <= room.cents }

fn Load.is_cheaper(self, other: Load) -> Bool { (@cents, @grams) < (other.cents, other.grams) }

// A part, with the load of one pack and the number of pieces that are already there to be used.
pub data Stock { pack_size: Int, pack: Load, spare: Int }

// `part` is a position in the list of stocks.
pub data Need { part: Int, pieces: Int }
pub data Job { value: Int, needs: List<Need> }

// `jobs` are positions in the list of jobs.
pub data Choice { jobs: List<Int> = [], value: Int = 0, load: Load = Load {} }

// `is_best` is false if the search ran out of steps, so that a better choice may exist.
pub data Found { choice: Choice, is_best: Bool }

// How a job is priced, to decide which to try first. Whole packs make a multipack look too dear,
// and a share of them counts on other jobs that may not fit, so each does better on some lists.
type Pricing = whole_packs | share_of_packs

// A step is the pricing of one job. The first choice that's tried is the greedy one, so even a
// search that's cut short has a good answer. It then has `max_steps` more, with the other pricing.
pub fn best_choice(stocks: [Stock], jobs: [Job], room: Load, max_steps: Int) -> Found {
  worths = jobs.map(job => worth(stocks, job.needs))
  var room_with_spares = room
  for stock in stocks {
    room_with_spares.grams += (stock.spare * stock.pack.grams).ceil_div(stock.pack_size)
    room_with_spares.cents += (stock.spare * stock.pack.cents).ceil_div(stock.pack_size)
  }

  var search = Search { stocks, jobs, worths, room, room_with_spares }
  spare = stocks.map(stock => stock.spare)
  for pricing in Pricing.all {
    (search.pricing, search.steps_left, search.was_cut_short) = (pricing, max_steps, false)
    search.explore(Choice {}, spare, List.filled_by(jobs.size, job => job))
    if not search.was_cut_short { break }
  }

  Found { choice: search.best, is_best: not search.was_cut_short }
}

// The load of these pieces if they could be bought singly, rounded down.
fn worth(stocks: [Stock], needs: [Need]) -> Load {
  Load {
    grams: needs.sum(
      need => need.pieces * stocks[need.part].pack.grams / stocks[need.part].pack_size
    ),
    cents: needs.sum(
      need => need.pieces * stocks[need.part].pack.cents / stocks[need.part].pack_size
    ),
  }
}

type Search {
  stocks: [Stock],
  jobs: [Job],
  worths: List<Load>,
  room: Load,
  room_with_spares: Load,  // The room, plus the worth of the pieces that were spare at the start.
  pricing: Pricing = :whole_packs,
  steps_left: Int = 0,
  was_cut_short: Bool = false,
  best: Choice = Choice {},
}

// Tries each way to add some of the `open` jobs to `chosen`, which has left `spare` pieces over.
fn Search.explore(edit self, chosen: Choice, spare: [Int], open: [Int]) {
  if @beats_best(chosen.value, chosen.load) { @best = chosen }
  @steps_left -= open.size
  candidates = @best_buys(chosen, spare, open)
  for at, job in candidates {
    if not @beats_best(@value_ceiling(chosen, candidates[at..]), chosen.load) { return }
    if at > 0 and @steps_left < 0 {
      @was_cut_short = true
      return
    }

    load = chosen.load.plus(@extra_load(job, spare))
    next = Choice { jobs: (copy chosen.jobs) + [job], value: chosen.value + @jobs[job].value, load }
    @explore(next, @spare_after(job, spare), candidates[at + 1..])
  }
}

fn Search.beats_best(self, value: Int, load: Load) -> Bool {
  value > @best.value or (value == @best.value and load.is_cheaper(@best.load))
}

// The open jobs that still fit, beginning with those that use the least room for their value.
fn Search.best_buys(self, chosen: Choice, spare: [Int], open: [Int]) -> List<Int> {
  left = @room.plus(chosen.load, times: -1)
  fitting = open.filter(job => @extra_load(job, spare).is_within(left))
  wanted = @pieces_wanted(fitting)
  var buys = List<(Int, F64)>()
  for job in fitting {
    price = match @pricing {
      :whole_packs => @extra_load(job, spare)
      :share_of_packs => @share_of_load(job, spare, wanted)
    }

    burden = F64(price.grams) / F64(left.grams + 1) + F64(price.cents) / F64(left.cents + 1)
    buys.push((job, burden / F64(@jobs[job].value)))
  }

  buys.sort_with((a, b) => a.1 < b.1)
  buys.map(buy => buy.0)
}

// A value that no choice can exceed if it adds some of these jobs to `chosen`. Even without a piece
// wasted, only so many of the lightest would fit, and only so many of the cheapest.
fn Search.value_ceiling(self, chosen: Choice, open: [Int]) -> Int {
  var left = @room_with_spares
  for job in chosen.jobs { left = left.plus(@worths[job], times: -1) }
  by_weight = count_within(open.map(job => @worths[job].grams), left.grams)
  by_price = count_within(open.map(job => @worths[job].cents), left.cents)
  values = open.map(job => @jobs[job].value).sorted_by(value => -value)
  chosen.value + values[..min(by_weight, by_price)].sum()
}

// The most of these amounts that can be taken without passing the limit.
fn count_within(amounts: [Int], limit: Int) -> Int {
  var total = 0
  for count, amount in amounts.sorted() {
    total += amount
    if total > limit { return count }
  }

  amounts.size
}

fn Search.packs_to_add(self, need: Need, spare: [Int]) -> Int {
  max(0, need.pieces - spare[need.part]).ceil_div(@stocks[need.part].pack_size)
}

fn Search.extra_load(self, job: Int, spare: [Int]) -> Load {
  var load = Load {}
  for need in @jobs[job].needs {
    load = load.plus(@stocks[need.part].pack, times: @packs_to_add(need, spare))
  }

  load
}

// How many pieces of each part these jobs take between them.
fn Search.pieces_wanted(self, jobs: [Int]) -> List<Int> {
  var wanted = List.filled(@stocks.size, 0)
  for job in jobs {
    for need in @jobs[job].needs { wanted[need.part] += need.pieces }
  }

  wanted
}

// The job's share of its extra load, if the rest of each pack goes to the other jobs that want it.
fn Search.share_of_load(self, job: Int, spare: [Int], wanted: [Int]) -> Load {
  var load = Load {}
  for need in @jobs[job].needs {
    (stock, packs) = (@stocks[need.part], @packs_to_add(need, spare))
    if packs == 0 { continue }
    mine = need.pieces - spare[need.part]
    used = min(packs * stock.pack_size, wanted[need.part] - spare[need.part])
    load.grams += packs * stock.pack.grams * mine / used
    load.cents += packs * stock.pack.cents * mine / used
  }

  load
}

fn Search.spare_after(self, job: Int, spare: [Int]) -> List<Int> {
  var after: List<Int> = copy spare
  for need in @jobs[job].needs {
    after[need.part] += @packs_to_add(need, spare) * @stocks[need.part].pack_size - need.pieces
  }

  after
}
