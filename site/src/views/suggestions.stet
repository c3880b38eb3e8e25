// What to pack next, and whether it would pay to start again.
import icons { Icon }
import ../club
import ../rules/order { Order }
import ../rules/outlook
import ../rules/suggest { Goal, Suggestion }
import ../rules/totals
import ../rules/wishlist { PartId, RepairId }
import ../words { money, weight }

const cut_short = "With a list this long, a better mix may exist."

var goal = Goal.most_repairs

pub view Suggestions() {
  live additions = suggest.additions(club.current, @goal)
  live fresh = suggest.fresh_start(@additions?.after else club.current, @goal)

  <div class="suggestions" tabindex="-1">
    <header>
      <h2><Icon name={icons.lightbulb}/>"What to pack next"</h2>
      <div class="segmented" role="group" aria-label="Aim for">
        for choice in Goal.all {
          <button aria-pressed={@goal == choice} on.click={@goal = choice}>{choice.label}</button>
        }
      </div>
    </header>
    if @additions is some(found) {
      <Additions found={found}/>
    } else {
      <p class="verdict">{why_nothing()}</p>
    }
    match @fresh {
      :offer(found) => <FreshStart found={found}/>
      :no_better => {}
      :unsure => <footer class="fresh">
        <p>"Repacking from empty found nothing better. {cut_short}"</p>
      </footer>
    }
  </div>
}

fn why_nothing() -> Str {
  if totals.is_empty(club.current) { return "No repair fits within the trip's limits." }
  if not totals.fits(club.current) {
    return "The suitcase is over a limit, so something has to come out."
  }

  if club.current.waiting().is_empty() { return "Every repair is complete. ¡Buen viaje!" }
  "No other whole repair fits in what's left."
}

view Additions(found: Suggestion) {
  live gained = outlook.gained(club.current, found.after)

  <div class="additions">
    <p class="verdict">
      <b>{@gained.size.with_noun("more repair fits.", "more repairs fit.")}</b>
      if not found.is_best { " {cut_short}" }
    </p>
    <Chips repairs={@gained}/>
    <ul class="packs" aria-label="Packs to add">
      for id, part in club.list.parts key id {
        added = found.after.packs_of(id) - club.current.packs_of(id)
        if added > 0 {
          <li>
            "{words.packs(added, part.pack_size)} × {part.name}"
            <Sharers after={found.after} part={id}/>
          </li>
        }
      }
    </ul>
    <footer>
      <p>"That brings the suitcase to {totals_of(found.after)}."</p>
      <button class="primary" on.click={club.accept(found)}>"Pack these"</button>
    </footer>
  </div>
}

view Sharers(after: Order, part: PartId) {
  live cars = outlook.cars_sharing(after, part)

  if @cars > 1 { <small>" shared by {@cars} cars"</small> }
}

view FreshStart(found: Suggestion) {
  live dropped = outlook.gained(found.after, club.current)

  live urgent = found.after.complete.count(repair => club.list.repairs[repair].urgency == :off_road)

  <footer class="fresh">
    <p>
      <b>"Repacking from empty completes {found.after.complete.size} in all,"</b>
      " {@urgent} marked off the road, at {totals_of(found.after)}."
      if not @dropped.is_empty() { " It leaves out {words.repairs(club.list, @dropped)}." }
      if not found.is_best { " {cut_short}" }
    </p>
    <button on.click={club.accept(found)}>"Repack"</button>
  </footer>
}

view Chips(repairs: [RepairId]) {
  <ul class="gains" aria-label="Repairs that this completes">
    for repair in repairs key repair {
      car = club.list.car_of(repair)
      <li class="paint-{car.paint.name}">
        {club.list.repairs[repair].title}<small>" {car.owner}"</small>
      </li>
    }
  </ul>
}

fn totals_of(after: Order) -> Text {
  "{weight(totals.grams(after))} and {money(totals.spent(after))}"
}
