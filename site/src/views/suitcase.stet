// The open suitcase. Each part's area is its weight, and its colors are the cars that it's for.
import ../club
import ../rules/outlook
import ../rules/totals
import ../rules/wishlist { PartId }
import ../tiles { Rect }
import ../words { weight }

// The lining's proportions, which the style sheet has too.
const width = 100.0
const height = 70.0

pub view Suitcase() {
  live order = club.current
  live packed = club.list.parts.keys()
    .filter(part => @order.packs_of(part) > 0)
    .sorted_by(part => -grams_of(part))
  live room = max(@order.trip.max_grams - @order.trip.case_grams, 1)
  live fullness = min(1.0, F64(totals.parts_grams(@order)) / F64(@room))
  live places = tiles.cut(
    Rect { x: 0.0, y: 0.0, width, height: height * @fullness },
    @packed.map(part => grams_of(part)),
  )

  <figure>
    <div class="case" class.overweight={totals.grams(@order) > @order.trip.max_grams}>
      <span class="tag" aria-hidden="true">"HAV"</span>
      <div class="lining">
        if @packed.is_empty() { <p>"Nothing is packed yet."</p> }
        for i, part in @packed key part { <Tile part={part} place={@places[i]}/> }
      </div>
    </div>
    <figcaption>"Sized by weight and colored by car. Stripes are spare pieces."</figcaption>
  </figure>
}

fn grams_of(part: PartId) -> Int { club.current.packs_of(part) * club.list.parts[part].grams }

view Tile(part: PartId, place: Rect) {
  live spare = club.current.spare_pieces(part)

  <div
    class="tile"
    role="img"
    aria-label={describe(part)}
    data-tip={describe(part)}
    style.left="{place.x}%"
    style.width="{place.width}%"
    style.bottom="{100.0 * place.y / height}%"
    style.height="{100.0 * place.height / height}%"
  >
    for repair in outlook.users(club.current, part) key repair {
      <i
        class="paint-{club.list.car_of(repair).paint.name}"
        style.flex-grow="{club.list.need(repair, part)}"
      ></i>
    }
    if @spare > 0 { <i class="spare" style.flex-grow="{@spare}"></i> }
    <span>{club.list.parts[part].name}</span>
  </div>
}

fn describe(part: PartId) -> Text {
  var shares = outlook.users(club.current, part).map(repair => {
    "{club.list.need(repair, part)} for {club.list.car_of(repair).owner}"
  })

  spare = club.current.spare_pieces(part)
  if spare > 0 { shares.push("{spare} spare") }
  "{club.list.parts[part].name}, {weight(grams_of(part))}: {shares.join(", ")}"
}
