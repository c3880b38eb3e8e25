// Each car with its repairs, and how near each one is to being complete.
import icons { Icon }
import ../club
import ../forms/car_form { CarForm }
import ../forms/repair_form { RepairForm }
import ../rules/outlook { Supply }
import ../rules/wishlist { Car, CarId, Repair, RepairId }
import ../words { listed, money, weight }
import ./car_picture { CarPicture }

pub view Repairs() {
  var is_adding = false

  if club.list.cars.is_empty() {
    <div class="empty">
      <Icon name={icons.car}/>
      <h2>"No cars yet"</h2>
      <p>"Add a member's car, and then list the repairs that it needs."</p>
    </div>
  }
  <div class="cars">
    for id, car in club.list.cars key id { <CarCard id={id} car={car}/> }
  </div>
  <button class="add-car" class.primary={club.list.cars.is_empty()} on.click={@is_adding = true}>
    <Icon name={icons.plus}/>"Add a car"
  </button>
  if @is_adding { <CarForm on.close={@is_adding = false}/> }
}

view CarCard(id: CarId, car: Car) {
  var is_editing = false
  var is_adding = false
  live name = "{car.owner}'s {car.model}"
  live repairs = club.list.repairs_of(id)

  <article class="car paint-{car.paint.name}">
    <header>
      <div class="portrait">
        <CarPicture
          paint={car.paint}
          body={car.body}
          is_on_blocks={outlook.stays_off_road(club.current, id)}
        />
      </div>
      <hgroup><h3>{car.model}</h3><p>{car.owner}</p></hgroup>
      <button class="ghost icon" aria-label="Edit {@name}" on.click={@is_editing = true}>
        <Icon name={icons.pencil}/>
      </button>
    </header>
    for repair in @repairs key repair {
      <RepairRow id={repair} repair={club.list.repairs[repair]} owner={car.owner}/>
    }
    <button
      class="ghost add-repair"
      aria-label="Add a repair to {@name}"
      on.click={@is_adding = true}
    >
      <Icon name={icons.plus}/>"Add a repair"
    </button>
  </article>
  if @is_adding { <RepairForm car={id} on.close={@is_adding = false}/> }
  if @is_editing { <CarForm id={id} on.close={@is_editing = false}/> }
}

view RepairRow(id: RepairId, repair: Repair, owner: Str) {
  var is_editing = false
  live is_complete = club.current.complete.has(id)
  live name = "{repair.title} for {owner}"

  <div class="repair" class.complete={@is_complete} tabindex="-1">
    <header>
      <h4>{repair.title}</h4>
      <span
        class="badge"
        class.danger={repair.urgency == :off_road}
        class.warning={repair.urgency == :soon}
      >
        {repair.urgency.label}
      </span>
      <button class="ghost icon small" aria-label="Edit {@name}" on.click={@is_editing = true}>
        <Icon name={icons.pencil}/>
      </button>
    </header>
    <ul>
      for part, pieces in repair.needs key part {
        <NeedRow
          label="{pieces} × {club.list.parts[part].name}"
          supply={outlook.supply(club.current, id, part)}
        />
      }
    </ul>
    <footer>
      if @is_complete {
        <WhenComplete id={id} name={@name}/>
      } else {
        <WhenWaiting id={id} name={@name}/>
      }
    </footer>
  </div>
  if @is_editing {
    <RepairForm car={repair.car} id={id} on.close={@is_editing = false}/>
  }
}

view NeedRow(label: Str, supply: Supply) {
  <li class="need" class.present={supply is :promised | :available}>
    <Icon name={if supply is :short(_, _) { icons.circle_dashed } else { icons.check }}/>
    <span>{label}</span>
    match supply {
      :promised => {}
      :available => <small>"in the case"</small>
      :short(pieces, holders) => if holders.is_empty() {
        <small>"{pieces} short"</small>
      } else {
        <small class="held">"{pieces} short, after what's promised to {listed(holders)}"</small>
      }
    }
  </li>
}

view WhenComplete(id: RepairId, name: Str) {
  <strong class="stamp">"Complete"</strong>
  if outlook.can_take_out(club.current, id) {
    <button class="small ghost" aria-label="Take out {name}" on.click={club.take_out(id)}>
      "Take out"
    </button>
  } else {
    <small>"All from shared packs"</small>
  }
}

view WhenWaiting(id: RepairId, name: Str) {
  live quote = outlook.quote(club.current, id)

  <small class="quote">
    "+{money(@quote.cents)}"
    if @quote.has_fee { " with the baggage fee" }
    " · +{weight(@quote.grams)}"
    if @quote.is_too_heavy { <span class="danger">" · too heavy"</span> }
    if @quote.is_too_dear { <span class="danger">" · over budget"</span> }
  </small>
  if outlook.can_go_first(club.current, id) {
    <button class="small" aria-label="Reassign pieces to {name}" on.click={club.put_first(id)}>
      "Reassign pieces"
    </button>
  }
  <button class="small" aria-label="Pack {name}" on.click={club.pack_for(id)}>
    <Icon name={icons.luggage}/>"Pack"
  </button>
}
