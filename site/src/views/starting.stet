// The ways to begin again, with an empty suitcase, a new order or the one that was replaced.
import icons { Icon }
import widgets/menus { Menu, MenuItem }
import ../club
import ../example
import ../forms/trip_form { TripForm }
import ../rules/order { Order, Trip }
import ../rules/totals
import ../rules/wishlist { Wishlist }

var is_starting = false

pub view MoreMenu() {
  <Menu class="icon" aria-label="More">
    view label() { <Icon name={icons.ellipsis}/> }
    <MenuItem disabled={totals.is_empty(club.current)} on.click={club.empty_suitcase()}>
      "Empty the suitcase"
    </MenuItem>
    <MenuItem on.click={@is_starting = true}>"Start a new order"</MenuItem>
    if club.kept is some(kept) {
      <MenuItem on.click={club.bring_back()}>
        <span class="kept">"Bring back {described(kept)}"</span>
      </MenuItem>
    }
  </Menu>
}

fn described(kept: Order) -> Text {
  "{kept.trip.club}, with {kept.wishlist.repairs.size.with_noun("repair", "repairs")}"
}

pub view LossWarning(lost: Order?) {
  if lost is some(kept) {
    <p class="alert warning" role="alert">
      "Only one replaced order is kept, so replacing will lose {described(kept)}."
    </p>
  }
}

// Says where the order on the page came from, if it isn't the club's own.
pub view Welcome() {
  if club.is_unreadable {
    <p class="alert warning" role="alert">
      "The order that was saved in this browser couldn't be read, so this is an older copy or the example."
    </p>
  }
  if club.current.trip.club == example.trip.club {
    <p class="muted">
      "This club is made up, for you to try. "
      <button class="link" on.click={@is_starting = true}>"Start your own order"</button>
    </p>
  }
}

pub view NewOrderForm() {
  live lost = club.lost_to(none)

  fn start(trip: Trip) {
    if club.start_over(Order(trip, Wishlist()), copy @lost, "Started a new order.") {
      @is_starting = false
    }
  }

  if @is_starting {
    <TripForm
      title="A new order, in place of this one"
      trip={Trip { ..example.trip, club: "", traveler: "" }}
      on.save={start(value.now)}
      on.close={@is_starting = false}
    >
      <LossWarning lost={@lost}/>
    </TripForm>
  }
}
