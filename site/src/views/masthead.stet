// The top of the page, with the buttons that act on the whole order.
import icons { Icon }
import ../club
import ../forms/trip_form { TripForm }
import ./share_dialog { ShareDialog }
import ./starting { MoreMenu, NewOrderForm }
import ./street { Street }

pub view Masthead() {
  var is_editing = false
  var is_sharing = false
  live trip = club.current.trip

  <header class="masthead screen-only">
    <div class="titles page-width">
      <hgroup>
        <h1>"Car Parts by Suitcase"</h1>
        <p><b>{@trip.club}</b>" · {@trip.traveler} is flying in with one spare suitcase."</p>
      </hgroup>
      <div class="tools">
        <button
          class="icon"
          aria-label="Undo"
          disabled={not club.can_undo}
          on.click={club.undo_change()}
        >
          <Icon name={icons.undo_2}/>
        </button>
        <button
          class="icon"
          aria-label="Redo"
          disabled={not club.can_redo}
          on.click={club.redo_change()}
        >
          <Icon name={icons.redo_2}/>
        </button>
        <button on.click={@is_editing = true}><Icon name={icons.plane}/>"Trip and limits"</button>
        <button on.click={@is_sharing = true}><Icon name={icons.share_2}/>"Share"</button>
        <MoreMenu/>
      </div>
    </div>
    <Street/>
  </header>
  <NewOrderForm/>
  if @is_sharing { <ShareDialog on.close={@is_sharing = false}/> }
  if @is_editing {
    <TripForm
      title="The trip"
      trip={@trip}
      on.save={
        club.edit_trip(value)
        @is_editing = false
      }
      on.close={@is_editing = false}
    />
  }
}
