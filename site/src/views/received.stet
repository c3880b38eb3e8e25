// Asks what to do with an order that came in a link or a file.
import widgets/dialog
import ../club
import ../forms/merge_form { MergeForm }
import ../rules/order { Order }
import ../sharing
import ./starting { LossWarning }

pub view Received() {
  if sharing.offered is some(received) { <Offer received={received}/> }
  if sharing.merging is some(received) {
    <MergeForm received={received} on.close={sharing.end_merge()}/>
  }
}

view Offer(received: Order) {
  live question = "Open the order from {received.trip.club}?"
  live repairs = received.wishlist.repairs.size.with_noun("repair", "repairs")
  live lost = club.lost_to(received)

  <dialog.AlertDialog aria-label={@question} on.close={sharing.keep_mine()}>
    <form on.submit={sharing.begin_merge()}>
      <h2>{@question}</h2>
      <p>
        "It lists {@repairs}. You can merge it, and choose what to take, or let it replace the order in this browser."
      </p>
      <LossWarning lost={@lost}/>
      <footer>
        <button type="button" on.click={sharing.keep_mine()}>"Keep mine"</button>
        <button type="button" on.click={sharing.replace_mine(copy @lost)}>"Replace mine"</button>
        <button class="primary">"Merge"</button>
      </footer>
    </form>
  </dialog.AlertDialog>
}
