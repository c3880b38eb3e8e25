// Passes an order from one member to another, as a link or a file. There's no server, so a link
// holds the whole order, compressed, after its #.
import browser
import codec
import json
import router
import widgets/toasts
import ./club
import ./rules/order { Order }

const marker = "order="

// An order that has come in is first offered, and may then be merged.
pub var offered: Order? = none
pub var merging: Order? = none

pub fn link_to(shared: Order) -> Text {
  stream =
    Blob([Uint8Array(json.encode(shared).bytes)]).stream().pipe_through(CompressionStream(:gzip))
  packed = (await Response(stream).array_buffer()).list()
  "{window.origin}{window.location.pathname}#{marker}{codec.base64_url(packed)}"
}

fn read_link(code: Str) -> Order? {
  packed = try codec.from_base64(code)
  bytes = {
    stream = Blob([Uint8Array(packed)]).stream().pipe_through(DecompressionStream(:gzip))
    (await Response(stream).array_buffer()).list()
  } catch _ {
    return none
  }

  json.try_decode<Order>(try bytes.utf8())
}

task follow_address {
  restart on router.fragment()

  // Going Back, or on to another link, declines an offer.
  @offered = none
  fragment = router.fragment()
  if fragment.strip_prefix(marker) is some(code) { await open_link(code) }

  // The link goes, or a reload would offer it again. So does any query, even a bare "?", or the
  // next link would differ before its #, and the browser would reload the page and so lose Undo.
  router.replace(Href.on_this_site(window.location.pathname) else "#")
}

fn open_link(code: Str) {
  if await read_link(code) is some(received) {
    await offer(received)
  } else {
    toasts.show(
      "That link is damaged or cut short. Ask for it again, or for a file.",
      kind: :error,
      duration: 0s,
    )
  }
}

pub fn download() {
  Files.download(File([json.encode(club.current)], "suitcase-order.json"))
}

pub action open_file(file: File) {
  queue if running

  if json.try_decode<Order>((await Files.read_text(file)) else "") is some(received) {
    await offer(received)
  } else {
    toasts.show("That file isn't an order from this page.", kind: :error)
  }
}

// Asks first if there's any work here to lose, and waits until the order has been dealt with.
fn offer(received: Order) {
  await until @merging is none
  has_saved = club.has_saved()
  if received == club.current { return toasts.show("You already have that order.") }
  @offered = received
  if not has_saved { replace_mine(none) }
  await until @offered is none and @merging is none
}

pub fn replace_mine(warned_of: Order?) {
  received = copy @offered else return
  if club.start_over(received, warned_of, "Opened the order from {received.trip.club}.") {
    @offered = none
  }
}

pub fn keep_mine() { @offered = none }
pub fn begin_merge() { @merging = @offered.take() }
pub fn end_merge() { @merging = none }
