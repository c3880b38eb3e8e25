// Offers the order as a link or a file, and opens someone else's file.
import icons { Icon }
import uploads
import widgets/dialog
import widgets/toasts
import ../club
import ../sharing

pub view ShareDialog(on.close) {
  var link = ""

  task make_link {
    restart on club.current

    @link = await sharing.link_to(copy club.current)
  }

  action copy_link() {
    skip if running

    if await Clipboard.write(@link) {
      toasts.show("The link is copied.", kind: :success)
    } else {
      toasts.show(
        "This browser wouldn't copy it. Select the link, and copy it yourself.",
        kind: :error,
      )
    }
  }

  <dialog.Dialog aria-label="Share the order" on.close={on.close()}>
    <div class="stack">
      <h2>"Share the order"</h2>
      <p>
        "A link or a file holds a copy of the order as it is now. Each member adds their repairs and sends one back, for you to open and merge."
      </p>
      <label>"Link" <input readonly value={@link}/></label>
      <div class="row">
        <button class="primary" disabled={@link.is_empty()} on.click={copy_link()}>
          <Icon name={icons.link}/>"Copy the link"
        </button>
        <button on.click={sharing.download()}><Icon name={icons.download}/>"Save as a file"</button>
      </div>
      <div class="row">
        <uploads.FileButton
          accept=".json"
          multiple={false}
          on.files={
            for file in value { sharing.open_file(file) }
            on.close()
          }
        >
          <Icon name={icons.folder_open}/>"Open a file"
        </uploads.FileButton>
        <button class="end" on.click={on.close()}>"Close"</button>
      </div>
    </div>
  </dialog.Dialog>
}
