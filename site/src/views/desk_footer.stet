// The ways to what isn't on the desk itself.
import icons { Icon }
import widgets/shortcuts
import ../commands
import ../gallery
import ./modal { Modal }
import ./nursery_dialog { NurseryDialog }

pub view DeskFooter() {
  var is_at_nursery = false
  var shows_keys = false

  <footer>
    <button
      class="ghost small"
      on.click={
        Window.focus("gallery")
        Window.scroll_to("gallery")
      }
    >
      <Icon name={icons.images}/>
      match gallery.status {
        :loading => "Gallery loading…"
        :unreadable => "Gallery unreadable"
        :ready => "Gallery ({gallery.keys.size})"
      }
    </button>
    <button class="ghost small" on.click={@is_at_nursery = true}>
      <Icon name={icons.sprout}/>"New tree"
    </button>
    <button class="ghost small" on.click={@shows_keys = true}>
      <Icon name={icons.keyboard}/>"Keys"
    </button>
  </footer>
  if @shows_keys { <KeysDialog on.close={@shows_keys = false}/> }
  if @is_at_nursery { <NurseryDialog on.close={@is_at_nursery = false}/> }
}

view KeysDialog(on.close) {
  <Modal aria-label="Keys" on.close={on.close()}>
    <h2>"While the tree has the focus"</h2>
    <shortcuts.Sheet commands={commands.on_the_tree}/>
    <h2>"Anywhere"</h2>
    <shortcuts.Sheet commands={commands.anywhere}/>
    <button on.click={on.close()}>"Close"</button>
  </Modal>
}
