// The ways to what isn't on the desk itself.
import icons { Icon }
import ../bench
import ../gallery
import ./nursery_dialog { NurseryDialog }

pub view DeskFooter() {
  var is_at_nursery = false

  <footer>
    <button
      class="ghost small"
      on.click={
        Window.focus("gallery")
        Window.scroll_to("gallery")
      }
    >
      <Icon name={icons.images}/>"Gallery ({gallery.keys.size})"
    </button>
    <button class="ghost small" on.click={@is_at_nursery = true}>
      <Icon name={icons.sprout}/>"New tree"
    </button>
  </footer>
  if @is_at_nursery {
    <NurseryDialog
      on.close={@is_at_nursery = false}
      on.plant={
        bench.plant(value)
        @is_at_nursery = false
      }
    />
  }
}
