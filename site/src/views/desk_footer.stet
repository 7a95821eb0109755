// The ways to what isn't on the desk itself.
import icons { Icon }
import ../gallery

pub view DeskFooter() {
  <footer>
    <button
      class="ghost small"
      on.click={
        Window.focus("gallery")
        Window.scroll_to("gallery")
      }
    >
      <Icon name={icons.images}/>"Gallery ({gallery.keys.size})"
    </button>
  </footer>
}
