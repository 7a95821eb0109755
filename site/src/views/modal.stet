import widgets/dialog

// A dialog that opens at its top. The focus starts on a harmless button, which is often at the end,
// and a browser would scroll to that.
pub view Modal(on.close, children: view(), ...dialog) {
  <dialog.Dialog id="modal" on.close={on.close()} on.mount={Window.scroll("modal", 0, 0)} ...>
    children()
  </dialog.Dialog>
}
