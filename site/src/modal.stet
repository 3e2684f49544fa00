// The frame that the game's dialogs share.
import widgets/dialog

// A Space that's still down from pedaling mustn't press whichever button takes the focus. The
// page's own handler can't see to that, since a keydown never leaves a dialog.
pub view Modal(on.close, children: view(), ...dialog) {
  <dialog.Dialog
    on.close={on.close()}
    on.keydown={if event.key == " " and event.repeat { event.prevent_default() }}
    ...
  >
    children()
  </dialog.Dialog>
}
