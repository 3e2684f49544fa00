// The frame that the game's dialogs share.
import widgets/dialog
import ./clicks

// A Space that's still down from pedaling mustn't press whichever button takes the focus, and a
// double click mustn't reach the picture behind. The page's own handlers hear neither from in here.
pub view Modal(on.close, children: view(), ...dialog) {
  <dialog.Dialog
    on.close={on.close()}
    on.keydown={if event.key == " " and event.repeat { event.prevent_default() }}
    on.pointerdown={
      clicks.note(event)
      clicks.begin_press(event)
    }
    on.pointerup={clicks.end_press(event)}
    on.pointercancel={clicks.end_press(event)}
    ...
  >
    children()
  </dialog.Dialog>
}
