// The frame that the game's dialogs share.
import widgets/dialog
import ./input/double_clicks
import ./input/pointers

// A Space that's still down from pedaling mustn't press whichever button takes the focus, and a
// double click mustn't reach the picture behind. The page's own handlers hear neither from in here.
pub view Modal(on.close, children: view(), ...dialog) {
  <dialog.Dialog
    on.close={on.close()}
    on.keydown={if event.key == " " and event.repeat { event.prevent_default() }}
    on.pointerdown={
      pointers.hear_down(event)
      double_clicks.begin_with(event)
    }
    ...
  >
    children()
  </dialog.Dialog>
}
