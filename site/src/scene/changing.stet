// The layers' numbers, the mark, and the old layer on its way out. None lies over a cloth or a peg.
import browser
import ../rules/press { Change, Press, ticks_to_change }
import ./machine { post_inside }
import ./paint { Pen, at, between, box, cream, ink, white }
import ./shape { Shape }
import ./stack

// How far a layer slides, which takes it clear of the frame.
const travel = 400.0

// How far along a change is, from 0 to 1. It starts and ends gently.
fn progress(change: Change) -> F64 {
  time = F64(change.ticks) / F64(ticks_to_change)
  time * time * (3.0 - 2.0 * time)
}

// How far a layer is from its place. A fresh one comes in from the right, where the cart is.
pub fn slide_of(press: Press, position: Size) -> F64 {
  if press.change is some(change) and change.position == position {
    between(travel, 0.0, progress(change))
  } else {
    0.0
  }
}

// Draws what goes behind the stack: a band across the marked layer's place, and the old layer.
pub fn draw_behind(pen: Pen, press: Press, shapes: [Shape]) {
  if press.mark is some(mark) {
    corner = at(-post_inside, shapes[mark].top)
    box(pen, corner, 2.0 * post_inside, shapes[mark].height, paint.mark, radius: 0.0)
  }

  if press.change is some(change) {
    place = shapes[change.position]
    height = min(shape.height_of(change.spent, press), place.height)
    outline = Shape { ..place, top: place.top + place.height - height, height }
    slide = between(0.0, -travel, progress(change))
    stack.draw_bundle(pen, change.spent, outline, change.position, slide)
  }
}

// Each layer's number is on the frame beside it, as it is on its button.
pub fn draw_numbers(pen: Pen, press: Press, shapes: [Shape]) {
  for position, outline in shapes {
    (center, is_marked) = (at(221.0, outline.middle()), press.mark == position)
    paint.disc(pen, center, 17.0, if is_marked { paint.mark } else { cream })
    paint.label(pen, "{position + 1}", center, 24.0, if is_marked { white } else { ink })
  }
}
