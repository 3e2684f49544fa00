// Draws one frame, from the back to the front.
import browser
import ../rules/press { Press }
import ../rules/round { Round }
import ./bicycle
import ./changing
import ./drips
import ./layout { Layout }
import ./machine
import ./motion { Motion }
import ./orchard
import ./paint { Pen, between, fraction }
import ./shape
import ./shelf
import ./stack
import ./stall

pub fn draw(pen: Pen, layout: Layout, round: Round, motion: Motion) {
  // Whatever the layout and however many layers there are, each one is drawn.
  claim every i, layer in round.press.layers { stack.draw_layer(layer: layer, position: i) called }

  // It's drawn with its own shape, and so it's past its peg when its own cloth is over its limit.
  claim before stack.draw_layer(_, layer, outline, _, _) { shape.is_true_to(outline, layer.cloth) }
  claim before stack.draw_layer(_, _, outline, i, _) {
    any shape.shapes_of(shaped) returned shapes {
      identical(shaped, round.press) and identical(outline, shapes[i])
    }
  }

  // A cloth that's over its limit is in its place, and not sliding in from the cart.
  claim before stack.draw_layer(_, layer, _, _, slide) {
    slide == 0.0 or not layer.cloth.is_tearing()
  }

  pen.reset()
  pen.line_cap = :round
  pen.line_join = :round
  pen.translate(layout.origin.x, layout.origin.y)
  pen.scale(layout.scale, layout.scale)

  // Once the row is full, the rest of the morning goes by in a moment.
  morning = between(F64(round.ticks) / F64(round.market.opening_tick), 1.0, motion.triumph)
  orchard.draw(pen, layout, morning, motion.seconds)
  if not layout.is_tall { stall.draw(pen, round.market.bottle_count, morning, motion) }

  draw_press(pen, round.press, motion, has_cart: round.market.plan.has_cart())
  stand = if layout.is_tall { bicycle.before_press } else { bicycle.beside_press }
  bicycle.draw(pen, stand, round.rider, motion)
}

fn draw_press(pen: Pen, press: Press, motion: Motion, has_cart: Bool) {
  shapes = shape.shapes_of(press)
  drips.draw_puddles(pen, press.spilled)
  machine.draw_back(pen)
  machine.draw_screw(pen, shapes.first()?.top else shape.stack_base, motion.drive)
  changing.draw_behind(pen, press, shapes)
  for i, layer in press.layers {
    stack.draw_layer(pen, layer, shapes[i], i, changing.slide_of(press, i))
  }

  shelf.draw(pen, press.row, motion.flow, motion.seconds)
  machine.draw_tray(pen, motion.flow.sqrt())
  machine.draw_frame(pen, fraction(press.load), motion.drive)
  if has_cart { changing.draw_numbers(pen, press, shapes) }
  motion.drips.draw(pen)
}
