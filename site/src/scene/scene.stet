// Draws one frame, from the back to the front.
import browser
import ../rules/round { Round }
import ./layout { Layout }
import ./paint { Pen }
import ./shape
import ./stack

pub fn draw(pen: Pen, layout: Layout, round: Round) {
  pen.reset()
  pen.line_cap = :round
  pen.line_join = :round
  pen.translate(layout.origin.x, layout.origin.y)
  pen.scale(layout.scale, layout.scale)

  shapes = shape.shapes_of(round.press)
  for i, layer in round.press.layers { stack.draw_layer(pen, layer, shapes[i]) }
}
