test "the whole press is on the canvas, whatever its shape" (width: u16, height: u16) {
  layout = Layout(F64(width) + 1.0, F64(height) + 1.0)
  (top_left, bottom_right) =
    (layout.on_canvas(at(-268.0, -560.0)), layout.on_canvas(at(250.0, 0.0)))
  expect top_left.x >= 0.0 and top_left.y >= 0.0
  expect bottom_right.x <= layout.width and bottom_right.y <= layout.height
}

expect Layout(390.0, 530.0).is_tall and not Layout(1280.0, 680.0).is_tall
