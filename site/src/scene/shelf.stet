// The row of bottles under the press, and the pipe that fills them.
import browser
import ../rules/bottles { Bottle, Row, drops_per_bottle, specks_to_cloud }
import ./machine { post_inside }
import ./paint { Color, Pen, at, box, cream, disc, line, rgb, scatter, white }

const pipe_y = -131.0
const floor_y = -8.0
const full_depth = 76.0
const copper = rgb(0xc9773c)
const cloudy_cider = rgb(0x9a8358)

// Where the middle of a bottle stands.
pub fn place_of(position: Int, count: Int) -> F64 {
  (F64(position) - F64(count - 1) / 2.0) * min(388.0 / F64(count), 66.0)
}

// `flow` is from 0 to 1, and `seconds` moves the bubbles.
pub fn draw(pen: Pen, row: Row, flow: F64, seconds: F64) {
  count = row.bottles.size
  box(pen, at(-post_inside, floor_y), 2.0 * post_inside, -floor_y, paint.dark_wood, radius: 0.0)
  line(pen, [at(0.0, pipe_y - 14.0), at(0.0, pipe_y)], 9.0, copper)
  line(pen, [at(place_of(0, count), pipe_y), at(place_of(count - 1, count), pipe_y)], 7.0, copper)
  for position, bottle in row.bottles {
    is_current = row.current() == position
    pen.save()
    pen.translate(place_of(position, count), floor_y)
    if is_current and flow > 0.02 {
      line(pen, [at(0.0, pipe_y - floor_y), at(0.0, -5.0)], 1.0 + 6.0 * flow, paint.cider)
    }

    draw_tap(pen, is_current)
    draw_bottle(pen, bottle, seconds + F64(position) * 7.3)
    pen.restore()
  }
}

fn draw_tap(pen: Pen, is_open: Bool) {
  joint = at(0.0, pipe_y - floor_y)
  line(pen, [joint, joint.plus(0.0, 8.0)], 7.0, copper)
  disc(pen, joint, 5.5, if is_open { paint.brass } else { rgb(0x8d4f25) })
}

fn trace_glass(pen: Pen) {
  pen.begin_path()
  pen.move_to(-6.5, -100)
  pen.line_to(-6.5, -82)
  pen.bezier_curve_to(-7, -70, -19, -72, -19, -56)
  pen.arc_to(-19, 0, 0, 0, 6)
  pen.arc_to(19, 0, 19, -56, 6)
  pen.line_to(19, -56)
  pen.bezier_curve_to(19, -72, 7, -70, 6.5, -82)
  pen.line_to(6.5, -100)
  pen.close_path()
}

// Cider dulls a little with each speck, and then turns plainly muddy.
fn color_of(bottle: Bottle) -> Color {
  if not bottle.is_clear() { return cloudy_cider }
  paint.cider.mixed(cloudy_cider, 0.4 * F64(bottle.specks) / F64(specks_to_cloud))
}

fn draw_bottle(pen: Pen, bottle: Bottle, seconds: F64) {
  depth = full_depth * F64(bottle.drops) / F64(drops_per_bottle)
  trace_glass(pen)
  paint.fill(pen, rgb(0xcfeee0).faded(0.14))
  pen.save()
  pen.clip()
  box(pen, at(-20.0, -depth), 40.0, depth, color_of(bottle), radius: 0.0)
  draw_specks(pen, bottle, depth, seconds)
  pen.restore()

  trace_glass(pen)
  paint.stroke(pen, 2.0, rgb(0xcfeee0).faded(0.75))
  line(pen, [at(-13.0, -54.0), at(-13.0, -12.0)], 3.0, white.faded(0.35))
  if bottle.is_full() { draw_cork_and_label(pen, bottle) }
}

fn draw_specks(pen: Pen, bottle: Bottle, depth: F64, seconds: F64) {
  for speck in 0..min(bottle.specks.ceil_div(3), 30) {
    x = (scatter(speck, 1) - 0.5) * 32.0 + (seconds + F64(speck)).sin() * 2.0
    disc(pen, at(x, -depth * scatter(speck, 2)), 1.6, rgb(0x54381a))
  }
}

// Only clear cider earns the label with an apple on it.
fn draw_cork_and_label(pen: Pen, bottle: Bottle) {
  box(pen, at(-6.0, -108.0), 12.0, 17.0, paint.pale_wood)
  if not bottle.is_clear() { return }
  box(pen, at(-15.0, -46.0), 30.0, 26.0, cream)
  paint.apple(pen, at(0.0, -31.0), 7.5, rgb(0xc9362b))
}
