// The bicycle, which stands on a rack and drives the press by a belt from its front wheel.
import browser
import math { tau }
import ../rules/round { Rider }
import ./cyclist
import ./machine
import ./motion { Motion }
import ./paint { Pen, Point, at, box, disc, hoop, ink, iron, line, rgb }

const rear_hub = Point { x: -92.0, y: -68.0 }
const front_hub = Point { x: 100.0, y: -68.0 }
const crank = Point { x: -8.0, y: -60.0 }
const saddle = Point { x: -38.0, y: -158.0 }
const grip = Point { x: 56.0, y: -186.0 }
const drum_radius = 20.0
const enamel = rgb(0x14807a)
const chrome = rgb(0xdfe3e6)

// Where the bicycle stands, and how large it is. `facing` is 1 for the right and -1 for the left.
pub data Stand { foot: Point, scale: F64, facing: F64 }

pub const beside_press = Stand { foot: Point { x: -440.0, y: 8.0 }, scale: 1.0, facing: 1.0 }
pub const before_press = Stand { foot: Point { x: -160.0, y: 196.0 }, scale: 0.66, facing: -1.0 }

pub fn draw(pen: Pen, stand: Stand, rider: Rider, motion: Motion) {
  draw_belt(pen, stand, motion.drive)
  pen.save()
  pen.translate(stand.foot.x, stand.foot.y)
  pen.scale(stand.scale * stand.facing, stand.scale)
  paint.oval(pen, at(0.0, 0.0), 165.0, 9.0, ink.faded(0.25))

  hip = saddle.plus(2.0, -12.0)
  draw_pedal(pen, motion.crank + tau / 2.0)
  cyclist.draw_leg(pen, rider, hip, pedal_at(motion.crank + tau / 2.0), is_far: true)
  draw_wheel(pen, rear_hub, 0.0)
  draw_wheel(pen, front_hub, motion.drive * 2.0)
  draw_frame(pen)
  machine.draw_wheel(pen, crank, 19.0, motion.crank)
  draw_pedal(pen, motion.crank)
  cyclist.draw_leg(pen, rider, hip, pedal_at(motion.crank), is_far: false)
  cyclist.draw_body(pen, rider, hip, grip, motion)
  pen.restore()
}

fn pedal_at(angle: F64) -> Point { crank.toward(angle, 24.0) }

fn draw_pedal(pen: Pen, angle: F64) {
  line(pen, [crank, pedal_at(angle)], 5.0, chrome)
  box(pen, pedal_at(angle).plus(-10.0, -1.0), 20.0, 6.0, ink)
}

fn draw_belt(pen: Pen, stand: Stand, drive: F64) {
  drum = stand.foot.plus(front_hub.x * stand.scale * stand.facing, front_hub.y * stand.scale)
  heading = (machine.pulley.y - drum.y).atan2(machine.pulley.x - drum.x)
  pen.begin_path()
  pen.arc(
    machine.pulley.x,
    machine.pulley.y,
    machine.pulley_radius,
    heading - tau / 4.0,
    heading + tau / 4.0,
  )
  pen.arc(drum.x, drum.y, drum_radius * stand.scale, heading + tau / 4.0, heading + tau * 0.75)
  pen.close_path()
  paint.stroke(pen, 5.0, rgb(0x4a2a17))
  pen.set_line_dash([5.0, 17.0])
  pen.line_dash_offset = -drive * machine.pulley_radius
  paint.stroke(pen, 2.0, paint.pale_wood)
  pen.set_line_dash(List<F64>())
}

fn draw_wheel(pen: Pen, hub: Point, turn: F64) {
  line(pen, [at(hub.x - 34.0, -2.0), hub, at(hub.x + 34.0, -2.0)], 8.0, paint.dark_wood)
  for spoke in 0..14 {
    line(pen, [hub, hub.toward(turn + F64(spoke) * tau / 14.0, 54.0)], 1.3, chrome)
  }

  disc(pen, hub.toward(turn, 42.0), 4.5, paint.cider)
  hoop(pen, hub, 53.0, 3.0, chrome)
  hoop(pen, hub, 58.0, 7.0, rgb(0x2b2b30))
}

fn draw_frame(pen: Pen) {
  (seat_post, head) = (at(-32.0, -138.0), at(72.0, -146.0))
  disc(pen, front_hub, drum_radius - 2.0, iron)
  for side in [-1.0, 1.0] {
    line(pen, [crank.plus(0.0, side * 18.0), front_hub.plus(0.0, side * 9.0)], 2.5, iron)
  }

  line(pen, [seat_post, saddle], 5.0, chrome)
  line(pen, [head, at(66.0, -172.0), at(78.0, -184.0), grip], 5.0, chrome)
  line(pen, [seat_post, rear_hub, crank, seat_post, head, front_hub], 7.0, enamel)
  line(pen, [crank, head.plus(5.0, 16.0)], 8.0, enamel)
  paint.oval(pen, saddle, 22.0, 6.0, ink)
  for hub in [rear_hub, front_hub] { disc(pen, hub, 5.0, paint.brass) }
}
