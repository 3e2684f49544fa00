// The press's woodwork and ironwork: the frame, the tray, the screw and the gauge.
import browser
import math { tau }
import ./paint {
  Pen, Point, at, box, brass, cream, dark_wood, disc, ink, iron, line, pale_wood, rgb, wood,
}
import ./shape { half_width, stack_base }

// How far the inside of each post is from the middle of the press.
pub const post_inside = 202.0

const post_width = 30.0
const beam_top = -540.0
const beam_bottom = -502.0
const steel = rgb(0x9aa1ab)

// The wheel that the bicycle's belt turns.
pub const pulley = Point { x: -234.0, y: -521.0 }
pub const pulley_radius = 32.0

// The dark boards behind the stack make the cloths easy to see, whatever the sky is doing.
pub fn draw_back(pen: Pen) {
  paint.oval(pen, at(0.0, 2.0), 285.0, 15.0, ink.faded(0.28))
  width = 2.0 * post_inside / 8.0
  for board in 0..8 {
    shade = rgb(0x3a2618).mixed(rgb(0x4a3120), paint.scatter(board, 1))
    corner = at(-post_inside + F64(board) * width, beam_bottom)
    box(pen, corner, width + 1.0, -beam_bottom, shade, radius: 0.0)
    line(pen, [corner, corner.plus(0.0, -beam_bottom - 2.0)], 2.0, rgb(0x2a1a10))
  }
}

// `turn` is how far the drive has gone round, in radians.
pub fn draw_screw(pen: Pen, stack_top: F64, turn: F64) {
  block_top = stack_top - 20.0
  box(pen, at(-13.0, beam_bottom), 26.0, block_top - beam_bottom, steel, radius: 0.0)
  var y = beam_bottom - 9.0 + (turn * 3.0).floor_mod(9.0)
  while y < block_top {
    line(pen, [at(-14.0, y), at(14.0, y + 5.0)], 3.0, iron)
    y += 9.0
  }

  box(pen, at(-30.0, block_top - 9.0), 60.0, 12.0, iron)
  timber(pen, at(-half_width - 16.0, block_top), 2.0 * half_width + 32.0, 20.0)
}

pub fn draw_frame(pen: Pen, load: F64, turn: F64) {
  for left in [-post_inside - post_width, post_inside] {
    timber(pen, at(left, beam_top), post_width, -beam_top)
    box(pen, at(left - 12.0, -14.0), post_width + 24.0, 16.0, dark_wood)
  }

  timber(pen, at(-250.0, beam_top), 500.0, beam_bottom - beam_top)
  timber(pen, at(-244.0, stack_base + 14.0), 488.0, 22.0)
  for bolt in [at(217.0, pulley.y), at(217.0, stack_base + 25.0), at(-217.0, stack_base + 25.0)] {
    disc(pen, bolt, 5.0, iron)
  }

  line(pen, [pulley, at(0.0, pulley.y)], 7.0, iron)
  draw_wheel(pen, pulley, pulley_radius, turn)
  draw_gauge(pen, at(0.0, pulley.y - 4.0), load)
}

// `wetness` is from 0 to 1, for how much juice is running across the tray.
pub fn draw_tray(pen: Pen, wetness: F64) {
  corner = at(-post_inside + 2.0, stack_base)
  width = 2.0 * post_inside - 4.0
  box(pen, corner.plus(4.0, -4.0 * wetness), width - 8.0, 8.0, paint.cider)
  box(pen, corner, width, 15.0, rgb(0xb4622d))
  line(pen, [corner.plus(2.0, 1.0), corner.plus(width - 2.0, 1.0)], 3.0, rgb(0xe0935a))
}

fn timber(pen: Pen, corner: Point, width: F64, height: F64) {
  box(pen, corner, width, height, dark_wood, radius: 4.0)
  box(pen, corner, width - 3.0, height - 4.0, wood, radius: 4.0)
  for streak in 0..5 {
    along = 0.05 + 0.65 * paint.scatter(streak, 7)
    across = 0.15 + 0.13 * F64(streak)
    ends = [along, along + 0.25].map(it => if width > height {
      corner.plus(it * width, across * height)
    } else {
      corner.plus(across * width, it * height)
    })

    line(pen, ends, 1.3, if streak % 2 == 0 { pale_wood.faded(0.5) } else { dark_wood.faded(0.5) })
  }
}

pub fn draw_wheel(pen: Pen, center: Point, radius: F64, turn: F64) {
  for spoke in 0..6 {
    line(pen, [center, center.toward(turn + F64(spoke) * tau / 6.0, radius - 4.0)], 5.0, iron)
  }

  paint.hoop(pen, center, radius - 4.0, 8.0, iron)
  disc(pen, center, 8.0, brass)
}

fn draw_gauge(pen: Pen, center: Point, load: F64) {
  (lowest, highest) = (tau * 0.375, tau * 1.125)
  disc(pen, center, 33.0, brass)
  disc(pen, center, 28.0, cream)
  for mark in 0..=8 {
    angle = paint.between(lowest, highest, F64(mark) / 8.0)
    line(pen, [center.toward(angle, 20.0), center.toward(angle, 25.0)], 1.6, ink)
  }

  line(pen, [center, center.toward(paint.between(lowest, highest, load), 22.0)], 3.0, paint.alarm)
  disc(pen, center, 4.0, ink)
}
