// Colors, points and the plain shapes that the whole scene is drawn from.
import browser
import math { tau }
import ../rules/apples { Apple }
import ../rules/level { full }

pub type Pen = CanvasRenderingContext2D

pub data Point { x: F64, y: F64 }

pub fn at(x: F64, y: F64) -> Point { Point { x, y } }

pub fn Point.plus(self, x: F64, y: F64) -> Point { at(@x + x, @y + y) }

// The point at a distance from this one, in a direction that's measured clockwise from the right.
pub fn Point.toward(self, angle: F64, distance: F64) -> Point {
  @plus(angle.cos() * distance, angle.sin() * distance)
}

pub data Color { red: F64, green: F64, blue: F64, alpha: F64 = 1.0 }

pub fn rgb(hex: Int) -> Color {
  Color { red: F64(hex >> 16), green: F64((hex >> 8) & 255), blue: F64(hex & 255) }
}

pub fn Color.faded(self, alpha: F64) -> Color { Color { ..self, alpha } }

pub fn Color.mixed(self, other: Color, amount: F64) -> Color {
  Color {
    red: between(@red, other.red, amount),
    green: between(@green, other.green, amount),
    blue: between(@blue, other.blue, amount),
    alpha: between(@alpha, other.alpha, amount),
  }
}

pub fn Color.css(self) -> Text {
  "rgb({@red.round()} {@green.round()} {@blue.round()} / {@alpha.to_fixed(2)})"
}

pub const ink = rgb(0x33200f)
pub const white = rgb(0xffffff)
pub const cream = rgb(0xfdf3dc)
pub const cider = rgb(0xf7ab1b)
pub const brass = rgb(0xe6bb55)
pub const iron = rgb(0x40444d)
pub const wood = rgb(0xa5693a)
pub const dark_wood = rgb(0x6e4123)
pub const pale_wood = rgb(0xd2a065)
pub const alarm = rgb(0xe0231c)
pub const mark = rgb(0x1667c9)

// Goes from `from` to `to` as `amount` goes from 0 to 1, and no further either way.
pub fn between(from: F64, to: F64, amount: F64) -> F64 {
  from + (to - from) * amount.clamp(0.0, 1.0)
}

// One of the rules' levels, as a number from 0 to 1.
pub fn fraction(level: Int) -> F64 { F64(level) / F64(full) }

// A number from 0 to 1 that looks random, but is the same in every frame.
pub fn scatter(index: Int, salt: Int) -> F64 {
  ((F64(index) * 12.9898 + F64(salt) * 78.233).sin() * 43758.5453).floor_mod(1.0)
}

pub fn fill(pen: Pen, color: Color) {
  pen.fill_style = color.css()
  pen.fill()
}

pub fn stroke(pen: Pen, width: F64, color: Color) {
  pen.line_width = width
  pen.stroke_style = color.css()
  pen.stroke()
}

pub fn box(pen: Pen, corner: Point, width: F64, height: F64, color: Color, radius: F64 = 3.0) {
  pen.begin_path()
  pen.round_rect(corner.x, corner.y, width, height, radius)
  fill(pen, color)
}

pub fn oval(pen: Pen, center: Point, across: F64, down: F64, color: Color, tilt: F64 = 0.0) {
  pen.begin_path()
  pen.ellipse(center.x, center.y, across, down, tilt, 0, tau)
  fill(pen, color)
}

pub fn disc(pen: Pen, center: Point, radius: F64, color: Color) {
  oval(pen, center, radius, radius, color)
}

pub fn hoop(pen: Pen, center: Point, radius: F64, width: F64, color: Color) {
  pen.begin_path()
  pen.arc(center.x, center.y, radius, 0, tau)
  stroke(pen, width, color)
}

fn trace_path(pen: Pen, points: [Point]) {
  pen.begin_path()
  for point in points { pen.line_to(point.x, point.y) }
}

pub fn line(pen: Pen, points: [Point], width: F64, color: Color) {
  trace_path(pen, points)
  stroke(pen, width, color)
}

pub fn polygon(pen: Pen, points: [Point], color: Color) {
  trace_path(pen, points)
  fill(pen, color)
}

pub fn label(pen: Pen, words: Str, center: Point, size: F64, color: Color) {
  pen.font = "bold {size}px Georgia, serif"
  pen.text_align = :center
  pen.text_baseline = :middle
  pen.fill_style = color.css()
  pen.fill_text(words, center.x, center.y)
}

// The color of each apple's skin. style.css has the same ones.
pub table peel(kind: Apple) -> Color {
  :pippin   => rgb(0xe0682b)
  :russet   => rgb(0xa4763a)
  :bramley  => rgb(0x74a838)
  :mcintosh => rgb(0xc42f35)
  :windfall => rgb(0x6f4f35)
  :crab     => rgb(0xb8477e)
}

pub fn apple(pen: Pen, center: Point, radius: F64, skin: Color) {
  for side in [-1.0, 1.0] {
    oval(pen, center.plus(side * radius * 0.3, 0.0), radius * 0.75, radius * 0.95, skin)
  }

  oval(
    pen,
    center.plus(radius * 0.5, radius * -1.2),
    radius * 0.55,
    radius * 0.28,
    rgb(0x4c8a3a),
    tilt: -0.6,
  )
}
