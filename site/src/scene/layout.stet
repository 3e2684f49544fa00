// Fits the scene to the canvas, whatever its shape.
import ./paint { Point, at }

// The part of the scene that has to be seen, measured from the ground at the middle of the press.
data Framing { left: F64, right: F64, top: F64, bottom: F64 }

const wide = Framing { left: -690.0, right: 530.0, top: -575.0, bottom: 30.0 }
const tall = Framing { left: -274.0, right: 258.0, top: -570.0, bottom: 205.0 }

// `origin` is where the foot of the press is on the canvas. In a tall layout, the bicycle stands in
// front of the press and not beside it.
pub data Layout { width: F64, height: F64, origin: Point, scale: F64, is_tall: Bool }

pub fn Layout.new(width: F64, height: F64) -> Layout {
  is_tall = width < height * 1.15
  framing = if is_tall { tall } else { wide }
  scale = min(width / (framing.right - framing.left), height / (framing.bottom - framing.top))

  // Spare room goes equally to the two sides, and mostly to the sky.
  spare_height = height - (framing.bottom - framing.top) * scale
  x = width / 2.0 - (framing.left + framing.right) / 2.0 * scale
  y = spare_height * 0.8 - framing.top * scale
  Layout { width, height, origin: at(x, y), scale, is_tall }
}

pub fn Layout.on_canvas(self, point: Point) -> Point {
  @origin.plus(point.x * @scale, point.y * @scale)
}

pub fn Layout.top_left(self) -> Point { at(-@origin.x / @scale, -@origin.y / @scale) }

pub fn Layout.bottom_right(self) -> Point { @top_left().plus(@width / @scale, @height / @scale) }
