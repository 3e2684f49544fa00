// Where each layer is and how far it bulges. Distances are measured from the ground at the middle
// of the press, so heights are negative.
import ../rules/cloth { Cloth }
import ../rules/layer { Layer }
import ../rules/press { Press }
import ./paint { between, fraction }

pub const stack_base = -178.0
pub const rack_thickness = 7.0
pub const half_width = 116.0

const stack_room = 280.0
const tallest_layer = 78.0
const strain_per_pixel = 80

// `bulge` and `peg` are how far the cloth and the tip of its peg are beyond `half_width`.
pub data Shape { top: F64, height: F64, bulge: F64, peg: F64 }

pub fn Shape.middle(self) -> F64 { @top + @height / 2.0 }

// How far the layer reaches from the middle of the press.
pub fn Shape.reach(self) -> F64 { half_width + @bulge }

fn peg_pixels(cloth: Cloth) -> Int { cloth.weave.limit / strain_per_pixel }

// Past the peg a bulge grows more slowly, so that it stays inside the frame.
fn bulge_pixels(cloth: Cloth) -> Int {
  // A cloth is drawn past its peg exactly when it's over its limit.
  claim (result > peg_pixels(cloth)) == (cloth.strain > cloth.weave.limit)

  excess = cloth.strain - cloth.weave.limit
  if excess <= 0 { return cloth.strain / strain_per_pixel }
  peg_pixels(cloth) + min(excess.ceil_div(2 * strain_per_pixel), 22)
}

pub fn height_of(layer: Layer, press: Press) -> F64 {
  fresh = min(stack_room / F64(press.layers.size) - rack_thickness, tallest_layer)
  fresh * between(0.6, 1.0, fraction(layer.pulp.wetness()))
    * between(1.0, 0.8, fraction(press.load))
}

// A whole cloth's shape is past its peg exactly when that cloth is over its limit.
pub spec fn is_true_to(outline: Shape, cloth: Cloth) -> Bool {
  cloth.is_burst() or (outline.bulge > outline.peg) == (cloth.strain > cloth.weave.limit)
}

// The shapes of the layers, from the top of the stack to the bottom.
pub fn shapes_of(press: Press) -> List<Shape> {
  claim result.size == press.layers.size
  claim every i, layer in press.layers { is_true_to(result[i], layer.cloth) }

  var shapes = List<Shape>(), top = stack_base
  for layer in reverse press.layers {
    invariant every up, outline in shapes {
      is_true_to(outline, press.layers[press.layers.size - 1 - up].cloth)
    }

    height = height_of(layer, press)
    top -= rack_thickness + height
    bulge = if layer.cloth.is_burst() { 10 } else { bulge_pixels(layer.cloth) }
    shapes.push(Shape { top, height, bulge: F64(bulge), peg: F64(peg_pixels(layer.cloth)) })
  }

  shapes.reverse()
  shapes
}
