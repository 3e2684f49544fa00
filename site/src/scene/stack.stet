// The layers, drawn as if cut open so that the player can see the juice and the packing inside.
import browser
import math { tau }
import ../names
import ../rules/cloth { Cloth, ticks_to_burst }
import ../rules/layer { Layer }
import ../rules/pulp { Pulp, ring_count }
import ./paint { Color, Pen, alarm, at, box, cream, fraction, ink, line, rgb, scatter, white }
import ./shape { Shape, half_width, rack_thickness }

const dry_pulp = rgb(0xe6d3a8)
const wet_pulp = rgb(0xee9d17)
const packed_pulp = rgb(0x45190a)
const stretched_cloth = rgb(0xffa23e)
const drops_per_bead = 800

// `slide` is how far the layer is from its place, to the right. Its rack and its pegs stay there.
pub fn draw_layer(pen: Pen, layer: Layer, shape: Shape, position: Int, slide: F64) {
  // A whole cloth that's over its limit is outlined in red, and tagged with a warning.
  spec is_over = layer.cloth.strain > layer.cloth.weave.limit and not layer.cloth.is_burst()
  claim if is_over {
    paint.stroke(color: alarm) called and paint.label(words: "LET GO!") called
  }

  claim if not is_over { paint.label(words: "LET GO!") never called }

  // The pegs show where that limit is.
  claim layer.cloth.is_burst()
    or (draw_peg(shape: shape, side: -1.0) called and draw_peg(shape: shape, side: 1.0) called)

  draw_rack(pen, shape.top + shape.height)
  draw_bundle(pen, layer, shape, position, slide)
  if not layer.cloth.is_burst() {
    draw_peg(pen, shape, -1.0)
    draw_peg(pen, shape, 1.0)
  }
}

// Draws the pulp in its cloth, which fades as it slides out beyond the frame.
pub fn draw_bundle(pen: Pen, layer: Layer, shape: Shape, position: Int, slide: F64) {
  pen.save()
  pen.translate(slide, shape.middle())
  pen.global_alpha = paint.between(1.0, 0.0, (slide.abs() - 300.0) / 100.0)
  trace_outline(pen, shape)
  fill_with_pulp(pen, layer.pulp, shape)
  draw_cloth(pen, layer.cloth)
  draw_peel(pen, paint.peel(layer.pulp.apple), shape, position)
  draw_beads(pen, layer.pulp, shape, position)
  if layer.cloth.weave == :patched { draw_patches(pen, shape) }
  if layer.cloth.is_burst() {
    for side in [-1.0, 1.0] { draw_rip(pen, shape, side) }
  }

  draw_tag(pen, layer)
  pen.restore()
}

fn draw_rack(pen: Pen, top: F64) {
  box(
    pen,
    at(-half_width - 8.0, top),
    2.0 * half_width + 16.0,
    rack_thickness,
    paint.pale_wood,
    radius: 2.0,
  )
}

// Each end is half an ellipse, whose outer edge is exactly at the layer's reach.
fn trace_outline(pen: Pen, shape: Shape) {
  corner = half_width - 14.0
  (across, down) = (shape.reach() - corner - 2.5, shape.height / 2.0 - 2.5)
  pen.begin_path()
  pen.ellipse(corner, 0, across, down, 0, -tau / 4.0, tau / 4.0)
  pen.ellipse(-corner, 0, across, down, 0, tau / 4.0, tau * 0.75)
  pen.close_path()
}

// Wet pulp is golden and dry pulp is pale. Both darken as they pack.
fn fill_with_pulp(pen: Pen, pulp: Pulp, shape: Shape) {
  gradient = pen.create_linear_gradient(-shape.reach(), 0, shape.reach(), 0)
  for index, ring in pulp.rings {
    color = dry_pulp
      .mixed(wet_pulp, F64(ring.drops) / F64(pulp.apple.juice) * 1.4 - 0.4)
      .mixed(packed_pulp, fraction(ring.packing).sqrt() * 1.6 - 0.25)
    offset = (F64(index) + 0.5) / F64(2 * ring_count)
    gradient.add_color_stop(0.5 - offset, color.css())
    gradient.add_color_stop(0.5 + offset, color.css())
  }

  pen.fill_style = gradient
  pen.fill()
}

fn cloth_color(cloth: Cloth) -> Color {
  if cloth.is_burst() { return rgb(0xa39580) }
  if cloth.is_tearing() { return alarm }
  cream.mixed(stretched_cloth, (F64(cloth.strain) / F64(cloth.weave.limit) - 0.7) / 0.25)
}

fn draw_cloth(pen: Pen, cloth: Cloth) {
  if cloth.is_tearing() { paint.fill(pen, alarm.faded(0.35)) }
  paint.stroke(pen, 5.0, cloth_color(cloth))
  pen.set_line_dash([3.0, 6.0])
  paint.stroke(pen, 1.2, ink.faded(0.35))
  pen.set_line_dash(List<F64>())
}

// Flecks of peel tell the apples apart. They stay clear of the edges, which the player has to read.
fn draw_peel(pen: Pen, color: Color, shape: Shape, position: Int) {
  pen.begin_path()
  for fleck in 0..26 {
    across = (F64(fleck) / 25.0 - 0.5) * shape.reach() * 1.4
    center = at(across, (height_in_layer(fleck, 2, position) - 0.5) * (shape.height - 18.0))
    tilt = scatter(fleck, position) * tau
    pen.move_to(center.x, center.y)
    pen.ellipse(center.x, center.y, 5.5, 2.2, tilt, 0, tau)
  }

  paint.fill(pen, color.faded(0.8))
}

// A bead marks every 800th drop, counting out from the core. As the juice moves the marks move with
// it, so what the player sees seeping is the real flow.
fn draw_beads(pen: Pen, pulp: Pulp, shape: Shape, position: Int) {
  var inside = 0
  pen.begin_path()
  for index, ring in pulp.rings {
    for bead in inside.ceil_div(drops_per_bead)..(inside + ring.drops).ceil_div(drops_per_bead) {
      out = (F64(index) + F64(bead * drops_per_bead - inside) / F64(ring.drops)) / F64(ring_count)
      for side in [-1, 1] {
        x = F64(side) * out * (shape.reach() - 9.0)
        y = (height_in_layer(bead, side, position) - 0.5) * (shape.height - 16.0)
          * (1.0 - out.powi(6) * 0.8)
        pen.move_to(x, y)
        pen.arc(x, y, 2.4, 0, tau)
      }
    }

    inside += ring.drops
  }

  paint.fill(pen, rgb(0xffee9c))
}

// Stepping by the golden ratio spreads things evenly from the top of a layer to the bottom.
fn height_in_layer(index: Int, salt: Int, position: Int) -> F64 {
  (F64(index) * 0.618 + scatter(position, salt) + 0.15 * scatter(index, position)).floor_mod(1.0)
}

fn draw_patches(pen: Pen, shape: Shape) {
  for corner in [at(-92.0, -shape.height / 2.0), at(62.0, shape.height / 2.0 - 14.0)] {
    box(pen, corner, 30.0, 14.0, rgb(0x5d86ad))
    for stitch in [7.0, 15.0, 23.0] {
      line(pen, [corner.plus(stitch, 3.0), corner.plus(stitch, 11.0)], 1.2, cream)
    }
  }
}

// A peg reaches in from the frame, and its tip marks the cloth's limit.
fn draw_peg(pen: Pen, shape: Shape, side: F64) {
  tip = at(side * (half_width + shape.peg), shape.middle())
  line(pen, [tip.plus(side * 10.0, 0.0), at(side * 212.0, tip.y)], 6.0, paint.brass)
  paint.polygon(pen, [tip, tip.plus(side * 14.0, -9.0), tip.plus(side * 14.0, 9.0)], white)
}

fn draw_rip(pen: Pen, shape: Shape, side: F64) {
  edge = at(side * shape.reach(), 0.0)
  for lump in 0..7 {
    center = edge.plus(
      side * (scatter(lump, 3) * 26.0 - 10.0),
      (scatter(lump, 4) - 0.3) * shape.height * 0.6,
    )
    paint.disc(
      pen,
      center,
      6.0 + 5.0 * scatter(lump, 5),
      rgb(0xb87a2c).mixed(dry_pulp, scatter(lump, 6)),
    )
  }

  for flap in [-1.0, 1.0] {
    root = edge.plus(side * -16.0, flap * shape.height * 0.42)
    tip = root.plus(side * 40.0, flap * 8.0 + 6.0)
    paint.polygon(
      pen,
      [root.plus(0.0, -5.0), tip, root.plus(side * 18.0, 3.0), root.plus(0.0, 6.0)],
      rgb(0xcbbfa8),
    )
  }
}

// The tag names the apples. While the cloth is tearing, it fills with red until the burst.
fn draw_tag(pen: Pen, layer: Layer) {
  (corner, width, height) = (at(-50.0, -10.0), 100.0, 20.0)
  if layer.cloth.is_tearing() {
    box(pen, corner, width, height, ink)
    box(pen, corner, width * F64(layer.cloth.ticks_over) / F64(ticks_to_burst), height, alarm)
    paint.label(pen, "LET GO!", at(0.0, 1.0), 15.0, white)
  } else if layer.cloth.is_burst() {
    box(pen, corner, width, height, ink.faded(0.8))
    paint.label(pen, "Burst", at(0.0, 1.0), 14.0, cream)
  } else {
    box(pen, corner, width, height, cream)
    paint.apple(pen, at(-38.0, 1.5), 6.5, paint.peel(layer.pulp.apple))
    paint.label(pen, names.apple(layer.pulp.apple), at(10.0, 1.0), 14.0, ink)
  }
}
