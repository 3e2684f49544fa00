// The juice that falls from each layer, and the puddle that a burst leaves. A drip is drawn for
// every so many drops that the rules say have left, so a busy layer looks busy.
import browser
import ../rules/layer { Layer }
import ../rules/press { Press }
import ./paint { Color, Pen, Point, at, cider, oval, rgb, scatter }
import ./shape { Shape, stack_base }

const drops_per_drip = 22
const gravity = 900.0
const spray_at_a_burst = 70

type Kind = clear | cloudy | spilled

data Drip { kind: Kind, place: Point, speed: Point, size: F64 }

// What a layer was like in the last frame.
data Seen { drips_left: Int, is_burst: Bool }

pub type Drips { falling: List<Drip> = [], seen: List<Seen>, made: Int = 0 }

fn look_at(layer: Layer) -> Seen {
  Seen { drips_left: layer.pulp.drops() / drops_per_drip, is_burst: layer.cloth.is_burst() }
}

pub fn Drips.new(press: Press) -> Drips { Drips { seen: press.layers.map(look_at) } }

pub fn Drips.follow(edit self, press: Press, seconds: F64) {
  for edit drip in @falling { drip.fall(seconds) }
  for i, outline in shape.shapes_of(press) {
    // A fresh layer may hold less than the old one did, but that juice didn't drip.
    if press.is_changing(i) { @seen[i] = look_at(press.layers[i]) }
    (before, now) = (@seen[i], look_at(press.layers[i]))
    spray = if now.is_burst and not before.is_burst { spray_at_a_burst } else { 0 }
    for _ in 0..before.drips_left - now.drips_left + spray {
      @made += 1
      var drip =
        new_drip(@made, kind_from(press.layers[i]), outline, if spray > 0 { 3.0 } else { 1.0 })

      // They didn't all leave at the very end of the frame.
      drip.fall(seconds * scatter(@made, 1))
      @falling.push(drip)
    }

    @seen[i] = now
  }

  @falling.retain(drip => drip.place.y < (if drip.kind == :spilled { 8.0 } else { stack_base }))
}

fn kind_from(layer: Layer) -> Kind {
  if layer.cloth.is_burst() {
    :spilled
  } else if layer.cloth.is_tearing() {
    :cloudy
  } else {
    :clear
  }
}

// Juice from a whole cloth falls into the tray, and juice from a burst one is thrown clear of it.
fn new_drip(number: Int, kind: Kind, outline: Shape, force: F64) -> Drip {
  side = if number % 2 == 0 { 1.0 } else { -1.0 }
  (a, b) = (scatter(number, 2), scatter(number, 3))
  speed = if kind == :spilled {
    at(side * (110.0 + 70.0 * a * force), -90.0 * b * force)
  } else {
    at(side * 22.0 * a, 20.0)
  }

  place = at(side * (outline.reach() - 4.0 * b), outline.middle() + 8.0 * a)
  Drip { kind, place, speed, size: 1.8 + 1.2 * b * force }
}

fn Drip.fall(edit self, seconds: F64) {
  @speed.y += gravity * seconds
  @place = @place.plus(@speed.x * seconds, @speed.y * seconds)
}

fn color_of(kind: Kind) -> Color {
  match kind {
    :clear => rgb(0xffc53d)
    :cloudy => rgb(0xb59a66)
    :spilled => rgb(0xe89a1c)
  }
}

pub fn Drips.draw(self, pen: Pen) {
  for drip in @falling {
    oval(pen, drip.place, drip.size, drip.size * 1.6, color_of(drip.kind))
  }
}

// The area of the puddles grows with the drops that have been spilled.
pub fn draw_puddles(pen: Pen, spilled: Int) {
  radius = F64(spilled).sqrt() * 0.55
  for side in [-1.0, 1.0] {
    center = at(side * 262.0, 10.0)
    oval(pen, center, radius, radius * 0.13, cider)
    oval(
      pen,
      center.plus(-radius * 0.3, -radius * 0.04),
      radius * 0.3,
      radius * 0.02,
      paint.cream.faded(0.6),
    )
  }
}
