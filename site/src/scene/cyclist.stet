// Whoever is on the bicycle, seen from the side and facing right.
import browser
import math { tau }
import ../rules/round { Rider }
import ./motion { Motion }
import ./paint { Color, Pen, Point, at, between, disc, ink, line, oval, rgb }

data Outfit { jersey: Color, trousers: Color, hair: Color, skin: Color }

fn outfit_of(rider: Rider) -> Outfit {
  match rider {
    :player => Outfit {
      jersey: rgb(0xd8452f),
      trousers: rgb(0x33527d),
      hair: rgb(0x4a2a17),
      skin: rgb(0xe5ab7c),
    }
    :gran => Outfit {
      jersey: rgb(0x8a5aa8),
      trousers: rgb(0x4f5a45),
      hair: rgb(0xeceaf0),
      skin: rgb(0xf0c3a2),
    }
  }
}

// Where a knee or an elbow has to be, between two bones of one length. `bend` is 1 or -1.
fn joint(from: Point, to: Point, bone: F64, bend: F64) -> Point {
  (across, down) = (to.x - from.x, to.y - from.y)
  opening = min(across.hypot(down) / (2.0 * bone), 1.0).acos()
  from.toward(down.atan2(across) + bend * opening, bone)
}

pub fn draw_leg(pen: Pen, rider: Rider, hip: Point, pedal: Point, is_far: Bool) {
  ankle = pedal.plus(-5.0, -11.0)
  knee = joint(hip, ankle, 66.0, -1.0)
  cloth = outfit_of(rider).trousers.mixed(ink, if is_far { 0.4 } else { 0.0 })
  line(pen, [hip, knee], 25.0, cloth)
  line(pen, [knee, ankle], 18.0, cloth)
  line(pen, [ankle.plus(-2.0, 4.0), ankle.plus(18.0, 5.0)], 12.0, rgb(0x4a2a17))
}

// The harder the work, the further the rider leans over the handlebars.
pub fn draw_body(pen: Pen, rider: Rider, hip: Point, grip: Point, motion: Motion) {
  outfit = outfit_of(rider)
  sway = (motion.crank * 2.0).sin() * 0.03 * motion.effort + (motion.seconds * 2.2).sin() * 0.012
  lean = between(-1.3, -0.86, motion.effort) + sway
  shoulder = hip.toward(lean, 68.0)
  line(pen, [hip.toward(lean, 12.0), shoulder], 40.0, outfit.jersey)

  pen.save()
  neck = shoulder.toward(lean, 32.0)
  pen.translate(neck.x, neck.y)
  pen.rotate((lean + 1.3) * 0.4)
  draw_head(pen, rider, motion.effort)
  pen.restore()

  line(
    pen,
    [shoulder, joint(shoulder, grip, 46.0, 1.0), grip],
    15.0,
    outfit.jersey.mixed(ink, 0.18),
  )
  disc(pen, grip, 8.0, outfit.skin)
}

fn draw_head(pen: Pen, rider: Rider, effort: F64) {
  outfit = outfit_of(rider)
  disc(pen, at(-5.0, -4.0), 22.0, outfit.hair)
  disc(pen, at(3.0, 1.0), 19.0, outfit.skin)
  disc(pen, at(21.0, 2.0), 4.5, outfit.skin)
  disc(pen, at(5.0, 7.0), 5.5, rgb(0xe2503c).faded(between(0.25, 0.8, effort)))
  oval(pen, at(12.0, -3.0), 2.2, between(2.6, 1.0, effort), ink)
  draw_mouth(pen, effort)
  match rider {
    :player => draw_straw_hat(pen)
    :gran => {
      oval(pen, at(0.0, -16.0), 18.0, 8.0, outfit.hair)
      disc(pen, at(-21.0, -22.0), 11.0, outfit.hair)
      paint.hoop(pen, at(13.0, -3.0), 6.5, 1.6, ink)
      line(pen, [at(6.0, -4.0), at(-10.0, -6.0)], 1.6, ink)
    }
  }
}

// The rider smiles at rest, and puffs at work.
fn draw_mouth(pen: Pen, effort: F64) {
  lips = rgb(0x7a2a1c)
  if effort > 0.4 { return oval(pen, at(15.0, 11.0), 3.0, 3.4 * effort, lips) }
  line(pen, [at(10.0, 9.0), at(13.0, 12.0), at(18.0, 11.5)], 1.8, lips)
}

fn draw_straw_hat(pen: Pen) {
  straw = rgb(0xf2d283)
  pen.begin_path()
  pen.arc(-1, -15, 19, tau / 2.0, tau)
  paint.fill(pen, straw)
  line(pen, [at(-17.0, -19.0), at(15.0, -19.0)], 5.0, rgb(0x14807a))
  oval(pen, at(0.0, -14.0), 34.0, 4.0, straw)
}
