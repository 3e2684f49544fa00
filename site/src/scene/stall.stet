// The market stall, where a customer turns up for each bottle as the opening draws near.
import browser
import math { tau }
import ./motion { Motion }
import ./paint { Color, Pen, Point, at, between, box, cream, dark_wood, disc, ink, line, rgb }

const red = rgb(0xc23b2c)
const coats = [0x3f6fa3, 0xd99a2b, 0x7d4f8f, 0x2f8577, 0xc95b4a, 0x56638a, 0x8a9a3b, 0xb5688f]

pub fn draw(pen: Pen, customers: Int, morning: F64, motion: Motion) {
  pen.save()
  pen.translate(350, -44)
  draw_booth(pen, morning > 0.999)
  draw_clock(pen, at(0.0, -178.0), morning)
  for customer in reverse 0..customers {
    // Each one sets off a little later than the last, and all are there before the opening.
    walked = (morning - 0.9 * F64(customer) / F64(max(customers - 1, 1)) + 0.16) / 0.16
    if walked > 0.0 { draw_customer(pen, customer, walked, motion) }
  }

  pen.restore()
}

fn draw_booth(pen: Pen, is_open: Bool) {
  paint.oval(pen, at(0.0, 0.0), 84.0, 7.0, ink.faded(0.2))
  box(pen, at(-62.0, -120.0), 124.0, 80.0, rgb(0xdcc49a))
  for x in [-62.0, 62.0] { line(pen, [at(x, 0.0), at(x, -120.0)], 6.0, dark_wood) }
  for apple in 0..9 {
    color = if apple % 3 == 1 { rgb(0x9fc043) } else { red }
    disc(pen, at(F64(apple) * 12.0 - 48.0, -53.0 - F64(apple % 2) * 3.0), 7.0, color)
  }

  box(pen, at(-68.0, -50.0), 136.0, 50.0, paint.wood)
  box(pen, at(-72.0, -52.0), 144.0, 7.0, paint.pale_wood)
  for stripe in 0..7 {
    color = if stripe % 2 == 0 { red } else { cream }
    (eave, top) = (at(F64(stripe) * 22.0 - 77.0, -112.0), at(F64(stripe) * 16.0 - 56.0, -148.0))
    paint.polygon(pen, [eave, top, top.plus(16.0, 0.0), eave.plus(22.0, 0.0)], color)
    paint.oval(pen, eave.plus(11.0, 0.0), 11.0, 8.0, color)
  }

  box(pen, at(-35.0, -100.0), 70.0, 22.0, if is_open { rgb(0x2f7d3b) } else { ink })
  paint.label(pen, if is_open { "OPEN" } else { "CLOSED" }, at(0.0, -88.0), 13.0, cream)
}

// The red part of the face is the time that has gone.
fn draw_clock(pen: Pen, center: Point, morning: F64) {
  (noon, hand) = (-tau / 4.0, (morning - 0.25) * tau)
  disc(pen, center, 32.0, dark_wood)
  disc(pen, center, 27.0, cream)
  pen.begin_path()
  pen.move_to(center.x, center.y)
  pen.arc(center.x, center.y, 27, noon, hand)
  paint.fill(pen, red.faded(0.7))
  for hour in 0..12 {
    disc(pen, center.toward(F64(hour) * tau / 12.0, 23.0), 1.3, ink)
  }

  line(pen, [center, center.toward(hand, 21.0)], 3.0, ink)
}

fn draw_customer(pen: Pen, customer: Int, walked: F64, motion: Motion) {
  place = F64(customer) * 28.0 - 50.0
  is_served = motion.triumph >= 1.0
  hop = if is_served {
    max((motion.seconds * 6.0 + F64(customer) * 2.0).sin(), 0.0) * 9.0
  } else {
    0.0
  }

  feet = at(between(place + 320.0, place, walked), 20.0 + F64(customer % 2) * 12.0 - hop)
  stride = if walked < 1.0 { (walked * 40.0).sin() * 7.0 } else { 3.5 }
  height = 52.0 + 14.0 * paint.scatter(customer, 2) + (motion.seconds * 2.0 + F64(customer)).sin()
  head = feet.plus(0.0, -height - 6.0)
  skin = rgb(0xf3c9a0).mixed(rgb(0x7a4a2b), (F64(customer) * 0.37).floor_mod(1.0))

  pen.global_alpha = min(walked * 5.0, 1.0)
  for step in [stride, -stride] {
    line(pen, [feet.plus(step, 0.0), feet.plus(0.0, -26.0)], 5.0, ink)
  }

  box(
    pen,
    feet.plus(-11.0, -height),
    22.0,
    height - 18.0,
    rgb(coats[customer % coats.size]),
    radius: 9.0,
  )
  disc(pen, head, 9.0, skin)
  disc(pen, head.plus(-4.0, 0.0), 1.2, ink)
  paint.oval(pen, head.plus(0.0, -6.0), 13.0, 2.5, dark_wood)
  box(pen, head.plus(-7.0, -14.0), 14.0, 8.0, dark_wood)
  if is_served { draw_raised_bottle(pen, head.plus(-15.0, -8.0), skin) }
  pen.global_alpha = 1
}

fn draw_raised_bottle(pen: Pen, hand: Point, skin: Color) {
  line(pen, [hand.plus(8.0, 22.0), hand], 4.0, skin)
  line(pen, [hand, hand.plus(0.0, -10.0)], 8.0, paint.cider)
  line(pen, [hand, hand.plus(0.0, -20.0)], 3.0, paint.cider)
}
