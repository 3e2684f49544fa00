// The sky, the hills and the trees. The sun comes up as the market's opening draws near.
import browser
import ./layout { Layout }
import ./paint { Color, Pen, Point, at, between, disc, line, oval, rgb, scatter }

// `morning` goes from 0 at the start of a round to 1 when the market opens.
pub fn draw(pen: Pen, layout: Layout, morning: F64, seconds: F64) {
  (from, to) = (layout.top_left(), layout.bottom_right())
  draw_sky(pen, from, to, morning)
  draw_sun(pen, at(400.0, between(-255.0, -470.0, morning)), morning)
  for cloud in 0..5 { draw_cloud(pen, cloud, morning, seconds) }

  draw_hill(pen, from, to, -235.0, 38.0, rgb(0x9a7fa6).mixed(rgb(0x93bcb4), morning))
  draw_hill(pen, from, to, -165.0, 26.0, rgb(0x6f8570).mixed(rgb(0x83b06a), morning))
  for tree in -22..22 {
    x = F64(tree) * 74.0 + 30.0 * scatter(tree, 1)
    if from.x - 40.0 < x < to.x + 40.0 {
      draw_tree(pen, at(x, ridge(x, -165.0, 26.0) + 22.0 + 22.0 * scatter(tree, 2)), tree, morning)
    }
  }

  draw_hill(pen, from, to, -72.0, 8.0, rgb(0x68873f).mixed(rgb(0x8ab84a), morning))
  draw_yard(pen, from, to, morning)
}

fn draw_sky(pen: Pen, from: Point, to: Point, morning: F64) {
  sky = pen.create_linear_gradient(0, -620, 0, -200)
  sky.add_color_stop(0, rgb(0x4a5596).mixed(rgb(0x62b0e6), morning).css())
  sky.add_color_stop(0.55, rgb(0xd98f9a).mixed(rgb(0xb5dff2), morning).css())
  sky.add_color_stop(1, rgb(0xffcf8a).mixed(rgb(0xfff4cf), morning).css())
  pen.fill_style = sky
  pen.fill_rect(from.x, from.y, to.x - from.x, to.y - from.y)
}

fn draw_sun(pen: Pen, center: Point, morning: F64) {
  light = rgb(0xffdf9a).mixed(rgb(0xfffbe0), morning)
  for radius in [110.0, 82.0, 60.0] { disc(pen, center, radius, light.faded(0.16)) }
  disc(pen, center, 42.0, light)
}

fn draw_cloud(pen: Pen, cloud: Int, morning: F64, seconds: F64) {
  x = (F64(cloud) * 430.0 + seconds * (3.0 + F64(cloud))).floor_mod(2150.0) - 1000.0
  center = at(x, -370.0 - 210.0 * scatter(cloud, 9))
  color = rgb(0xf7c0b4).mixed(paint.white, morning).faded(0.55)
  paint.box(pen, center, 170.0, 18.0, color, radius: 9.0)
  paint.box(pen, center.plus(45.0, -22.0), 90.0, 16.0, color, radius: 8.0)
}

fn ridge(x: F64, level: F64, swell: F64) -> F64 {
  level + swell * ((x / 210.0 + level).sin() + 0.4 * (x / 93.0 + swell).sin())
}

fn draw_hill(pen: Pen, from: Point, to: Point, level: F64, swell: F64, color: Color) {
  var outline: List<Point> = [to, at(from.x, to.y)]
  for step in 0..=80 {
    x = between(from.x, to.x, F64(step) / 80.0)
    outline.push(at(x, ridge(x, level, swell)))
  }

  paint.polygon(pen, outline, color)
}

fn draw_tree(pen: Pen, foot: Point, tree: Int, morning: F64) {
  leaves = rgb(0x3f6148).mixed(rgb(0x4f8c45), morning).mixed(rgb(0xb59a3c), scatter(tree, 3) * 0.45)
  crown = foot.plus(0.0, -40.0)
  line(pen, [foot, crown], 6.0, rgb(0x55402f))
  oval(pen, crown.plus(0.0, 4.0), 29.0, 17.0, leaves)
  disc(pen, crown.plus(0.0, -7.0), 19.0, leaves)
  for apple in 0..5 {
    place = crown.toward(F64(apple + tree) * 1.26, 8.0 + 9.0 * scatter(tree, apple))
    disc(pen, place, 2.6, rgb(0xd8503c))
  }
}

// The press and the bicycle stand on bare earth.
fn draw_yard(pen: Pen, from: Point, to: Point, morning: F64) {
  earth = rgb(0x9c7d58).mixed(rgb(0xc7a56f), morning)
  draw_hill(pen, from, to, -30.0, 4.0, earth)
  for pebble in 0..70 {
    place = at(scatter(pebble, 4) * 1800.0 - 950.0, scatter(pebble, 5).powi(2) * 240.0 - 14.0)
    oval(pen, place, 3.0 + 5.0 * scatter(pebble, 6), 2.0, earth.mixed(paint.ink, 0.15))
  }
}
