// The evening sky, and the islands on the horizon.
import ./brush { Brush, scatter, xy }
import ./color { hex }

pub fn draw(brush: Brush) {
  (width, horizon) = (brush.camera.size.x, brush.camera.horizon())
  brush.band(0.0, horizon + 1.0, [
    (0.0, "#161636"), (0.5, "#3f2c5e"), (0.82, "#a9526b"), (1.0, "#f6a267"),
  ])
  for star in 1..50 {
    depth = scatter(star + 100)
    twinkle = 0.6 + 0.3 * (brush.seconds * 1.5 + F64(star)).sin()
    brush.disc(
      xy(scatter(star) * width, depth * horizon * 0.7),
      0.9,
      hex(0xffffff).css(opacity: twinkle * (1.0 - depth)),
    )
  }

  sun = xy(sun_x(brush), horizon)
  brush.glow(sun, brush.camera.scale * 3.5, hex(0xffb46e), 0.6)
  brush.disc(sun, brush.camera.scale * 0.55, "#ffe3a8")
  for (share, size) in [(0.3, 0.5), (0.36, 0.9), (0.83, 0.6), (0.95, 1.1)] {
    draw_far_island(brush, share * width, size)
  }
}

pub fn sun_x(brush: Brush) -> F64 { brush.camera.size.x * 0.68 }

fn draw_far_island(brush: Brush, x: F64, size: F64) {
  outline = [
    xy(-1.6, 0.1), xy(-0.7, -0.14), xy(-0.2, -0.42), xy(0.1, -0.38), xy(0.6, -0.16), xy(1.8, 0.1),
  ]
  brush.figure(
    xy(x, brush.camera.horizon()),
    () => brush.fill(outline.map(point => point * size), "#6b4269"),
  )
}
