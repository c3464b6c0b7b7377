// The goat, and the flag that it's heading for.
import browser
import math { pi }
import ../rules/game { Game, ticks_per_hop }
import ../rules/grid { Place }
import ../rules/level { goat_home }
import ./brush { Brush, xy }
import ./camera { Camera }
import ./looks { Look }
import ./patch { Patch }

const coat = "#fffaf0"
const shaded_coat = "#d5cabd"

// The goat is `share` of the way through a hop, or is standing if both places are the same.
pub data Hop { from: Place, to: Place, share: F64 = 0.0 }

pub fn current_hop(game: Game, tick_share: F64) -> Hop {
  match game.stage {
    :building | :cooling => Hop { from: goat_home, to: goat_home }
    :walking(trek, ticks) => hop_along(trek.path, (F64(ticks) + tick_share) / F64(ticks_per_hop))
    :judged(trek) => hop_along(trek.path, F64(trek.steps()))
  }
}

// Where the goat stopped, if it has failed.
pub fn stuck_at(game: Game) -> Place? {
  if game.has_failed() { game.verdict()?.path.last() } else { none }
}

fn hop_along(path: [Place], hops: F64) -> Hop {
  last = path.size - 1
  done = hops.floor().to_int_clamped(0, last)
  if done == last { return Hop { from: path[last], to: path[last] } }
  Hop { from: path[done], to: path[done + 1], share: hops - F64(done) }
}

pub fn draw(brush: Brush, game: Game, hop: Hop, looks: [Look]) {
  start = brush.camera.top_of(hop.from, looks[hop.from])
  end = brush.camera.top_of(hop.to, looks[hop.to])

  // It jumps for joy at the flag, and for another reason if lava reaches its home.
  is_dancing = game.is_won() or not game.seabed.cells[hop.to].is_cool()
  leap = if is_dancing { (brush.seconds * 7.0).sin().abs() } else { (hop.share * pi).sin() }
  brush.figure(start + (end - start) * hop.share, () => {
    brush.oval(xy(0.0, 0.06), xy(0.34, 0.12), "#0a102048")
    brush.pen.translate(0.0, 0.05 - leap * 0.35)
    brush.pen.scale(if end.x < start.x - 1.0 { -1.1 } else { 1.1 }, 1.1)
    draw_body(brush, leap)
    draw_head(brush)
  })
}

// This leaves room for it to leap.
pub fn home_patch(camera: Camera, looks: [Look]) -> Patch {
  foot = camera.top_of(goat_home, looks[goat_home])
  Patch.around(foot + xy(0.06, -0.6) * camera.scale, xy(1.0, 1.4) * camera.scale)
}

// In a small window a goat that's stuck is drawn larger than life, so that it can be found.
fn stuck_scale(camera: Camera) -> F64 { max(camera.scale, 26.0) }

pub fn stuck_patch(camera: Camera, place: Place, look: Look) -> Patch {
  (foot, scale) = (camera.top_of(place, look), stuck_scale(camera))
  Patch.around(foot + xy(0.06, -0.42) * scale, xy(1.0, 1.04) * scale)
}

// It's drawn in `patch`, which may have been moved from where it stands. The shade behind it sets
// it off from a pale cliff.
pub fn draw_stuck(brush: Brush, place: Place, look: Look, patch: Patch) {
  (camera, scale) = (brush.camera, stuck_scale(brush.camera))
  moved = patch.middle() - stuck_patch(camera, place, look).middle()
  brush.disc(patch.middle(), 0.6 * scale, "#0c1a2e90")
  brush.figure(camera.top_of(place, look) + moved, () => {
    brush.pen.translate(0.0, 0.05)
    brush.pen.scale(1.1 * scale / camera.scale, 1.1 * scale / camera.scale)
    draw_body(brush, 0.0)
    draw_head(brush, is_refusing: true)
  })
}

fn draw_body(brush: Brush, leap: F64) {
  for (hip, color) in [(-0.11, shaded_coat), (0.1, shaded_coat), (-0.2, coat), (0.18, coat)] {
    hoof = xy(hip * (1.0 + leap * 0.8), -0.03)
    brush.line([xy(hip, -0.3), hoof], color, 0.065)
    brush.disc(hoof, 0.036, "#4a3a36")
  }

  brush.line([xy(-0.24, -0.42), xy(-0.33 + 0.03 * (brush.seconds * 5.0).sin(), -0.54)], coat, 0.07)
  brush.oval(xy(0.0, -0.24), xy(0.22, 0.06), shaded_coat)
  brush.oval(xy(0.0, -0.36), xy(0.29, 0.15), coat)
  brush.line([xy(0.18, -0.4), xy(0.26, -0.58)], coat, 0.15)
}

fn draw_head(brush: Brush, is_refusing: Bool = false) {
  brush.pen.translate(0.26, -0.6)
  brush.pen.rotate(
    if is_refusing { 0.22 * (brush.seconds * 7.0).sin() } else { 0.08 * brush.seconds.sin() }
  )
  brush.line(
    [xy(0.02, -0.06), xy(-0.01, -0.19), xy(-0.09, -0.26), xy(-0.18, -0.25)],
    "#c79a58",
    0.05,
  )
  brush.fill([xy(0.08, 0.07), xy(0.18, 0.09), xy(0.11, 0.24)], shaded_coat)
  brush.oval(xy(0.06, 0.0), xy(0.165, 0.1), coat, tilt: 0.4)
  brush.oval(xy(-0.11, -0.01), xy(0.085, 0.036), shaded_coat, tilt: -0.4)
  brush.disc(xy(0.07, -0.02), 0.022, "#241723")
  brush.disc(xy(0.205, 0.05), 0.022, "#e08f8f")
}

pub fn draw_flag(brush: Brush, goal: Place, look: Look) {
  flutter = 0.05 * (brush.seconds * 4.0).sin()
  brush.figure(brush.camera.top_of(goal, look), () => {
    brush.oval(xy(0.0, 0.0), xy(0.36, 0.22), "#ffe06a80")
    brush.pen.translate(0.2, -0.12)
    brush.pen.scale(1.15, 1.2)
    brush.line([xy(0.0, 0.0), xy(0.0, -1.35)], "#fff3dc", 0.055)
    cloth = [
      xy(0.02, -1.33),
      xy(0.35, -1.27 + flutter),
      xy(0.72, -1.1 - flutter),
      xy(0.35, -0.97 + flutter),
      xy(0.02, -0.88),
    ]
    brush.fill(cloth, "#ffc933")
  })
}
