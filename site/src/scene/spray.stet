// Sparks, splashes, ripples, steam and confetti. They're only for show.
import math { tau }
import random { Rng }
import ../rules/cell { Cell, sea_level }
import ../rules/cooling { wet_faces }
import ../rules/game { Blob }
import ../rules/grid { Point, cell_count, center }
import ./brush { Brush, xy }
import ./camera { waterline }
import ./color { hex }

// Gravity is in units of height for each second squared.
table Kind | lifetime: F64 | gravity: F64 {
  spark    | 0.9           | 70.0
  droplet  | 0.8           | 70.0
  steam    | 2.2           | 0.0
  confetti | 2.6           | 22.0
  ripple   | 1.8           | 0.0
}

data Mote {
  kind: Kind,
  start: Point,
  height: F64,
  drift: Point = Point {},
  climb: F64 = 0.0,
  age: F64 = 0.0,
}

pub type Spray { motes: List<Mote>, rng: Rng }

pub fn Spray.new() -> Spray { Spray { motes: [], rng: random.new(1) } }

pub fn Spray.splash(edit self, blob: Blob, cell: Cell) {
  (start, height) = (center(blob.landing), max(waterline, F64(cell.solid_height())))
  is_wet = cell.solid_height() <= sea_level
  if is_wet { @motes.push(Mote { kind: :ripple, start, height }) }
  for count in 0..14 + blob.units {
    kind: Kind = if is_wet and count % 2 == 0 { :droplet } else { :spark }
    drift = @any_way(1.2 + F64(blob.units) * 0.03)
    climb = 16.0 + 26.0 * @rng.float()
    @motes.push(Mote { kind, start, height, drift, climb })
  }
}

pub fn Spray.cheer(edit self, start: Point, height: F64) {
  for _ in 0..110 {
    drift = @any_way(1.7)
    climb = 14.0 + 18.0 * @rng.float()
    @motes.push(Mote { kind: :confetti, start, height, drift, climb })
  }
}

fn Spray.any_way(edit self, most: F64) -> Point {
  angle = @rng.float() * tau
  Point.at_angle(angle) * (@rng.float() * most)
}

pub fn Spray.advance(edit self, cells: [Cell], seconds: F64) {
  for edit mote in @motes { mote.age += seconds }
  @motes.retain(mote => mote.age < mote.kind.lifetime)

  // Steam rises just where the rules say that water is chilling the lava.
  for place in 0..cell_count {
    if cells[place].heat < 200 { continue }
    if @rng.float() >= F64(wet_faces(cells, place)) * 0.5 * seconds { continue }
    start = center(place) + @any_way(0.5)
    climb = 4.0 + 4.0 * @rng.float()
    @motes.push(Mote { kind: :steam, start, height: 1.0, drift: Point { x: 0.25 }, climb })
  }
}

// Ripples lie on the sea, so they're drawn before the land.
pub fn Spray.draw_ripples(self, brush: Brush) {
  for mote in @motes {
    if mote.kind != :ripple { continue }
    life = mote.age / mote.kind.lifetime
    middle = brush.camera.project(mote.start, waterline)
    color = hex(0xe9fffa).css(opacity: 0.6 * (1.0 - life))
    for reach in [4.6, 3.4] { brush.ring(middle, reach * life.sqrt(), color) }
  }
}

pub fn Spray.draw(self, brush: Brush) {
  scale = brush.camera.scale
  for mote in @motes {
    life = mote.age / mote.kind.lifetime
    height = mote.height + (mote.climb - mote.kind.gravity * mote.age / 2.0) * mote.age
    if height < mote.height { continue }
    at = brush.camera.project(mote.start + mote.drift * mote.age, height)
    match mote.kind {
      :spark =>
        brush.disc(at, scale * (0.08 - 0.05 * life), hex(0xffe06a).mixed(hex(0xff4a10), life).css())
      :droplet => brush.disc(at, scale * (0.06 - 0.03 * life), "#dffaffd0")
      :steam => brush.glow(
        at,
        scale * (0.35 + 0.7 * life),
        hex(0xfff1ea),
        1.5 * life.sqrt() * (1.0 - life).powi(2),
      )
      :confetti => brush.oval(
        at,
        xy(0.09, 0.04) * scale,
        "hsl({mote.climb * 97.0} 95% 70%)",
        tilt: mote.climb * life,
      )
      :ripple => continue
    }
  }
}
