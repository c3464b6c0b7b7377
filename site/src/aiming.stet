// The aim, and the whole rule for which cell a click throws at. No other file can change the aim.
//
// A pointer's target is the diamond or else the ground under it, if a throw can land there. With no
// target, it neither aims nor throws. With one, a move aims at it, and so does a click, unless
// `keeps_aim` says otherwise.
import ./progress
import ./ruler
import ./rules/aim { Aim, BlobSize }
import ./rules/forecast { foresee }
import ./rules/grid { Place, Point }
import ./scene/camera { Camera }
import ./scene/marks
import ./scene/volcano
import ./session

// A point on the canvas, and the size that the canvas has.
pub data Spot { at: Point, canvas: Point }

// What a click is made with. A pen counts as a finger.
pub type Hand = moved_mouse | resting_mouse | finger

data Target { place: Place, is_diamond: Bool }

// The sliders count as keys.
type Source = nothing | keys | pointer(at: Point)

pub var aim = Aim { direction: 20, strength: 16 }
pub live foreseen = if progress.shows_forecast { foresee(session.road, @aim) } else { none }

// What last set the direction and the strength.
var source = Source.nothing

pub fn choose_size(size: BlobSize) { @aim.size = size }

// A key that can't move the aim any farther doesn't take it from the pointer.
pub fn steer(aim: Aim) {
  if aim.direction != @aim.direction or aim.strength != @aim.strength { @source = :keys }
  @aim = aim
}

pub fn lob() { session.throw(@aim) }

pub fn move(spot: Spot) {
  if target_under(spot) is some(target) { aim_at(target.place, spot) }
}

// A diamond that appears under a resting pointer takes the aim, so that the forecast is of the
// throw that a click would make.
pub fn rest(spot: Spot) {
  if @source == :keys { return }
  place = diamond_under(spot) else return
  if place != @aim.landing() and can_hit(place) { aim_at(place, spot) }
}

pub fn press(spot: Spot, hand: Hand) {
  target = target_under(spot) else return
  if not keeps_aim(spot, hand, target) { aim_at(target.place, spot) }
}

pub fn lift(spot: Spot, hand: Hand) {
  target = target_under(spot) else return
  if not keeps_aim(spot, hand, target) { aim_at(target.place, spot) }
  lob()
}

// Whether a click throws the aim as it stands, though its target may be another cell by now.
fn keeps_aim(spot: Spot, hand: Hand, target: Target) -> Bool {
  is_foreseen = @foreseen is not none
  match hand {
    :moved_mouse => false
    :resting_mouse => is_foreseen or @source == :keys

    // A finger isn't there between taps, so it's at rest if it's on the spot that set the aim.
    :finger => is_foreseen and @source == :pointer(spot.at) and not target.is_diamond
  }
}

fn aim_at(place: Place, spot: Spot) {
  @aim = @aim.toward(place)
  @source = :pointer(spot.at)
}

fn target_under(spot: Spot) -> Target? {
  if not (0.0 <= spot.at.x < spot.canvas.x and 0.0 <= spot.at.y < spot.canvas.y) { return none }
  diamond = diamond_under(spot)
  place = diamond else ground_under(spot) else return none
  if can_hit(place) { Target { place, is_diamond: diamond is not none } } else { none }
}

fn diamond_under(spot: Spot) -> Place? {
  marks.diamond_under(spot.camera(), spot.at, session.gap_cells, session.game.seabed.cells)
}

fn ground_under(spot: Spot) -> Place? {
  (camera, cells) = (spot.camera(), session.game.seabed.cells[..])
  place = try camera.place_under(spot.at, cells)

  // The ruler fades the volcano, which can then be aimed through.
  if not ruler.is_on and volcano.hides(camera, cells, place, spot.at) { none } else { place }
}

fn can_hit(place: Place) -> Bool { @aim.toward(place).landing() == place }

fn Spot.camera(self) -> Camera { Camera(@canvas.x, @canvas.y, relief: ruler.relief) }
