// The three things that the player chooses for a throw, and where they make it land.
import ./grid { Place, Point, center, nearest }
import ./level { volcano }

// These are in cells. The weakest throw just clears the volcano's foot.
const shortest_range = 2.0
const range_per_strength = 0.2

// In degrees, clockwise from due east.
pub type Direction = Int where -90 <= it <= 90
pub type Strength = Int where 0 <= it <= 100

pub table BlobSize | units: Int | label: Str {
  small            | 10         | "Spit"
  medium           | 30         | "Dollop"
  large            | 70         | "Whopper"
}

pub data Aim { direction: Direction = 0, strength: Strength = 20, size: BlobSize = :medium }

pub fn Aim.landing(self) -> Place {
  range = shortest_range + F64(@strength) * range_per_strength
  nearest(center(volcano) + Point.at_angle(F64(@direction).to_radians()) * range)
}

// The same size of blob, aimed as near to a cell as the volcano can throw.
pub fn Aim.toward(self, place: Place) -> Aim {
  offset = center(place) - center(volcano)
  direction = offset.y.atan2(offset.x).to_degrees().round().to_int_clamped(-90, 90)
  strength =
    ((offset.length() - shortest_range) / range_per_strength).round().to_int_clamped(0, 100)
  Aim { ..self, direction, strength }
}

pub fn Aim.nudged(self, turn: Int = 0, push: Int = 0) -> Aim {
  Aim {
    ..self,
    direction: (@direction + turn).clamp(-90, 90),
    strength: (@strength + push).clamp(0, 100),
  }
}
