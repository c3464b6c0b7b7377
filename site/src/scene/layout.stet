// Decides how a frame shows the goat, and where its labels go, before anything is painted.
import ../rules/forecast { Forecast }
import ../rules/game { Game }
import ../rules/grid { Place }
import ./camera { Camera }
import ./goat
import ./heights
import ./looks { Look }
import ./marks
import ./patch { Patch }
import ./trail { Tag }

// The ruler's relief glides from 1 to 0.15. The heights come and go about halfway, since on a map
// in full relief they'd be written over each other.
const most_relief_for_heights = 0.6

pub type GoatView =
  | on_the_map                         // At home or walking, where a column can hide it.
  | showing_through                    // Across, and seen faintly through whatever hides it.
  | over_forecast                      // At home, in front of the forecast's marks.
  | stuck(place: Place, patch: Patch)  // It failed, and is in front of the marks, in `patch`.

// `taken` is all that the aim's label has to keep off.
pub data Layout { goat: GoatView, tags: List<Tag>, shows_heights: Bool, taken: List<Patch> }

// Each thing is placed in turn, and gives way to those before it. A goat that failed gives way only
// to the heading. The red tags come next, and ignore the aim, so that they hold still as it moves.
// The aim's label matters least, and keeps off everything.
pub fn Layout.new(
  camera: Camera,
  game: Game,
  gap: [Place],
  foreseen: Forecast?,
  looks: [Look],
  heading: [Patch],
) -> Layout {
  goat_view = view_of_goat(camera, game, foreseen is not none, looks, heading)
  stuck_goat: List<Patch> = if goat_view is :stuck(_, patch) { [patch] } else { [] }
  diamonds = gap.map(place => marks.patch_of(camera, place, looks))
  tags_avoid = heading + stuck_goat + diamonds
  tags = trail.lay_out_tags(camera, game.verdict()?.steep_steps else [], looks, tags_avoid)

  shows_heights = camera.relief < most_relief_for_heights
  gains = (foreseen?.gains else []).map(gain => marks.patch_of(camera, gain.place, looks))
  home_goat: List<Patch> =
    if goat_view is :over_forecast { [goat.home_patch(camera, looks)] } else { [] }
  all_heights: List<Patch> = if shows_heights { [heights.whole_patch(camera, looks)] } else { [] }
  label_avoids = tags_avoid + tags.map(tag => tag.patch) + gains + home_goat + all_heights
  Layout { goat: goat_view, tags, shows_heights, taken: label_avoids }
}

fn view_of_goat(
  camera: Camera,
  game: Game,
  has_forecast: Bool,
  looks: [Look],
  heading: [Patch],
) -> GoatView {
  if goat.stuck_at(game) is some(place) {
    standing = goat.stuck_patch(camera, place, looks[place])
    return :stuck(place, standing.moved_below(heading, camera.canvas()))
  }

  if has_forecast { return :over_forecast }
  if game.is_won() { :showing_through } else { :on_the_map }
}
