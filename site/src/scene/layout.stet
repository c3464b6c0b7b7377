// Decides how a frame shows the goat, and where its labels go, before anything is painted.
import ../rules/aim { Aim }
import ../rules/forecast { Forecast }
import ../rules/game { Game }
import ../rules/grid { Place }
import ../words
import ./brush { Brush, xy }
import ./camera { Camera }
import ./goat
import ./heights
import ./label { Label }
import ./looks { Look }
import ./marks
import ./patch { Patch }
import ./throws
import ./trail { Tag }

// The ruler's relief glides from 1 to 0.15. The heights come and go about halfway, since on a map
// in full relief they'd be written over each other.
const most_relief_for_heights = 0.6

pub type GoatView =
  | on_the_map                         // At home or walking, where a column can hide it.
  | showing_through                    // Across, and seen faintly through whatever hides it.
  | over_forecast                      // At home, in front of the forecast's marks.
  | stuck(place: Place, patch: Patch)  // It failed, and is in front of the marks, in `patch`.

pub data Layout { goat: GoatView, tags: List<Tag>, aim_label: Label?, shows_heights: Bool }

// Each thing is placed in turn, and gives way to those before it. A goat that failed gives way only
// to the heading. The red tags come next, and ignore the aim, so that they hold still as it moves.
// The aim's label matters least, and keeps off everything.
pub fn Layout.new(
  brush: Brush,
  game: Game,
  gap: [Place],
  aim: Aim,
  foreseen: Forecast?,
  looks: [Look],
  heading: [Patch],
) -> Layout {
  camera = brush.camera
  goat_view = view_of_goat(camera, game, foreseen is not none, looks, heading)
  stuck_goat: List<Patch> = if goat_view is :stuck(_, patch) { [patch] } else { [] }
  diamonds = gap.map(place => marks.patch_of(camera, place, looks))
  tags_avoid = heading + stuck_goat + diamonds
  tags = trail.lay_out_tags(camera, game.verdict()?.steep_steps else [], looks, tags_avoid)

  shows_heights = camera.relief < most_relief_for_heights
  gains = (foreseen?.gains else []).map(gain => marks.patch_of(camera, gain.place, looks))
  home_goat: List<Patch> = if goat_view is :over_forecast {
    [goat.home_patch(camera, looks)]
  } else {
    []
  }

  all_heights: List<Patch> = if shows_heights { [heights.whole_patch(camera, looks)] } else { [] }
  label_avoids = tags_avoid + tags.map(tag => tag.patch) + gains + home_goat + all_heights
  aim_label = fit_aim_label(brush, game, aim, foreseen, looks, label_avoids)
  Layout { goat: goat_view, tags, aim_label, shows_heights }
}

fn view_of_goat(
  camera: Camera,
  game: Game,
  has_forecast: Bool,
  looks: [Look],
  heading: [Patch],
) -> GoatView {
  if goat.stuck_at(game) is some(place) {
    standing = goat.stuck_patch(camera, place, looks[place])
    return :stuck(place, standing.moved_below(heading, camera.canvas()))
  }

  if has_forecast { return :over_forecast }
  if game.is_won() { :showing_through } else { :on_the_map }
}

// The label gives the target as it is, and as it would be.
fn fit_aim_label(
  brush: Brush,
  game: Game,
  aim: Aim,
  foreseen: Forecast?,
  looks: [Look],
  taken: [Patch],
) -> Label? {
  if not game.can_throw() { return none }
  landing = aim.landing()
  var phrases: List<Text> = [words.describe(game.seabed.cells[landing])]
  if foreseen is some(Forecast { ending, .. }) {
    phrases.push("→ {words.describe(ending.seabed.cells[landing])}")
  }

  // On a tall canvas the road runs downward, so the label goes above, clear of what lies ahead.
  clearance = brush.camera.scale * 0.9 + 12.0
  offset = xy(0.0, if brush.camera.is_tall { -clearance } else { clearance })
  label.fit(brush, phrases, throws.surface(brush, landing, looks[landing].height) + offset, taken)
}
