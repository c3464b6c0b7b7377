// What the goat's try has shown: the way that it went, and the steps that were too steep.
import ../rules/game { Game, ticks_per_hop }
import ../rules/goat { SteepStep }
import ../rules/grid { Place }
import ./brush { Brush, xy }
import ./camera { Camera }
import ./color { hex }
import ./looks { Look }
import ./patch { Patch }

const tag_color = "#a3102f"

pub fn walked(game: Game) -> List<Place> {
  match game.stage {
    :building | :cooling => []
    :walking(trek, ticks) => trek.path[..ticks / ticks_per_hop + 1]
    :judged(trek) => trek.path
  }
}

pub fn draw_footprint(brush: Brush, place: Place, look: Look) {
  brush.figure(brush.camera.top_of(place, look), () => {
    brush.oval(xy(0.0, 0.0), xy(0.17, 0.125), "#24172390")
    brush.oval(xy(0.0, 0.0), xy(0.13, 0.09), "#ffd75e")
  })
}

// One of the steps to the cell has this rise, and none is gentler, whether it's up or down.
spec fn is_least_rise(steps: [SteepStep], place: Place, rise: Int) -> Bool {
  (any step in steps { step.to == place and step.rise == rise })
    and every step in steps { step.to != place or rise.abs() <= step.rise.abs() }
}

fn least_rises(steps: [SteepStep]) -> Map<Place, Int> {
  claim every step in steps { result.has(step.to) }
  claim every place, rise in result { is_least_rise(steps, place, rise) }

  var least = Map<Place, Int>()
  for step in steps {
    if least.get(step.to) is some(rise) and rise.abs() < step.rise.abs() { continue }
    least[step.to] = step.rise
  }

  least
}

// A cell that the goat couldn't step onto, the least of the steps to it, and where that's written.
pub data Tag { place: Place, rise: Int, patch: Patch }

pub spec fn are_tags_for(tags: [Tag], steps: [SteepStep]) -> Bool {
  (every tag in tags { is_least_rise(steps, tag.place, tag.rise) }) and every step in steps {
    any tag in tags { tag.place == step.to }
  }
}

// Each tag is as near to its cell as it can be without covering what's taken, another tag or the
// middle of another red cell. On a canvas that's too small for that, it stays on its cell.
pub fn lay_out_tags(
  camera: Camera,
  steps: [SteepStep],
  looks: [Look],
  taken: [Patch],
) -> List<Tag> {
  claim are_tags_for(result, steps)

  rises = least_rises(steps)
  var tags = List<Tag>()
  for place, rise in rises {
    size = xy(0.8 + 0.75 * F64(tag_text(rise).char_count()), 1.5) * letter_size(camera)
    wanted = Patch.around(camera.top_of(place, looks[place]), size)
    other_cells = rises.keys()
      .filter(other => other != place)
      .map(other => Patch.around(camera.top_of(other, looks[other]), xy(6.0, 6.0)))
    patch = wanted.moved_clear(camera.canvas(), taken + other_cells + tags.map(tag => tag.patch))
      else wanted
    tags.push(Tag { place, rise, patch })
  }

  tags
}

fn letter_size(camera: Camera) -> F64 { (camera.scale * 0.32).clamp(10.0, 14.0) }

// A line leads from each cell to its tag, which hides it unless the tag has had to move.
pub fn draw_red_cells(brush: Brush, tags: [Tag], looks: [Look]) {
  pulse = 0.45 + 0.15 * (brush.seconds * 4.0).sin()
  for tag in tags {
    outline = brush.hexagon(brush.camera.top_of(tag.place, looks[tag.place]), size: 0.92)
    brush.fill(outline, hex(0xff2d55).css(opacity: pulse))
    brush.line(outline, "#ff2d55", 2.0, is_closed: true)
  }

  for tag in tags {
    top = brush.camera.top_of(tag.place, looks[tag.place])
    brush.line([top, tag.patch.middle()], tag_color, 1.5)
    brush.disc(top, 2.5, tag_color)
  }
}

pub fn draw_tags(brush: Brush, tags: [Tag]) {
  claim every tag in tags { Brush.tag(patch: tag.patch, text: tag_text(tag.rise)) called }
  claim before Brush.tag(patch: patch, text: text) {
    any tag in tags { tag.patch == patch and text == tag_text(tag.rise) }
  }

  for tag in tags {
    brush.tag(tag.patch, tag_text(tag.rise), tag_color, letter_size(brush.camera))
  }
}

fn tag_text(rise: Int) -> Text {
  if rise > 0 { "↑{rise}" } else { "↓{-rise}" }
}
