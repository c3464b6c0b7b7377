// What the goat's try has shown: the way that it went, and the steps that were too steep.
import ../rules/game { Game, ticks_per_hop }
import ../rules/goat { SteepStep }
import ../rules/grid { Place, center }
import ./brush { Brush, xy }
import ./camera { Camera }
import ./color { hex }
import ./looks { Look }
import ./patch { Patch }

pub fn walked(game: Game) -> List<Place> {
  match game.stage {
    :building | :cooling => []
    :walking(trek, ticks) => trek.path[..ticks / ticks_per_hop + 1]
    :judged(trek) => trek.path
  }
}

pub fn draw_footprint(brush: Brush, place: Place, look: Look) {
  brush.figure(brush.camera.project(center(place), look.height), () => {
    brush.oval(xy(0.0, 0.0), xy(0.17, 0.125), "#24172390")
    brush.oval(xy(0.0, 0.0), xy(0.13, 0.09), "#ffd75e")
  })
}

// One of the steps to the cell has this rise, and none is gentler, whether it's up or down.
spec fn is_least_rise(steps: [SteepStep], place: Place, rise: Int) -> Bool {
  (any step in steps { step.to == place and step.rise == rise })
    and every step in steps { step.to != place or rise.abs() <= step.rise.abs() }
}

fn least_rises(steps: [SteepStep]) -> Map<Place, Int> {
  claim every step in steps { result.has(step.to) }
  claim every place, rise in result { is_least_rise(steps, place, rise) }

  var least = Map<Place, Int>()
  for step in steps {
    if least.get(step.to) is some(rise) and rise.abs() < step.rise.abs() { continue }
    least[step.to] = step.rise
  }

  least
}

// A cell that the goat couldn't step onto, the least of the steps to it, and where that's written.
pub data Tag { place: Place, rise: Int, patch: Patch }

pub spec fn are_tags_for(tags: [Tag], steps: [SteepStep]) -> Bool {
  (every tag in tags { is_least_rise(steps, tag.place, tag.rise) }) and every step in steps {
    any tag in tags { tag.place == step.to }
  }
}

pub fn lay_out_tags(camera: Camera, steps: [SteepStep], looks: [Look]) -> List<Tag> {
  claim are_tags_for(result, steps)

  var tags = List<Tag>()
  for place, rise in least_rises(steps) {
    size = xy(0.8 + 0.75 * F64(tag_text(rise).char_count()), 1.5) * letter_size(camera)
    patch = Patch.around(camera.project(center(place), looks[place].height), size)
    tags.push(Tag { place, rise, patch })
  }

  tags
}

fn letter_size(camera: Camera) -> F64 { (camera.scale * 0.32).clamp(9.0, 14.0) }

pub fn draw_steep_steps(brush: Brush, steps: [SteepStep], looks: [Look]) {
  claim before draw_red_cell(_, place, rise, _) { is_least_rise(steps, place, rise) }
  claim every step in steps { draw_red_cell(place: step.to) called }

  for tag in lay_out_tags(brush.camera, steps, looks) {
    draw_red_cell(brush, tag.place, tag.rise, looks[tag.place])
  }
}

fn draw_red_cell(brush: Brush, place: Place, rise: Int, look: Look) {
  claim Brush.tag called
  claim before Brush.tag(middle: middle, text: text) {
    text == tag_text(rise) and identical(middle, brush.camera.project(center(place), look.height))
  }

  top = brush.camera.project(center(place), look.height)
  outline = brush.hexagon(top, size: 0.92)
  pulse = 0.45 + 0.15 * (brush.seconds * 4.0).sin()
  brush.fill(outline, hex(0xff2d55).css(opacity: pulse))
  brush.line(outline, "#ff2d55", 2.0, is_closed: true)
  brush.tag(top, tag_text(rise), "#a3102f", size: letter_size(brush.camera))
}

fn tag_text(rise: Int) -> Text {
  if rise > 0 { "↑{rise}" } else { "↓{-rise}" }
}
