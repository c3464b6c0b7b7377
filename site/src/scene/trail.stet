// What the goat's try has shown: the way that it went, and the steps that were too steep.
import ../rules/game { Game, ticks_per_hop }
import ../rules/goat { SteepStep }
import ../rules/grid { Place, center }
import ./brush { Brush, xy }
import ./color { hex }
import ./looks { Look }

pub fn walked(game: Game) -> List<Place> {
  match game.stage {
    :building | :cooling => []
    :walking(trek, ticks) => trek.path[..ticks / ticks_per_hop + 1]
    :judged(trek) => trek.path
  }
}

pub fn draw_footprint(brush: Brush, place: Place, look: Look) {
  brush.figure(brush.camera.project(center(place), look.height), () => {
    brush.oval(xy(0.0, 0.0), xy(0.17, 0.125), "#24172390")
    brush.oval(xy(0.0, 0.0), xy(0.13, 0.09), "#ffd75e")
  })
}

// Marks each cell that the goat couldn't step onto, with the least of the steps to it.
pub fn draw_steep_steps(brush: Brush, steps: [SteepStep], looks: [Look]) {
  var least = Map<Place, Int>()
  for step in steps.sorted_by(step => -step.rise.abs()) { least[step.to] = step.rise }
  tag_size = (brush.camera.scale * 0.32).clamp(9.0, 14.0)
  pulse = 0.45 + 0.15 * (brush.seconds * 4.0).sin()
  for place, rise in least {
    top = brush.camera.project(center(place), looks[place].height)
    outline = brush.hexagon(top, size: 0.92)
    brush.fill(outline, hex(0xff2d55).css(opacity: pulse))
    brush.line(outline, "#ff2d55", 2.0, is_closed: true)
    brush.tag(top, if rise > 0 { "↑{rise}" } else { "↓{-rise}" }, "#a3102f", size: tag_size)
  }
}
