// Paints one frame, from the back to the front.
import browser
import ../rules/aim { Aim }
import ../rules/forecast { Forecast }
import ../rules/game { Blob, Game }
import ../rules/grid { Place, cell_count, center }
import ./basalt
import ./brush { Brush }
import ./camera { waterline }
import ./color { hex }
import ./goat
import ./heights
import ./land
import ./layout { GoatView, Layout }
import ./looks { Look, glide }
import ./marks
import ./patch { Patch }
import ./reef
import ./sea
import ./sky
import ./spray { Spray }
import ./throws
import ./trail
import ./volcano

// What the picture remembers from one frame to the next. None of it affects the game.
pub type Picture { looks: List<Look>, spray: Spray = Spray(), has_cheered: Bool = false }

pub fn Picture.new(game: Game) -> Picture {
  Picture { looks: game.seabed.cells.map(cell => Look(cell)) }
}

pub fn Picture.advance(edit self, game: Game, landed: [Blob], seconds: F64) {
  @spray.advance(game.seabed.cells, seconds)
  for blob in landed { @spray.splash(blob, game.seabed.cells[blob.landing]) }
  if game.is_won() and not @has_cheered {
    @has_cheered = true
    @spray.cheer(center(game.level.goal), @looks[game.level.goal].height)
  }

  glide(edit @looks, game.seabed.cells, seconds)
}

// `tick_share` is how much of the time to the next tick has passed, and `heading` is where the page
// covers the canvas.
pub fn Picture.draw(
  self,
  brush: Brush,
  game: Game,
  gap: [Place],
  aim: Aim,
  foreseen: Forecast?,
  tick_share: F64,
  heading: [Patch],
) {
  claim trail.draw_tags called
  claim before trail.draw_tags(tags: tags) {
    if game.stage is :judged(trek) {
      trail.are_tags_for(tags, trek.steep_steps)
    } else {
      tags.is_empty()
    }
  }

  // Each tag's cell is turned red.
  claim before trail.draw_tags(tags: tags) { trail.draw_red_cells(tags: tags) called }

  // A goat that failed is drawn for the cell where it stopped, in front of the map, the red cells
  // and the aim.
  claim if game.stage is :judged(trek) and not trek.has_crossed and trek.path.last() is some(end) {
    goat.draw_stuck(place: end) called
  }

  // The heading never covers it.
  claim before goat.draw_stuck(patch: patch) { patch.keeps_below(heading, brush.camera.canvas()) }

  claim after goat.draw_stuck returned _ {
    Picture.draw_sea never called
      and Picture.draw_land never called
      and trail.draw_red_cells never called
      and throws.draw_aim never called
  }

  // The gap is marked in front of the map and the aim, and behind the heights and a goat that
  // failed.
  claim marks.draw_gap(gap: gap) called
  claim after marks.draw_gap returned _ {
    Picture.draw_land never called and throws.draw_aim never called
  }

  claim before marks.draw_gap { goat.draw_stuck never called and heights.draw never called }

  // The forecast's marks are in front of the map and the aim, and behind the gap's marks, the
  // heights and the goat.
  claim if foreseen is some(forecast) { marks.draw_gains(gains: forecast.gains) called }
  claim before marks.draw_gains { marks.draw_gap never called and heights.draw never called }

  claim after marks.draw_gains returned _ {
    Picture.draw_land never called
      and throws.draw_aim never called
      and (foreseen is none or goat.draw called or goat.draw_stuck called)
  }

  // The reef is painted before any cell, and so hides none.
  claim reef.draw called
  claim before reef.draw {
    sea.draw_bed never called and land.draw_ground never called and basalt.draw never called
  }

  // The ruler measures the map as it is now.
  claim before heights.draw(cells: cells) { cells == game.seabed.cells }

  // No part of the aim is painted over a height, and nor is any label but a red tag.
  claim after heights.draw returned _ { throws.draw_aim never called }
  claim never uses Brush.tag except [throws.draw_aim, trail.draw_tags]

  // Nothing is painted over the tags.
  claim after trail.draw_tags returned _ {
    Brush.fill never called
      and Brush.line never called
      and Brush.oval never called
      and Brush.glow never called
      and Brush.band never called
      and Brush.figure never called
      and heights.draw never called
  }

  layout = Layout(brush, game, gap, aim, foreseen, @looks, heading)
  gains = foreseen?.gains else []
  order = brush.camera.back_to_front()
  sky.draw(brush)
  @draw_sea(brush, game, order)
  @draw_land(brush, game, order, tick_share, layout.goat)
  @draw_firelight(brush)
  @spray.draw(brush)
  trail.draw_red_cells(brush, layout.tags, @looks)
  if game.can_throw() {
    throws.draw_aim(brush, aim, foreseen is not none, @looks, layout.aim_label)
  }

  marks.draw_gains(brush, gains, @looks)
  marks.draw_gap(brush, gap, @looks)
  @draw_goat_in_front(brush, game, gap, tick_share, layout.goat)
  if layout.shows_heights {
    heights.draw(brush, game.seabed.cells, @looks, marks.inks(gains, gap))
  }

  for blob in game.blobs {
    throws.draw_blob(brush, blob, @looks[blob.landing].height, tick_share)
  }

  trail.draw_tags(brush, layout.tags)
}

fn Picture.draw_sea(self, brush: Brush, game: Game, order: [Place]) {
  sea.draw_depths(brush)
  reef.draw(brush)
  for place in order {
    sea.draw_bed(brush, place, game.seabed.cells[place], @looks[place])
  }

  sea.draw_surface(brush)
  @spray.draw_ripples(brush)
  for place in order {
    if @looks[place].height > waterline { sea.draw_foam(brush, place) }
  }
}

fn Picture.draw_land(
  self,
  brush: Brush,
  game: Game,
  order: [Place],
  tick_share: F64,
  goat_view: GoatView,
) {
  volcano_front = order.last_where(place => game.seabed.cells[place].is_volcano)
  hop = goat.current_hop(game, tick_share)
  goat_front = order.last_where(place => place == hop.from or place == hop.to)
  has_goat = goat_view is :on_the_map | :showing_through
  walked = trail.walked(game)
  for place in order {
    (cell, look) = (game.seabed.cells[place], @looks[place])
    if look.height <= waterline { continue }
    land.draw_ground(brush, place, cell)
    if cell.has_lava_or_rock() { basalt.draw(brush, place, cell, look) }
    if walked.has(place) { trail.draw_footprint(brush, place, look) }
    if place == volcano_front { volcano.draw(brush, game, tick_share) }
    if place == game.level.goal { goat.draw_flag(brush, place, look) }
    if place == goat_front and has_goat { goat.draw(brush, game, hop, @looks) }
  }
}

fn Picture.draw_goat_in_front(
  self,
  brush: Brush,
  game: Game,
  gap: [Place],
  tick_share: F64,
  goat_view: GoatView,
) {
  hop = goat.current_hop(game, tick_share)
  match goat_view {
    :on_the_map => return
    :showing_through => {
      brush.pen.global_alpha = 0.45
      goat.draw(brush, game, hop, @looks)
      brush.pen.global_alpha = 1
    }
    :over_forecast => goat.draw(brush, game, hop, @looks)
    :stuck(place, patch) => {
      goat.draw_stuck(brush, place, @looks[place], patch)

      // In a small window, the goat would otherwise hide the start of the gap.
      marks.outline_gap(brush, gap, @looks)
    }
  }
}

fn Picture.draw_firelight(self, brush: Brush) {
  brush.pen.global_composite_operation = :lighter
  for place in 0..cell_count {
    look = @looks[place]
    if look.heat < 0.25 { continue }
    at = brush.camera.top_of(place, look)
    brush.glow(at, brush.camera.scale * 1.4, hex(0xff3808), (look.heat - 0.25) * 0.3)
  }

  brush.pen.global_composite_operation = :source_over
}
