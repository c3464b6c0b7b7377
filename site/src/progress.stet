// What's kept between visits: the stars that have been earned, each crossing's road, which
// crossing was open, and whether the forecast is on.
import json { Json }
import storage
import ./rules/road { TimedMove }
import ./rules/stars { Star, merged }

// Crossings are known by name, so that adding one doesn't move anybody's stars.
data Progress { level: Text = "", stars: Map<Text, List<Star>> = Map() }
Progress is Json

spec fn Progress.holds(self, level: Str, star: Star) -> Bool {
  @stars.get(level) is some(kept) and kept.has(star)
}

fn Progress.award(edit self, level: Str, earned: [Star]) {
  // No crossing loses a star, and this one gains just those that were earned.
  claim every name: Text {
    every star: Star {
      @holds(name, star) == ((old self).holds(name, star) or (name == level and earned.has(star)))
    }
  }

  @stars[level] = merged(@stars.get(level) else [], earned)
}

live saved = storage.slot("causeway", Progress {})

pub live last_level = @saved.value.level

pub fn stars_of(level: Str) -> List<Star> { @saved.value.stars.get(level) else [] }

pub fn remember_level(level: Text) { @saved.change(it => it.level = level) }

pub fn award(level: Text, earned: List<Star>) { @saved.change(it => it.award(level, earned)) }

live forecast_setting = storage.slot("causeway-forecast", true)
pub live shows_forecast = @forecast_setting.value

pub fn toggle_forecast() { @forecast_setting.set(not @shows_forecast) }

// Each road has a key of its own, so saving or spoiling one can't touch another, or the stars.
fn road_key(level: Str) -> Text { "causeway-road/{level}" }

// This is none if nothing is saved, or nothing that can be read.
pub fn moves_of(level: Str) -> List<TimedMove>? {
  json.try_decode<List<TimedMove>>(try Storage.get(:local, road_key(level)))
}

// If the browser refuses, the game plays on, and the next change saves the whole road.
pub fn remember_moves(level: Str, moves: List<TimedMove>) {
  // Even a browser that's full lets a key be removed.
  text: Text? = if moves.is_empty() { none } else { json.encode(moves) }
  _ = Storage.set(:local, road_key(level), text)
}
