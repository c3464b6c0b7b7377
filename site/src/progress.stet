// What's kept between visits: the stars that have been earned, and which crossing was open.
import json { Json }
import storage
import ./rules/stars { Star, merged }

// Crossings are known by name, so that adding one doesn't move anybody's stars.
data Progress { level: Text = "", stars: Map<Text, List<Star>> = Map() }
Progress is Json

spec fn Progress.holds(self, level: Str, star: Star) -> Bool {
  @stars.get(level) is some(kept) and kept.has(star)
}

fn Progress.award(edit self, level: Str, earned: [Star]) {
  // No crossing loses a star, and this one gains just those that were earned.
  claim every name: Text {
    every star: Star {
      @holds(name, star) == ((old self).holds(name, star) or (name == level and earned.has(star)))
    }
  }

  @stars[level] = merged(@stars.get(level) else [], earned)
}

live saved = storage.slot("causeway", Progress {})

pub live last_level = @saved.value.level

pub fn stars_of(level: Str) -> List<Star> { @saved.value.stars.get(level) else [] }

pub fn remember_level(level: Text) { @saved.change(it => it.level = level) }

pub fn award(level: Text, earned: List<Star>) { @saved.change(it => it.award(level, earned)) }
