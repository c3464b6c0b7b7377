// The ruler, which flattens the map so that no cliff hides a cell, and shows every cell's height.

pub var is_on = false

// The relief that the map glides to. A pointer goes by this at once.
pub live relief = if @is_on { 0.15 } else { 1.0 }

pub fn toggle() { @is_on = not @is_on }
