import test_tabs { BrowserTab }
import ./playing { open_game, text_of }

with test_tabs

// Drags the Direction slider's thumb to a share of the way from its left end.
fn slide_direction(tab: BrowserTab, share: F64) {
  box = tab.bounding_box("Direction")
  tab.point_at("Direction", box.width * share, box.height / 2.0)
  tab.pointer_down()
  tab.pointer_up()
}

test "on a short phone, where the road runs across, sliding right turns right" {
  tab = open_game(width: 375, height: 553)
  slide_direction(tab, 0.75)
  expect text_of(tab, "#direction").ends_with("right")
}
