// Tests of the controls along the bottom of the page.
import test_tabs { BrowserTab, css, wait }
import ./canvas_helpers { spot }
import ./page_helpers { open_game, text_of }

with test_tabs

// Drags the Direction slider's thumb to a share of the way from its left end.
fn slide_direction(tab: BrowserTab, share: F64) {
  box = tab.bounding_box("Direction")
  tab.point_at("Direction", box.width * share, box.height / 2.0)
  tab.pointer_down()
  tab.pointer_up()
}

test "on a short phone, where the road runs across, sliding right turns right" {
  tab = open_game(width: 375, height: 553)
  slide_direction(tab, 0.75)
  expect text_of(tab, "#direction").ends_with("right")
}

test "in any window, the Direction slider is flipped just when the volcano's right is on the left" {
  set_time_limit(180s)
  tab = open_game()
  for width in [360, 500, 820, 1000] {
    for height in [520, 640, 800, 1050] {
      tab.resize(width, height)
      wait(500ms)
      slide_direction(tab, 0.75)
      is_flipped = spot(tab, 12, 10, 0).x < spot(tab, 12, 6, 0).x
      expect text_of(tab, "#direction").ends_with(if is_flipped { "left" } else { "right" })
    }
  }
}

test "on the narrowest phone, the Lob button doesn't cover the lava that's left" {
  tab = open_game(width: 320, height: 568)
  expect not tab.bounding_box(css("#reserve")).overlaps(tab.bounding_box("Lob"))
}

test "at any width, every control fits in its own box" {
  set_time_limit(120s)
  tab = open_game()
  tab.type("Direction", "90")
  tab.type("Strength", "100")
  height = each(640, 400)
  for width in [320, 340, 360, 375, 480, 641, 781, 1181] {
    tab.resize(width, height)
    expect not tab.overflows_horizontally(css("html, .controls :is(div, label, button, .caption)"))
  }
}

test "the sliders and the size set up a throw" {
  tab = open_game()
  tab.type("Direction", "-30")
  tab.type("Strength", "35")
  expect text_of(tab, "#target, #direction, #strength") == "Target: 9 deep|30° left|35%"
  tab.click("Whopper, 70 units")
  tab.click("Lob")
  tab.click("Spit, 10 units")
  tab.click("Lob")
  expect text_of(tab, "#reserve") == "190 of 270"
}
