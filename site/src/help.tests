// Tests of the help.
import test_tabs { css }
import ./page_helpers { open_game }

with test_tabs

test "the help explains the climb, the forecast, the gap and Skip" {
  tab = open_game(width: 400, height: 600)
  tab.click("How to play")
  for topic in ["The climb is the sum", "Read the forecast.", "Close the gap.", "Skip the wait."] {
    expect tab.has_text(css("dialog"), topic)
  }
}

test "a laptop that's zoomed in has no sliders, so its help has to list the keys that aim" {
  tab = open_game(width: 640, height: 360)
  expect not tab.is_visible("Direction")
  tab.click("How to play")
  expect tab.is_visible("Turn left")
}

const labels = [
  "Turn left", "Turn right", "Weaker", "Stronger", "Spit", "Dollop", "Whopper", "Lob",
  "Send the goat", "Skip the wait", "Undo", "Start over", "Show heights", "Forecast",
]

test "in any window, the help lists every key, and none runs off its side" {
  set_time_limit(120s)
  tab = open_game()
  tab.click("How to play")
  for (width, height) in [(320, 256), (320, 568), (480, 700), (640, 360), (844, 390), (1200, 700)] {
    tab.resize(width, height)
    for label in labels { expect tab.has_text(css("dialog"), label) }
    expect not tab.overflows_horizontally(css("dialog, dialog dl > *"))
  }
}
