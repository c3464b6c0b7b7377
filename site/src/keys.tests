import test_tabs
import ./playing { open_game, text_of }

with test_tabs

test "the keys aim, throw, undo and call the goat" {
  tab = open_game()
  for key in ["up", "up", "down", "right", "right", "left", "3", "l", "1", "l"] { tab.press(key) }
  expect text_of(tab, "#reserve, #direction, #strength") == "190 of 270|18° right|18%"
  tab.press("z")
  expect text_of(tab, "#reserve") == "200 of 270"
  for key in ["r", "g", "l"] { tab.press(key) }
  expect text_of(tab, "#reserve") == "270 of 270" and tab.is_disabled("Send the goat")
}

test "an arrow key moves just the slider that has the focus" {
  tab = open_game()
  tab.press_in("Direction", "right")
  expect text_of(tab, "#direction, #strength") == "21° right|16%"
}

test "the keys rest while the help is open" {
  tab = open_game()
  tab.click("How to play")
  expect tab.is_visible("A small volcano wants a road")
  for key in ["l", "escape", "l"] { tab.press(key) }
  expect text_of(tab, "#reserve") == "240 of 270"
}
