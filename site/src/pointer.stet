// Turns the canvas's pointer events into moves, rests, presses and lifts. What those do to the aim
// is all in aiming.stet.
import ./aiming { Hand, Spot }
import ./rules/grid { Point }
import ./scene/brush { xy }

// The pointer that's pressed on the sea. Any other is ignored until it's lifted.
var held_id: Int? = none

// Where on the canvas the latest pointer is, until it leaves.
var hovering: Point? = none

// This only tells whether the mouse has moved. It's measured in the window, since the canvas can
// scroll under a mouse that hasn't.
var mouse_in_window: Point? = none

pub fn enter(event: PointerEvent) {
  if not is_extra(event) { @hovering = on_canvas(event) }
}

pub fn leave(event: PointerEvent) {
  if not is_extra(event) { @hovering = none }
  if is_mouse(event) { @mouse_in_window = none }
}

// A browser may report a move that goes nowhere, which mustn't take the aim back from the keys.
pub fn move(event: PointerEvent) {
  if is_extra(event) or is_mouse_unmoved(event) { return }
  track(event)
  aiming.move(spot_of(event))
}

// A pointer that rests has no event, so the stage calls this at each frame.
pub fn rest(canvas: Point) {
  if @hovering is some(at) { aiming.rest(Spot { at, canvas }) }
}

pub fn press(event: PointerEvent) {
  if event.button != 0 or is_extra(event) or ignore_second_click.running { return }
  @held_id = event.id
  hand = hand_of(event)
  track(event)
  aiming.press(spot_of(event), hand)
}

pub fn lift(event: PointerEvent) {
  if @held_id != event.id { return }
  @held_id = none
  hand = hand_of(event)
  track(event)
  aiming.lift(spot_of(event), hand)
}

pub fn cancel(event: PointerEvent) {
  if not is_extra(event) { @held_id = none }
}

// A dialog closes at the first half of a double click, which leaves the second half to the sea. The
// runtime drops such a click, but not the pointer's own events.
pub action ignore_second_click() {
  restart if running

  await sleep(500ms)
}

fn track(event: PointerEvent) {
  @hovering = on_canvas(event)
  if is_mouse(event) { @mouse_in_window = in_window(event) }
}

fn hand_of(event: PointerEvent) -> Hand {
  if not is_mouse(event) { return :finger }

  // A dialog that closes can leave a mouse over the sea, without its having moved there.
  if @mouse_in_window is none or is_mouse_unmoved(event) { :resting_mouse } else { :moved_mouse }
}

fn is_mouse_unmoved(event: PointerEvent) -> Bool {
  is_mouse(event) and @mouse_in_window == some(in_window(event))
}

fn is_mouse(event: PointerEvent) -> Bool { not event.touch and not event.pen }

fn is_extra(event: PointerEvent) -> Bool { @held_id is some(held) and held != event.id }

fn on_canvas(event: PointerEvent) -> Point { xy(event.x, event.y) }

fn in_window(event: PointerEvent) -> Point { xy(event.client_x, event.client_y) }

fn spot_of(event: PointerEvent) -> Spot {
  Spot { at: on_canvas(event), canvas: xy(event.width, event.height) }
}
