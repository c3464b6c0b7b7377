// The canvas, the loop that keeps it moving, and aiming with the pointer.
import browser
import page
import ./ruler
import ./rules/grid { Place, Point }
import ./scene/brush { Brush, xy }
import ./scene/camera { Camera }
import ./scene/looks { eased }
import ./scene/marks
import ./scene/patch { Patch }
import ./scene/picture { Picture }
import ./scene/volcano
import ./session
import ./words

// A hidden tab gets no frames, so a longer gap than this counts as a pause.
const longest_frame_ms = 250.0

// The pointer that's pressed on the sea, and will throw when it's lifted.
var held_pointer: Int? = none

// Where a pointer last set the aim from.
var pointed: Point? = none

// Where the mouse or the finger that's over the canvas is.
var hovering: Point? = none

// Where in the window the mouse last moved to, since it came over the canvas.
var moved_to: Point? = none

// Whether the map was last drawn with its road running down the screen.
pub var is_tall = false

fn animate(canvas: HTMLCanvasElement) {
  pen = canvas.get_context("2d") else return
  var picture = Picture(session.game), version = session.version, shown_relief = ruler.relief
  var last_frame = await Window.next_frame()
  loop {
    now = await Window.next_frame()
    seconds = min(now - last_frame, longest_frame_ms) / 1000.0
    last_frame = now
    if version != session.version {
      version = session.version
      picture = Picture(session.game)
    }

    landed = session.advance(seconds)
    picture.advance(session.game, landed, seconds)
    shown_relief += (ruler.relief - shown_relief) * eased(9.0, seconds)
    (width, height) = fit(canvas, pen)
    follow_diamond(Camera(width, height, relief: ruler.relief))
    camera = Camera(width, height, relief: shown_relief)
    @is_tall = camera.is_tall
    brush = Brush { pen, camera, seconds: scenery_seconds(now) }
    picture.draw(
      brush,
      session.game,
      session.gap_cells,
      session.aim,
      session.foreseen,
      session.tick_share,
      heading_patches(),
    )
  }
}

// The heading lies over the canvas, and both begin at the window's corner.
fn heading_patches() -> List<Patch> {
  ["hgroup", ".goals", ".tools"].filter_map(selector => page.rect(selector)).map(rect => {
    size = xy(rect.width, rect.height)
    Patch.around(xy(rect.x, rect.y) + size / 2.0, size)
  })
}

// For someone who prefers less motion, the scenery stands still and only the game moves.
fn scenery_seconds(now: F64) -> F64 {
  if Window.matches_media("(prefers-reduced-motion: reduce)") { 0.0 } else { now / 1000.0 }
}

// Gives the canvas a pixel for each of the screen's, up to a limit that keeps phones quick.
fn fit(canvas: HTMLCanvasElement, pen: CanvasRenderingContext2D) -> (F64, F64) {
  (width, height) = (F64(max(1, canvas.client_width)), F64(max(1, canvas.client_height)))
  ratio = min(window.device_pixel_ratio, 2.0)
  (across, down) =
    ((width * ratio).to_int_clamped(1, 16384), (height * ratio).to_int_clamped(1, 16384))
  if canvas.width != across { canvas.width = across }
  if canvas.height != down { canvas.height = down }
  pen.set_transform(ratio, 0, 0, ratio, 0, 0)
  pen.line_cap = :round
  pen.line_join = :round
  (width, height)
}

fn diamond_under(camera: Camera, pointer: Point) -> Place? {
  marks.diamond_under(camera, pointer, session.gap_cells, session.game.seabed.cells)
}

fn ground_under(camera: Camera, pointer: Point) -> Place? {
  cells = session.game.seabed.cells[..]
  place = try camera.place_under(pointer, cells)

  // The volcano fades while the heights are shown, and can then be aimed through.
  if not ruler.is_on and volcano.hides(camera, cells, place, pointer) { none } else { place }
}

fn can_hit(place: Place) -> Bool { session.aim.toward(place).landing() == place }

fn aim_from(pointer: Point, place: Place) {
  session.point_at(place)
  @pointed = pointer
}

fn is_mouse(event: PointerEvent) -> Bool { not event.touch and not event.pen }

fn in_window(event: PointerEvent) -> Point { xy(event.client_x, event.client_y) }

// Whether a click or a tap throws the aim as it stands, whichever cell is under it now.
fn keeps_aim(event: PointerEvent, is_on_diamond: Bool) -> Bool {
  is_foreseen = session.foreseen is not none
  if is_mouse(event) {
    // A dialog that closes can leave a mouse over the sea, without its having moved.
    is_at_rest = @moved_to is none or @moved_to == some(in_window(event))
    return is_at_rest and (is_foreseen or session.is_steered)
  }

  is_at_rest = @pointed == some(xy(event.x, event.y))
  is_at_rest and is_foreseen and not session.is_steered and not is_on_diamond
}

// Returns false, and leaves the aim alone, if the pointer isn't on a cell that can be hit.
fn aim_at(event: PointerEvent, is_click: Bool = false) -> Bool {
  (camera, pointer) = (Camera(event.width, event.height, relief: ruler.relief), xy(event.x, event.y))
  diamond = diamond_under(camera, pointer)
  is_kept = is_click and keeps_aim(event, is_on_diamond: diamond is not none)
  @hovering = pointer
  if is_mouse(event) { @moved_to = in_window(event) }
  if not (0.0 <= event.x < event.width and 0.0 <= event.y < event.height) { return false }
  place = diamond else ground_under(camera, pointer) else return false
  if not can_hit(place) { return false }
  if not is_kept { aim_from(pointer, place) }
  true
}

// A diamond that appears under a resting pointer takes the aim at once, so that the forecast is of
// the throw that a click would make.
fn follow_diamond(camera: Camera) {
  if session.is_steered { return }
  pointer = @hovering else return
  place = diamond_under(camera, pointer) else return
  if place != session.aim.landing() and can_hit(place) { aim_from(pointer, place) }
}

// A browser may report a move that goes nowhere, which mustn't take the aim back from the keys.
fn slide(event: PointerEvent) {
  if is_extra(event) or (is_mouse(event) and @moved_to == some(in_window(event))) { return }
  _ = aim_at(event)
}

fn enter(event: PointerEvent) {
  if not is_extra(event) { @hovering = xy(event.x, event.y) }
}

fn leave(event: PointerEvent) {
  if not is_extra(event) { @hovering = none }
  if is_mouse(event) { @moved_to = none }
}

// A dialog closes at the first half of a double click, which leaves the second half to the sea. The
// runtime drops such a click, but not the pointer's own events.
pub action ignore_second_click() {
  restart if running

  await sleep(500ms)
}

fn press(event: PointerEvent) {
  if event.button != 0 or is_extra(event) or ignore_second_click.running { return }
  @held_pointer = event.id
  _ = aim_at(event, is_click: true)
}

fn lift(event: PointerEvent) {
  if @held_pointer != event.id { return }
  @held_pointer = none
  if aim_at(event, is_click: true) { session.throw() }
}

fn is_extra(event: PointerEvent) -> Bool { @held_pointer is some(held) and held != event.id }

pub view Sea() {
  live target = session.aim.landing()

  <canvas
    role="img"
    aria-label="The sea between the volcano and the next island"
    class.aiming={session.game.can_throw()}
    on.mount={await animate(element)}
    on.pointerdown={press(event)}
    on.pointermove={slide(event)}
    on.pointerup={lift(event)}
    on.pointerenter={enter(event)}
    on.pointerleave={leave(event)}
    on.pointercancel={if not is_extra(event) { @held_pointer = none }}
  ></canvas>
  <p id="target" class="sr-only" aria-live="polite">
    "Target: {words.describe(session.game.seabed.cells[@target])}"
  </p>
}
