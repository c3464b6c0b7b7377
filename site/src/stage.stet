// The canvas, and the loop that keeps it moving.
import browser
import page
import ./aiming
import ./pointer
import ./ruler
import ./scene/brush { Brush, xy }
import ./scene/camera { Camera }
import ./scene/looks { eased }
import ./scene/patch { Patch }
import ./scene/picture { Picture }
import ./session
import ./words

// A hidden tab gets no frames, so a longer wait than this counts as a pause.
const longest_frame_ms = 250.0

// Whether the map was last drawn with its road running down the screen.
pub var is_tall = false

fn animate(canvas: HTMLCanvasElement) {
  pen = canvas.get_context("2d") else return
  var picture = Picture(session.game), version = session.version, shown_relief = ruler.relief
  var last_frame = await Window.next_frame()
  loop {
    now = await Window.next_frame()
    seconds = min(now - last_frame, longest_frame_ms) / 1000.0
    last_frame = now
    if version != session.version {
      version = session.version
      picture = Picture(session.game)
    }

    landed = session.advance(seconds)
    picture.advance(session.game, landed, seconds)
    shown_relief += (ruler.relief - shown_relief) * eased(9.0, seconds)
    (width, height) = fit(canvas, pen)
    pointer.rest(xy(width, height))
    camera = Camera(width, height, relief: shown_relief)
    @is_tall = camera.is_tall
    brush = Brush { pen, camera, seconds: scenery_seconds(now) }
    picture.draw(
      brush,
      session.game,
      session.gap_cells,
      aiming.aim,
      aiming.foreseen,
      session.tick_share,
      heading_patches(),
    )
  }
}

// The heading lies over the canvas, and both begin at the window's corner.
fn heading_patches() -> List<Patch> {
  ["hgroup", ".goals", ".tools"].filter_map(selector => page.rect(selector)).map(rect => {
    size = xy(rect.width, rect.height)
    Patch.around(xy(rect.x, rect.y) + size / 2.0, size)
  })
}

// For someone who prefers less motion, the scenery stands still and only the game moves.
fn scenery_seconds(now: F64) -> F64 {
  if Window.matches_media("(prefers-reduced-motion: reduce)") { 0.0 } else { now / 1000.0 }
}

// Gives the canvas a pixel for each of the screen's, up to a limit that keeps phones quick.
fn fit(canvas: HTMLCanvasElement, pen: CanvasRenderingContext2D) -> (F64, F64) {
  (width, height) = (F64(max(1, canvas.client_width)), F64(max(1, canvas.client_height)))
  ratio = min(window.device_pixel_ratio, 2.0)
  (across, down) =
    ((width * ratio).to_int_clamped(1, 16384), (height * ratio).to_int_clamped(1, 16384))
  if canvas.width != across { canvas.width = across }
  if canvas.height != down { canvas.height = down }
  pen.set_transform(ratio, 0, 0, ratio, 0, 0)
  pen.line_cap = :round
  pen.line_join = :round
  (width, height)
}

pub view Sea() {
  live target = aiming.aim.landing()

  <canvas
    role="img"
    aria-label="The sea between the volcano and the next island"
    class.aiming={session.game.can_throw()}
    on.mount={await animate(element)}
    on.pointerdown={pointer.press(event)}
    on.pointermove={pointer.move(event)}
    on.pointerup={pointer.lift(event)}
    on.pointerenter={pointer.enter(event)}
    on.pointerleave={pointer.leave(event)}
    on.pointercancel={pointer.cancel(event)}
  ></canvas>
  <p id="target" class="sr-only" aria-live="polite">
    "Target: {words.describe(session.game.seabed.cells[@target])}"
  </p>
}
