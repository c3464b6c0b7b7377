// The canvas, and the loop that keeps it moving.
import browser
import ./scene/brush { Brush }
import ./scene/camera { Camera }
import ./scene/picture
import ./session

fn animate(canvas: HTMLCanvasElement) {
  pen = canvas.get_context("2d") else return
  loop {
    now = await Window.next_frame()
    camera = fit(canvas, pen)
    picture.draw(Brush { pen, camera, seconds: now / 1000.0 }, session.game)
  }
}

// Gives the canvas a pixel for each of the screen's, up to a limit that keeps phones quick.
fn fit(canvas: HTMLCanvasElement, pen: CanvasRenderingContext2D) -> Camera {
  (width, height) = (F64(max(1, canvas.client_width)), F64(max(1, canvas.client_height)))
  ratio = min(window.device_pixel_ratio, 2.0)
  (across, down) =
    ((width * ratio).to_int_clamped(1, 16384), (height * ratio).to_int_clamped(1, 16384))
  if canvas.width != across { canvas.width = across }
  if canvas.height != down { canvas.height = down }
  pen.set_transform(ratio, 0, 0, ratio, 0, 0)
  pen.line_cap = :round
  pen.line_join = :round
  Camera(width, height)
}

pub view Sea() {
  <canvas
    role="img"
    aria-label="The sea between the volcano and the next island"
    on.mount={await animate(element)}
  ></canvas>
}
