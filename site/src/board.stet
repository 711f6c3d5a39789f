// The canvas that the pond is drawn on.
import browser
import ./game
import ./paint/picture { Scene }

pub view Board() {
  <div class="board">
    <canvas aria-hidden="true" on.mount={await keep_backdrop(element)}></canvas>
    <canvas id="pond" role="img" aria-label="The pond" on.mount={await animate(element)}></canvas>
  </div>
}

// The backdrop has a canvas of its own, so that it's only painted when its size changes.
fn keep_backdrop(canvas: HTMLCanvasElement) {
  pen = canvas.get_context("2d") else return
  loop {
    picture.draw_backdrop(pen, fit(canvas))
    await Window.wait_for(["resize"])
  }
}

fn animate(canvas: HTMLCanvasElement) {
  pen = canvas.get_context("2d") else return
  loop {
    now = await Window.next_frame()
    picture.draw(pen, fit(canvas), Scene { pond: game.pond, seconds: now / 1000.0 })
  }
}

// Gives the canvas one pixel for each of the screen's, and returns its width.
fn fit(canvas: HTMLCanvasElement) -> F64 {
  width = (F64(canvas.client_width) * window.device_pixel_ratio).round().to_int_clamped(1, 2400)
  if canvas.width != width or canvas.height != width {
    canvas.width = width
    canvas.height = width
  }

  F64(width)
}
