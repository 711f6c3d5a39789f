// The canvas that the pond is drawn on.
import browser
import ./game
import ./hinting
import ./keyboard
import ./layout { Point, center }
import ./paint/motion { Motion }
import ./paint/picture { Scene }
import ./pointer
import ./wording

pub view Board() {
  <div class="board">
    <canvas aria-hidden="true" on.mount={await paint_backdrop(element)}></canvas>
    <canvas
      id="pond"
      role="application"
      aria-label="The pond. The arrow keys move, and W, A, S and D choose a heading."
      on.mount={await animate(element)}
      tabindex="0"
      on.pointerdown={
        keyboard.hide_cursor()
        pointer.press(event)
      }
      on.pointermove={pointer.slide(event)}
      on.pointerup={pointer.release(event)}
      on.pointercancel={pointer.cancel()}
      on.pointerleave={pointer.leave(event)}
      on.contextmenu={event.prevent_default()}
      class.has-cursor={keyboard.cursor is not none}
      class.aiming={pointer.aim is not none}
    ></canvas>
    <p class="sr-only" id="cursor" aria-live="polite">
      if keyboard.cursor is some(cell) {
        {wording.contents(game.pond, game.notes, cell)}
        if game.trial is some(trial)
            and wording.trial_marks(trial, game.notes, game.failing_pad, cell) is some(marks) {
          " {marks}"
        }
      }
    </p>
  </div>
}

// The backdrop has a canvas of its own, so that it's only painted when its size changes, or when
// the browser has wiped it by resetting its graphics.
fn paint_backdrop(canvas: HTMLCanvasElement) {
  pen = canvas.get_context("2d") else return
  canvas.on_contextrestored(_ => picture.draw_backdrop(pen, fit(canvas)))
  loop {
    picture.draw_backdrop(pen, fit(canvas))
    await Window.wait_for(["resize"])
  }
}

fn animate(canvas: HTMLCanvasElement) {
  pen = canvas.get_context("2d") else return
  var motion = Motion {}, seconds = 0.0
  var last_frame = await Window.next_frame()
  loop {
    now = await Window.next_frame()

    // A hidden tab gets no frames, so a long gap counts as a short one.
    elapsed = min(now - last_frame, 100.0) / 1000.0
    last_frame = now

    if Window.matches_media("(prefers-reduced-motion: reduce)") {
      motion.settle(game.pond, game.notes)
    } else {
      seconds += elapsed
      if edit motion.swim is some(swim) { swim.lure = lure() }
      motion.advance(game.pond, game.notes, elapsed)
    }

    picture.draw(pen, fit(canvas), scene(motion, seconds))
  }
}

fn lure() -> Point? {
  if pointer.position is none { keyboard.cursor.map(center) } else { pointer.position }
}

fn scene(motion: Motion, seconds: F64) -> Scene {
  aim = if pointer.aim is none { keyboard.aim } else { pointer.aim }

  // A pad under the pointer would light its arrows in the same colors as a hint's.
  would_confuse = hinting.is_explained and aim is some(:tidy(_))
  Scene {
    pond: game.pond,
    notes: game.notes,
    trial: game.trial,
    failing_pad: game.failing_pad,
    aim: if would_confuse { none } else { aim },
    cursor: keyboard.cursor,
    lesson: hinting.shown,
    is_explained: hinting.is_explained,
    motion,
    seconds,
  }
}

// Gives the canvas one pixel for each of the screen's, and returns its width.
fn fit(canvas: HTMLCanvasElement) -> F64 {
  width = (F64(canvas.client_width) * window.device_pixel_ratio).round().to_int_clamped(1, 2400)
  if canvas.width != width or canvas.height != width {
    canvas.width = width
    canvas.height = width
  }

  F64(width)
}
