// The canvas, and the loop that plays and draws each frame.
import browser
import ./game
import ./rules/round { Round }
import ./scene/layout { Layout }
import ./scene/scene

// The game moves only here, and is drawn straight afterward. So the player sees every frame.
fn animate(canvas: HTMLCanvasElement) {
  // Each move of the press is drawn before the browser is left to show a frame, and the press
  // doesn't move again until the browser has asked for the next.
  claim before Window.next_frame() {
    after Round.advance(_) returned _ { scene.draw returned _ }
  }

  claim before Round.advance(_) {
    after Round.advance(_) returned _ { Window.next_frame returned _ }
  }

  // What's drawn is the round as it is now, and not as it was in some earlier frame.
  claim before scene.draw(_, _, drawn) { identical(drawn, game.round) }

  pen = canvas.get_context("2d") else return
  var last_ms = await next_frame_ms()
  loop {
    now_ms = await next_frame_ms()
    game.play_frame(max(now_ms - last_ms, 0))
    last_ms = now_ms
    scene.draw(pen, fit(canvas), game.round, game.motion)
  }
}

fn next_frame_ms() -> Int { (await Window.next_frame()).to_int_clamped(0) }

// Gives the canvas a pixel for each of the screen's, up to two for each CSS pixel.
fn fit(canvas: HTMLCanvasElement) -> Layout {
  sharpness = min(window.device_pixel_ratio, 2.0)
  width = (F64(canvas.client_width) * sharpness).to_int_clamped(1, 8192)
  height = (F64(canvas.client_height) * sharpness).to_int_clamped(1, 8192)
  if canvas.width != width { canvas.width = width }
  if canvas.height != height { canvas.height = height }
  Layout(F64(width), F64(height))
}

pub view Stage(...canvas) {
  <canvas role="img" aria-label="The cider press" on.mount={await animate(element)} ...></canvas>
}
