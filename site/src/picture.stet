// The canvas, and the loop that runs once for each frame.
import browser
import ./art/easel { Easel }
import ./art/scene
import ./art/stage { Stage }
import ./controls
import ./game
import ./keys

// A slow frame counts as no more than this, so that a stall can't swallow the footsteps.
const longest_frame = 0.1

fn animate(canvas: HTMLCanvasElement) {
  var easel = Easel.on(canvas) else return
  var on_stage = Stage()
  var last_frame = await Window.next_frame()
  loop {
    now = await Window.next_frame()
    seconds = min((now - last_frame) / 1000.0, longest_frame)
    last_frame = now

    game.advance(seconds)
    on_stage.react(game.take_cues())
    easel.begin_frame(game.week.night.layout)
    if game.morning is some(morning) {
      on_stage.advance(seconds, morning.direct(game.week, on_stage.time))
      scene.by_morning(easel.pen, game.week, on_stage, morning)
    } else {
      on_stage.advance(seconds, stage.direct(game.week.night, controls.plan(), on_stage.time))
      scene.by_night(easel.pen, game.week, on_stage, controls.plan(), controls.pointed_at())
    }
  }
}

pub view Picture() {
  <canvas
    id="fridge"
    role="application"
    aria-label="The fridge. Press Space to follow the hint, or P for all the keys."
    tabindex="0"
    on.mount={await animate(element)}
    on.keydown={keys.press(event)}
    on.pointerdown={controls.press(event)}
    on.pointermove={controls.drag(event)}
    on.pointerup={controls.release(event)}
    on.pointercancel={controls.cancel(event)}
  ></canvas>
}
