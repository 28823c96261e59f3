// The main canvas, with the gestures that move through it.
import browser
import extra/gestures
import ./paint/pen { fit }
import ./paint/scene { paint_scene }
import ./state

fn animate(canvas: HTMLCanvasElement) {
  pen = canvas.get_context("2d") else return
  var last_frame = await Window.next_frame()
  loop {
    now = await Window.next_frame()

    // A hidden tab gets no frames, and the storm waits for it.
    state.pass(min(now - last_frame, 250.0) / 1000.0, fit(pen))
    last_frame = now
    paint_scene(pen, state.visit, state.scenery)
  }
}

// There are eight powers of ten to get through, so the wheel zooms faster than it would on a map.
fn turn_wheel(event: PointerEvent) {
  event.prevent_default()
  motion = gestures.wheel(event, always_zooms: true)
  state.move(gestures.Motion { ..motion, scale: motion.scale * motion.scale })
}

pub view Stage() {
  var pointers = gestures.Pointers.new()

  <canvas
    id="storm"
    role="img"
    aria-label="A slice through a thunderstorm"
    on.mount={await animate(element)}
    on.pointerdown={if event.button == 0 { @pointers.press(event) }}
    on.pointermove={if @pointers.move(event) is some(motion) { state.move(motion) }}
    on.pointerup={@pointers.lift(event)}
    on.pointercancel={@pointers.cancel(event)}
    on.wheel={turn_wheel(event)}
  ></canvas>
}
