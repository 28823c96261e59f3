// The picture of the storm, with the gestures that move through it and the controls that lie over
// it.
import browser
import extra/gestures
import ../paint/pen { fit }
import ../paint/scene { paint_scene }
import ../rules/places { Place }
import ../rules/point { Point }
import ../rules/visit { Visit }
import ../state
import ./controls { Controls }
import ./double_click
import ./maps { SmallMap }
import ./overlays { Legend, Pins }

pub view Picture() {
  // These are all the methods that change the storm. No handler on the picture, its pins or its
  // zoom slider can reach one, apart from those that are there to lock on or to control time.
  claim never uses Visit.pass except [animate]
  claim never uses Visit.populate
  claim never uses Visit.change_storm
  claim never uses Visit.try_again
  claim never uses Visit.go_back
  claim never uses Visit.let_go
  claim never uses Visit.skip_to_end
  claim never uses Visit.lock_onto except [state.lock_onto_speck_at, state.lock_onto_nearest]
  claim never uses Visit.set_pace except [controls.TimeControls]
  claim never uses Visit.set_paused except [controls.TimeControls, press_key]

  live is_wide = state.visit.camera.span > 7_000.0

  <div
    class="picture"
    on.wheel={
      event.prevent_default()
      turn_wheel(event)
    }
  >
    <GestureArea shows_pins={@is_wide and not state.is_following}/>
    if state.scenery is none or not state.is_ready {
      <p class="loading" role="status">"Building the storm…"</p>
    }
    if @is_wide { <Legend/> } else { <SmallMap/> }
    if state.pointer is none and not state.is_following { <div class="crosshair"></div> }
    if state.is_following { <p class="lock">"Locked on. Let go to move around."</p> }
    <Controls/>
  </div>
}

// The pins are inside the element that hears gestures, so that a drag or a pinch can begin on one.
view GestureArea(shows_pins: Bool) {
  var pointers = gestures.Pointers.new()
  var pressed_pin: Place? = none

  // A double click that closes the storm's settings mustn't go on to lock onto a speck behind them.
  fn press_pointer(event: PointerEvent) {
    if event.button == 0 and not double_click.is_second_half(event) { @pointers.press(event) }
  }

  fn move_pointer(event: PointerEvent) {
    claim identical(state.visit.world, old state.visit.world)

    if @pointers.move(event) is some(motion) { state.move(motion) }
    state.point_at(if event.touch { none } else { Point { x: event.x, y: event.y } })
  }

  fn lift_pointer(event: PointerEvent) {
    if not @pointers.lift(event) { return }
    match @pressed_pin {
      some(place) => state.dive(place)
      none => state.lock_onto_speck_at(Point { x: event.x, y: event.y })
    }
  }

  <div
    class="gesture-area"
    class.locked={state.is_following}
    on.pointerdown={press_pointer(event)}
    on.pointermove={move_pointer(event)}
    on.pointerup={lift_pointer(event)}
    on.pointercancel={@pointers.cancel(event)}
    on.pointerleave={state.point_at(none)}
  >
    <canvas
      id="storm"
      role="application"
      tabindex="0"
      aria-label="A slice through a thunderstorm. Arrows move, plus and minus zoom, and Enter locks on."
      on.mount={await animate(element)}
      on.pointerdown={@pressed_pin = none}
      on.keydown={press_key(event)}
    ></canvas>
    if shows_pins { <Pins on.press={@pressed_pin = value}/> }
  </div>
}

// There are eight powers of ten to get through, so the wheel zooms faster than it would on a map.
fn turn_wheel(event: PointerEvent) {
  claim identical(state.visit.world, old state.visit.world)

  motion = gestures.wheel(event, always_zooms: true)
  state.move(gestures.Motion { ..motion, scale: motion.scale * motion.scale })
}

fn press_key(event: KeyEvent) {
  claim before Visit.set_paused { event.key == " " }

  size = state.visit.camera.size
  match event.key {
    " " => if not event.repeat { state.toggle_pause() }
    "Enter" => if not event.repeat { state.lock_onto_nearest() }
    else => state.move(gestures.key(event, size.x, size.y) else return)
  }

  event.prevent_default()
}

fn animate(canvas: HTMLCanvasElement) {
  pen = canvas.get_context("2d") else return
  var last_frame = await Window.next_frame()
  loop {
    now = await Window.next_frame()
    state.resize(fit(pen))

    // A hidden tab gets no frames, and the storm waits for it.
    seconds = min(now - last_frame, 250.0) / 1000.0
    state.pass(seconds, not Window.matches_media("(prefers-reduced-motion: reduce)"))
    last_frame = now
    paint_scene(pen, state.visit, state.scenery, state.streaks, state.pointer)
  }
}
