// The canvas of the cut stone, on which a ring can be pointed at or chosen.
import browser
import ../paint/pen { Pen, fit }
import ../paint/section { paint_face, paint_shell, share_of_radius }
import ../rules/curves { ramp }
import ../rules/journey { Journey }
import ../rules/point { Point }
import ../rules/rings { ring_at, rings }
import ../state

// The share of its canvas's width that the stone's radius takes.
const stone_radius = 0.45

// Each number is the position of a stage in the stone's record.
pub view Face(journey: Journey, shown: Size?, on.point: Size?, on.choose: Size) {
  var pen: Pen? = none
  var opened = 0.0
  var is_pressed = false
  live all = rings(journey.speck.body.ice)

  task open {
    start = await Window.next_frame()
    if Window.matches_media("(prefers-reduced-motion: reduce)") { @opened = 1.0 }
    while @opened < 1.0 {
      @opened = ramp(await Window.next_frame() - start, 350.0, 1_400.0)
    }
  }

  task paint {
    restart on @pen, @opened, shown, state.window_size

    ready = @pen else return
    size = fit(ready)
    ready.clear_rect(0, 0, size.x, size.y)
    ready.translate(size.x / 2.0, size.y / 2.0)
    ready.scale(size.x * stone_radius, size.x * stone_radius)
    paint_face(ready, journey.speck.seed, @all, shown)
    paint_shell(ready, journey.speck.seed, @all.last()?.texture.is_glaze() == true, @opened)
  }

  fn stage_under(event: PointerEvent) -> Size? {
    at = Point { x: event.x / event.width - 0.5, y: event.y / event.height - 0.5 } / stone_radius
    ring_at(@all, share_of_radius(journey.speck.seed, at))?.stage
  }

  fn point(event: PointerEvent) {
    if not event.touch { on.point(stage_under(event)) }
  }

  // A ring is chosen only as a press that began here lifts, so a swipe chooses none.
  <canvas
    id="face"
    role="img"
    aria-label="The cut face, with {@all.size.with_noun("ring", "rings")}"
    on.mount={@pen = element.get_context("2d")}
    on.pointermove={point(event)}
    on.pointerdown={
      @is_pressed = event.button == 0
      point(event)
    }
    on.pointerleave={
      @is_pressed = false
      on.point(none)
    }
    on.pointerup={if @is_pressed { on.choose(stage_under(event) else return) }}
  ></canvas>
}

pub fn is_mouse_on_stone() -> Bool { document.query_selector("#face:hover") is not none }
