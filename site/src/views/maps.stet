// The canvases of the two maps.
import browser
import ../paint/map { paint_route, paint_small_map }
import ../paint/pen { Pen }
import ../rules/journey { Journey }
import ../state

// It shows where she is while she's zoomed in, and leads back out.
pub view SmallMap() {
  <button class="inset plain" on.click={state.show_whole_storm()}>
    <canvas aria-hidden="true" on.mount={await animate_small_map(element)}></canvas>
    <span>"Whole storm"</span>
  </button>
}

fn animate_small_map(canvas: HTMLCanvasElement) {
  pen = canvas.get_context("2d") else return
  loop {
    paint_small_map(pen, state.visit, state.scenery)
    _ = await Window.next_frame()
  }
}

// A cut stone's path. `shown` is the position of the stage to mark on it.
pub view Route(journey: Journey, shown: Size?) {
  var pen: Pen? = none

  task paint {
    restart on @pen, shown, state.window_size

    if @pen is some(ready) { paint_route(ready, journey, shown, state.scenery) }
  }

  <canvas
    id="route"
    role="img"
    aria-label="Its path through the storm"
    on.mount={@pen = element.get_context("2d")}
  ></canvas>
}
