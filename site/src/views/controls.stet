// The bar along the bottom of the picture, for time and zoom.
import icons { Icon }
import ../rules/words
import ../rules/world { Pace }
import ../state

const zoom_steps = 200

pub view Controls() {
  live step = (state.visit.camera.depth() * F64(zoom_steps)).round().to_int_clamped(0, zoom_steps)

  <div class="controls">
    <TimeControls/>
    <div class="zoom">
      <span aria-hidden="true">"Storm"</span>
      <input
        type="range"
        aria-label="Zoom"
        aria-valuetext="{words.length(state.visit.camera.span)} across"
        min="0"
        max={zoom_steps}
        value={@step}
        on.input={state.set_depth(F64(value) / F64(zoom_steps))}
      />
      <span aria-hidden="true">"Droplet"</span>
    </div>
    <ScaleBar/>
  </div>
}

view TimeControls() {
  live is_paused = state.visit.world.is_paused

  <button
    class="icon"
    aria-label={if @is_paused { "Play" } else { "Pause" }}
    on.click={state.toggle_pause()}
  >
    <Icon name={if @is_paused { icons.play } else { icons.pause }}/>
  </button>
  <div class="segmented" role="group" aria-label="Speed of time">
    for pace in Pace.all {
      <button aria-pressed={pace == state.visit.world.pace} on.click={state.set_pace(pace)}>
        {pace.label}
      </button>
    }
  </div>
}

view ScaleBar() {
  live pixels_per_meter = state.visit.camera.pixels_per_meter()
  live bar = words.scale_bar(90.0 / @pixels_per_meter)

  <div class="scale">
    <span style.width="{(@bar.0 * @pixels_per_meter).round()}px">{@bar.1}</span>
  </div>
}
