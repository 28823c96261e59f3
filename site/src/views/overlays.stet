// The labels that float over the wide view.
import ../paint/specks { color_of }
import ../rules/body { Form }
import ../rules/places { Place }
import ../state

table plural(form: Form) -> Str {
  :droplet  => "Droplets"
  :raindrop => "Rain"
  :snow     => "Snow"
  :graupel  => "Graupel"
  :hail     => "Hail"
}

pub view Legend() {
  <ul class="legend" aria-label="Legend">
    for form in Form.all {
      <li><i class="dot" style.background-color={color_of(form)}></i>{plural(form)}</li>
    }
    <li class="air"><b class="rising">"↑"</b>"Rising air"</li>
    <li class="air"><b class="sinking">"↓"</b>"Sinking air"</li>
  </ul>
}

pub view Pins(on.press: Place) {
  for place in Place.all {
    pixel = state.visit.camera.to_screen(place.at())
    if state.visit.camera.shows(pixel, -20.0) {
      <button
        class="pin plain"
        aria-label="Dive in: {place.label}"
        style.left="{pixel.x.round()}px"
        style.top="{pixel.y.round()}px"
        on.pointerdown={on.press(place)}
        on.click={state.dive(place)}
      >
        {place.label}
      </button>
    }
  }
}
