// The panel while the visitor is looking around.
import ../paint/specks { color_of }
import ../rules/motes { Kind, kinds_at }
import ../state
import ./readings { Readings }

table name_of(kind: Kind) -> Str {
  :droplet  => "Droplets"
  :crystal  => "Ice crystals"
  :snow     => "Snow"
  :graupel  => "Graupel"
  :raindrop => "Rain"
  :hail     => "Hail"
}

pub view Explore() {
  live found = kinds_at(state.visit.world.census, state.spot)

  <p class="lede">
    "This is a slice through a storm 13 km tall. Drag to move through it, and scroll or pinch to "
    "zoom down to single droplets."
  </p>
  <section aria-labelledby="spot">
    <h2 id="spot">
      if state.pointer is none { "At the crosshair" } else { "Under the pointer" }
    </h2>
    if state.spot.y < 0.0 {
      <p class="muted">"That's solid ground."</p>
    } else {
      <Readings at={state.spot}/>
      <ul class="found" aria-label="Found here">
        for kind in @found {
          <li><i class="dot" style.background-color={color_of(kind.form)}></i>{name_of(kind)}</li>
        }
        if @found.is_empty() { <li>"Clear air"</li> }
      </ul>
    }
  </section>
}
