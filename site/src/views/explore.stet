// The panel while the visitor is looking around.
import icons { Icon }
import ../paint/specks { color_of }
import ../rules/motes { Kind }
import ../rules/tally { Tally }
import ../rules/tours { Tour }
import ../state
import ./falls { Falls }
import ./readings { Readings }
import ./storm_settings { StormButton }

table name_of(kind: Kind) -> Str {
  :droplet  => "Droplets"
  :crystal  => "Ice crystals"
  :snow     => "Snow"
  :graupel  => "Graupel"
  :raindrop => "Rain"
  :hail     => "Hail"
}

table icon_of(tour: Tour) -> icons.Drawing {
  :hail => icons.cloud_hail
  :rain => icons.droplet
  :snow => icons.snowflake
}

pub view Explore() {
  <div class="beside">
    <p class="storm-name">{state.storm.name()}</p>
    <StormButton label="Change the storm" accept="Make this storm"/>
  </div>
  <p class="lede">
    "This is a slice through a storm 13 km tall. Drag to move through it, and scroll or pinch to "
    "zoom down to single droplets. Pick any speck to travel with it."
  </p>
  <Tours tally={state.visit.world.census.tally}/>
  <Falls tally={state.visit.world.census.tally}/>
  <section aria-labelledby="spot">
    <h2 id="spot">
      if state.pointer is none { "At the crosshair" } else { "Under the pointer" }
    </h2>
    if state.spot.y < 0.0 {
      <p class="muted">"That's solid ground."</p>
    } else {
      <Readings storm={state.storm} at={state.spot}/>
      <ul class="found" aria-label="Found here">
        for kind in state.found {
          <li><i class="dot" style.background-color={color_of(kind.form)}></i>{name_of(kind)}</li>
        }
        if state.found.is_empty() { <li>"Clear air"</li> }
      </ul>
    }
    <button on.click={state.lock_onto_nearest()}>
      <Icon name={icons.locate_fixed}/>"Lock onto the nearest speck"
    </button>
  </section>
  <p class="footnote">
    "Graupel is a soft pellet of ice, and the seed of most hail. Specks too small to see are drawn "
    "enlarged, and close up they pass in slow motion."
  </p>
}

view Tours(tally: Tally) {
  live lacking = Tour.all.filter(tour => tour.seeds(tally).is_empty())

  <section aria-labelledby="tours">
    <h2 id="tours">"Or follow a droplet that becomes"</h2>
    <div class="tours">
      for tour in Tour.all {
        <button
          class.primary={tour == :hail}
          aria-label="Follow a droplet that becomes {tour.name}"
          aria-describedby={if @lacking.has(tour) { "lacking" } else { none }}
          disabled={@lacking.has(tour)}
          on.click={state.take_tour(tour)}
        >
          <Icon name={icon_of(tour)}/>{tour.label}
        </button>
      }
    </div>
    <p id="lacking" class="footnote">
      if state.is_ready and not @lacking.is_empty() {
        "No {@lacking.map(tour => tour.name).join(" or ")} comes of these droplets."
      } else if not @lacking.is_empty() {
        "These open when the storm is ready."
      }
    </p>
  </section>
}
