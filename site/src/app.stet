import widgets/toasts
import ./rules/visit { Visit }
import ./state
import ./views/cutaway { Cutaway }
import ./views/explore { Explore }
import ./views/picture { Picture }
import ./views/ride { Ride }

view Page() {
  // No handler anywhere can get around a Visit's claims by starting a new one.
  claim never uses Visit.new except [state.visit]

  <main class="dark" on.keydown.escape={if not event.repeat { state.let_go() }}>
    <Picture/>
    <aside id="panel" class="panel" tabindex="-1" class.riding={state.is_following}>
      <h1>"Inside a Thundercloud"</h1>
      if state.visit.world.journey is some(journey) {
        <Ride
          speck={journey.speck}
          borrowed_until={journey.borrowed_until()}
          can_try_again={journey.can_be_tried_again()}
        />
      } else {
        <Explore/>
      }
    </aside>
    if state.cut_stone is some(stone) {
      <Cutaway journey={stone} on.close={state.put_stone_down()}/>
    }
    <toasts.ToastList/>
  </main>
}
