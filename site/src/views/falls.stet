// The panel's tally of how this storm's droplets end.
import ../rules/speck { Fate }
import ../rules/story
import ../rules/tally { Tally }
import ../state

// It keeps its shape while the storm is being built, so that nothing moves when the numbers come.
pub view Falls(tally: Tally) {
  live widest = tally.widest()

  <section aria-labelledby="falls">
    <h2 id="falls">"What falls, of {state.census_size} droplets"</h2>
    <dl class="tally">
      for fate in Fate.all {
        <div>
          <dt>{story.label_of(fate)}</dt>
          <dd>
            if state.is_ready { "{tally.count(fate)}" } else { "…" }
          </dd>
        </div>
      }
    </dl>
    <div class="beside">
      <p id="widest">
        if @widest is some(seed) {
          "Widest hail: " <b class="width">{story.width_of(tally.ends[seed])}</b>
        } else if state.is_ready {
          "No hail comes of these droplets."
        } else {
          "Still counting…"
        }
      </p>
      <button disabled={@widest is none} aria-describedby="widest" on.click={state.follow_widest()}>
        "Follow the widest"
      </button>
    </div>
  </section>
}
