// The panel while the visitor is traveling with a speck.
import icons { Icon }
import ../rules/speck { Speck }
import ../rules/story
import ../rules/words
import ../state
import ./readings { Readings }
import ./stages { StageLog }
import ./storm_settings { StormButton }

pub view Ride(speck: Speck, borrowed_until: Int?, can_try_again: Bool) {
  <section class="speck" aria-labelledby="speck-name">
    <header>
      <h2 id="speck-name">{story.name_of(speck.body)}</h2>
      if not speck.body.is_gone() { <p class="width">"{story.width_of(speck)} wide"</p> }
    </header>
    <p class="origin">"Storm: " <span class="storm-name">{speck.storm.name()}</span></p>
    <p class="news" role="status">{story.news_of(speck)}</p>
    <div class="actions">
      if speck.fate == :hail {
        <button class="primary" on.click={state.cut_open()}>
          <Icon name={icons.slice}/>"Cut it open"
        </button>
      } else {
        <button disabled={speck.fate is not none} on.click={state.skip_to_end()}>
          <Icon name={icons.skip_forward}/>"Skip to the end"
        </button>
      }
      <button disabled={state.visit.goal is :close_up} on.click={state.show_close_up()}>
        <Icon name={icons.zoom_in}/>"Close-up"
      </button>
      <button on.click={state.let_go()}>
        <Icon name={icons.x}/>
        if speck.fate is none { "Let go" } else { "Find another" }
      </button>
    </div>
    if can_try_again {
      <StormButton label="Try it in another storm" accept="Start it there"/>
    }
    if borrowed_until is some(second) { <p class="footnote">{story.borrowed_note(second)}</p> }
  </section>
  <TryList/>
  <section aria-labelledby="around">
    <h2 id="around">"Around it, {words.minutes(speck.seconds())} into its life"</h2>
    <Readings storm={speck.storm} at={speck.at}/>
  </section>
  <StageLog stages={speck.body.ice.stages}/>
}

view TryList() {
  live tries = state.visit.tries()

  if not @tries.is_empty() {
    <section aria-labelledby="tries">
      <h2 id="tries">"This droplet's tries"</h2>
      <ol class="tries">
        for at, speck in @tries key at {
          <li><small>{speck.storm.name()}</small>{story.ending_of(speck)}</li>
        }
      </ol>
    </section>
  }
}
