// The cut stone's footer, which names the chosen stage and goes back to it.
import icons { Icon }
import ../rules/ice { Stage }
import ../rules/stage_choice { StageChoice }
import ../rules/words
import ../state

const no_choice = "Choose a ring or a stage."

fn hint_for(number: Int) -> Text { "Click to choose stage {number}." }

pub view WatchBar(choice: StageChoice, stages: [Stage]) {
  <footer>
    // These are its longest words, which set its height.
    <div class="prompt room">{no_choice}<small>{hint_for(stages.size)}</small></div>
    <p class="prompt">
      <span id="choice">
        if choice.stage is some(at) and stages.get(at) is some(stage) {
          "Stage {at + 1}, from {words.minutes(stage.from.second)}"
        } else {
          {no_choice}
        }
      </span>
      if choice.pointed is some(at) and choice.stage != at {
        <small>{hint_for(at + 1)}</small>
      } else {
        <small class="keys">"↑ and ↓ choose another."</small>
      }
    </p>
    <button
      class="primary"
      disabled={choice.stage is none}
      aria-describedby="choice"
      on.click={state.watch_grow(choice.stage else return)}
    >
      <Icon name={icons.rewind}/>"Watch it grow"
    </button>
  </footer>
}
