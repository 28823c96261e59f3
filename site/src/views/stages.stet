// The record of a speck's ice, as a list.
import ../paint/section { color_of }
import ../rules/ice { Stage }
import ../rules/story

// The inside of one row. `number` counts from 1.
pub view StageSummary(number: Int, stage: Stage) {
  <b
    class="swatch swatch-{stage.texture.name}"
    class.gone={stage.has_melted_away()}
    style.--ice={color_of(stage.texture)}
  >
    "{number}"
  </b>
  <span class="what">{story.title_of(stage.texture)}</span>
  <span class="amount">{story.amount_of(stage)}</span>
  <small>{story.setting_of(stage)}</small>
}

pub view StageLog(stages: [Stage]) {
  <section aria-labelledby="log">
    <h2 id="log">"Its ice, latest first"</h2>
    if stages.is_empty() { <p class="muted">"It has never frozen."</p> }
    <ol class="stages" reversed>
      for at, stage in reverse stages key at {
        <li class="stage-row"><StageSummary number={at + 1} stage={stage}/></li>
      }
    </ol>
  </section>
}
