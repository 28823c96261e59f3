// The words under the cut stone, about the stage that's shown.
import ../rules/ice { Stage }
import ../rules/story

// Every caption lies unseen in the same place, so the longest has room and nothing moves.
pub view Captions(stages: [Stage], shown: Size?) {
  <div class="caption room"><Caption stages={stages} shown={none}/></div>
  for at in 0..stages.size {
    <div class="caption room"><Caption stages={stages} shown={at}/></div>
  }
  <figcaption class="caption" role="status"><Caption stages={stages} shown={shown}/></figcaption>
}

view Caption(stages: [Stage], shown: Size?) {
  if shown is some(at) and stages.get(at) is some(stage) {
    <b>"{at + 1}. {story.title_of(stage.texture)}. "</b>
    {story.reason_for(stage)}
    <small>{story.setting_of(stage)}</small>
  } else {
    "Point at a layer to see where it grew. The oldest is in the middle, and the thinnest are "
    "drawn wider so that each one shows."
  }
}
