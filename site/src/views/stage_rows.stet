// The cut stone's list of stages, in which a row can be pointed at or chosen.
import browser
import widgets/list_keys
import ../rules/ice { Stage }
import ../rules/stage_choice { StageChoice }
import ./stages { StageSummary }

pub view StageRows(stages: [Stage], edit choice: StageChoice) {
  live tab_stop = @choice.stage else 0

  // The arrows move through the list, so that Tab can leave it without passing other stages.
  fn press_key(event: KeyEvent) {
    move = list_keys.move_for(event.key, :column) else return
    event.prevent_default()
    at = list_keys.item_after(move, @choice.stage, stages.size, :stop, _ => true) else return
    @choice.choose(at)
    Window.focus("stage-{at}")
  }

  <ol class="stages" aria-label="Its stages, from the center outward" on.keydown={press_key(event)}>
    for at, stage in stages key at {
      <li>
        <button
          id="stage-{at}"
          class="stage-row plain"
          tabindex={if at == @tab_stop { 0 } else { -1 }}
          aria-pressed={@choice.stage == at}
          on.click={@choice.choose(at)}
          on.focus={if at == @tab_stop and is_focused_by_key() { @choice.choose(at) }}
          on.pointermove={if not event.touch { @choice.point_at(at) }}
          on.pointerleave={@choice.point_at(none)}
        >
          <StageSummary number={at + 1} stage={stage}/>
        </button>
      </li>
    }
  </ol>
}

// Tab chooses the row that it reaches. A press focuses a row too, but may not end as a click.
fn is_focused_by_key() -> Bool {
  document.query_selector(".stage-row:focus-visible") is not none
}
