// The dialog of a landed hailstone that's cut open. It holds the choice of a stage, which its parts
// share.
import icons { Icon }
import widgets/dialog
import ../rules/journey { Journey }
import ../rules/stage_choice { StageChoice }
import ../rules/story
import ./captions { Captions }
import ./face { Face, is_mouse_on_stone }
import ./maps { Route }
import ./stage_rows { StageRows }
import ./watch_bar { WatchBar }

pub view Cutaway(journey: Journey, on.close) {
  var choice = StageChoice()
  live stages = journey.speck.body.ice.stages

  // Scrolling takes a ring from under a still mouse, without the mouse leaving the stone.
  <dialog.Dialog
    class="cutaway"
    aria-labelledby="cutaway-title"
    on.close={on.close()}
    on.scroll={if is_mouse_on_stone() { @choice.point_at(none) }}
  >
    <header>
      <hgroup>
        <h2 id="cutaway-title">"Inside your hailstone"</h2>
        <p class="origin">"Storm: " <span class="storm-name">{journey.speck.storm.name()}</span></p>
        <p>{story.summary_of(journey.speck)}</p>
        if journey.borrowed_until() is some(second) { <p>{story.borrowed_note(second)}</p> }
      </hgroup>
      <button class="icon ghost" aria-label="Close" on.click={on.close()}>
        <Icon name={icons.x}/>
      </button>
    </header>
    <figure>
      <div class="cloth">
        <Face
          journey={journey}
          shown={@choice.shown()}
          on.point={@choice.point_at(value)}
          on.choose={@choice.choose(value)}
        />
      </div>
      <Captions stages={@stages} shown={@choice.shown()}/>
    </figure>
    <div class="record">
      <Route journey={journey} shown={@choice.shown()}/>
      <StageRows stages={@stages} choice={edit @choice}/>
    </div>
    <WatchBar choice={@choice} stages={@stages}/>
  </dialog.Dialog>
}
