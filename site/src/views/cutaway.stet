// A landed hailstone, cut open. Choosing a layer shows the stage that made it and where that was.
import browser
import icons { Icon }
import widgets/dialog
import widgets/list_keys
import ../paint/pen { Pen, fit }
import ../paint/section { paint_face, paint_shell, share_of_radius }
import ../rules/curves { ramp }
import ../rules/ice { Stage }
import ../rules/journey { Journey }
import ../rules/point { Point }
import ../rules/rings { ring_at, rings }
import ../rules/stage_choice { StageChoice }
import ../rules/story
import ../rules/words
import ../state
import ./maps { Route }
import ./stages { StageSummary }

// The share of its canvas's width that the stone's radius takes.
const stone_radius = 0.45

pub view Cutaway(journey: Journey, on.close) {
  var choice = StageChoice()
  live ice = journey.speck.body.ice
  live tab_stop = @choice.stage else 0

  // The arrows move through the list, so that Tab can leave it without passing other stages.
  fn press_key(event: KeyEvent) {
    move = list_keys.move_for(event.key, :column) else return
    event.prevent_default()
    at = list_keys.item_after(move, @choice.stage, @ice.stages.size, :stop, _ => true) else return
    @choice.choose(at)
    Window.focus("stage-{at}")
  }

  // Scrolling takes a ring from under a still mouse, without the mouse leaving the stone.
  <dialog.Dialog
    class="cutaway"
    aria-labelledby="cutaway-title"
    on.close={on.close()}
    on.scroll={if is_mouse_on_stone() { @choice.point_at(none) }}
  >
    <header>
      <hgroup>
        <h2 id="cutaway-title">"Inside your hailstone"</h2>
        <p class="origin">"Storm: " <span class="storm-name">{journey.speck.storm.name()}</span></p>
        <p>{story.summary_of(journey.speck)}</p>
        if journey.borrowed_until() is some(second) { <p>{story.borrowed_note(second)}</p> }
      </hgroup>
      <button class="icon ghost" aria-label="Close" on.click={on.close()}>
        <Icon name={icons.x}/>
      </button>
    </header>
    <figure>
      <div class="cloth">
        <Face
          journey={journey}
          shown={@choice.shown()}
          on.point={@choice.point_at(value)}
          on.choose={@choice.choose(value)}
        />
      </div>
      // Every caption lies unseen in the same place, so the longest has room and nothing moves.
      <div class="caption room"><Caption stages={@ice.stages} shown={none}/></div>
      for at in 0..@ice.stages.size {
        <div class="caption room"><Caption stages={@ice.stages} shown={at}/></div>
      }
      <figcaption class="caption" role="status">
        <Caption stages={@ice.stages} shown={@choice.shown()}/>
      </figcaption>
    </figure>
    <div class="record">
      <Route journey={journey} shown={@choice.shown()}/>
      <ol
        class="stages"
        aria-label="Its stages, from the center outward"
        on.keydown={press_key(event)}
      >
        for at, stage in @ice.stages key at {
          <li>
            <button
              id="stage-{at}"
              class="stage-row plain"
              tabindex={if at == @tab_stop { 0 } else { -1 }}
              aria-pressed={@choice.stage == at}
              on.click={@choice.choose(at)}
              on.focus={if at == @tab_stop and is_focused_by_key() { @choice.choose(at) }}
              on.pointermove={if not event.touch { @choice.point_at(at) }}
              on.pointerleave={@choice.point_at(none)}
            >
              <StageSummary number={at + 1} stage={stage}/>
            </button>
          </li>
        }
      </ol>
    </div>
    <WatchBar choice={@choice} stages={@ice.stages}/>
  </dialog.Dialog>
}

fn is_mouse_on_stone() -> Bool { document.query_selector("#face:hover") is not none }

// Tab chooses the row that it reaches. A press focuses a row too, but may not end as a click.
fn is_focused_by_key() -> Bool {
  document.query_selector(".stage-row:focus-visible") is not none
}

view Caption(stages: [Stage], shown: Size?) {
  if shown is some(at) and stages.get(at) is some(stage) {
    <b>"{at + 1}. {story.title_of(stage.texture)}. "</b>
    {story.reason_for(stage)}
    <small>{story.setting_of(stage)}</small>
  } else {
    "Point at a layer to see where it grew. The oldest is in the middle, and the thinnest are "
    "drawn wider so that each one shows."
  }
}

const no_choice = "Choose a ring or a stage."

fn hint_for(number: Int) -> Text { "Click to choose stage {number}." }

view WatchBar(choice: StageChoice, stages: [Stage]) {
  <footer>
    // These are its longest words, which set its height.
    <div class="prompt room">{no_choice}<small>{hint_for(stages.size)}</small></div>
    <p class="prompt">
      <span id="choice">
        if choice.stage is some(at) and stages.get(at) is some(stage) {
          "Stage {at + 1}, from {words.minutes(stage.from.second)}"
        } else {
          {no_choice}
        }
      </span>
      if choice.pointed is some(at) and choice.stage != at {
        <small>{hint_for(at + 1)}</small>
      } else {
        <small class="keys">"↑ and ↓ choose another."</small>
      }
    </p>
    <button
      class="primary"
      disabled={choice.stage is none}
      aria-describedby="choice"
      on.click={state.watch_grow(choice.stage else return)}
    >
      <Icon name={icons.rewind}/>"Watch it grow"
    </button>
  </footer>
}

view Face(journey: Journey, shown: Size?, on.point: Size?, on.choose: Size) {
  var pen: Pen? = none
  var opened = 0.0
  var is_pressed = false
  live all = rings(journey.speck.body.ice)

  task open {
    start = await Window.next_frame()
    if Window.matches_media("(prefers-reduced-motion: reduce)") { @opened = 1.0 }
    while @opened < 1.0 {
      @opened = ramp(await Window.next_frame() - start, 350.0, 1_400.0)
    }
  }

  task paint {
    restart on @pen, @opened, shown, state.window_size

    ready = @pen else return
    size = fit(ready)
    ready.clear_rect(0, 0, size.x, size.y)
    ready.translate(size.x / 2.0, size.y / 2.0)
    ready.scale(size.x * stone_radius, size.x * stone_radius)
    paint_face(ready, journey.speck.seed, @all, shown)
    paint_shell(ready, journey.speck.seed, @all.last()?.texture.is_glaze() == true, @opened)
  }

  fn stage_under(event: PointerEvent) -> Size? {
    at = Point { x: event.x / event.width - 0.5, y: event.y / event.height - 0.5 } / stone_radius
    ring_at(@all, share_of_radius(journey.speck.seed, at))?.stage
  }

  fn point(event: PointerEvent) {
    if not event.touch { on.point(stage_under(event)) }
  }

  // A ring is chosen only as a press that began here lifts, so a swipe chooses none.
  <canvas
    id="face"
    role="img"
    aria-label="The cut face, with {@all.size.with_noun("ring", "rings")}"
    on.mount={@pen = element.get_context("2d")}
    on.pointermove={point(event)}
    on.pointerdown={
      @is_pressed = event.button == 0
      point(event)
    }
    on.pointerleave={
      @is_pressed = false
      on.point(none)
    }
    on.pointerup={if @is_pressed { on.choose(stage_under(event) else return) }}
  ></canvas>
}
