// A landed hailstone, cut open. Choosing a layer shows the stage that made it and where that was.
import browser
import icons { Icon }
import widgets/dialog
import ../paint/followed { paint_path }
import ../paint/map { on_map, paint_map, paint_marker }
import ../paint/pen { Pen, dashed, fit, trace }
import ../paint/section { paint_face, paint_shell, share_of_radius }
import ../rules/curves { ramp }
import ../rules/journey { Journey }
import ../rules/point { Point }
import ../rules/rings { ring_at, rings }
import ../rules/story
import ../rules/words
import ../state
import ./stages { StageSummary }

// The share of its canvas's width that the stone's radius takes.
const stone_radius = 0.45

pub view Cutaway(journey: Journey, on.close) {
  var chosen: Size? = none
  live ice = journey.speck.body.ice

  <dialog.Dialog class="cutaway" aria-labelledby="cutaway-title" on.close={on.close()}>
    <header>
      <hgroup>
        <h2 id="cutaway-title">"Inside your hailstone"</h2>
        <p class="origin">"Storm: " <span class="storm-name">{journey.speck.storm.name()}</span></p>
        <p>{story.summary_of(journey.speck)}</p>
        if journey.borrowed_until() is some(second) { <p>{story.borrowed_note(second)}</p> }
      </hgroup>
      <button class="icon ghost" aria-label="Close" on.click={on.close()}>
        <Icon name={icons.x}/>
      </button>
    </header>
    <figure>
      <Face journey={journey} chosen={edit @chosen}/>
      <figcaption role="status">
        if @chosen is some(at) and @ice.stages.get(at) is some(stage) {
          <b>"{at + 1}. {story.title_of(stage.texture)}. "</b>
          {story.reason_for(stage)}
          <small>{story.setting_of(stage)}</small>
        } else {
          "Point at a layer to see where it grew. The oldest is in the middle, and the thinnest are "
          "drawn wider so that each one shows."
        }
      </figcaption>
    </figure>
    <div class="record">
      <Route journey={journey} chosen={@chosen}/>
      <ol class="stages" aria-label="Its stages, from the center outward">
        for at, stage in @ice.stages key at {
          <li>
            <button
              class="stage-row plain"
              aria-pressed={@chosen == at}
              on.click={@chosen = at}
              on.focus={@chosen = at}
              on.pointerenter={if not event.touch { @chosen = at }}
            >
              <StageSummary number={at + 1} stage={stage}/>
            </button>
          </li>
        }
      </ol>
    </div>
    <footer>
      <p id="choice">
        if @chosen is some(at) and @ice.stages.get(at) is some(stage) {
          "Stage {at + 1}, from {words.minutes(stage.from.second)}"
        } else {
          "Choose a ring or a stage."
        }
      </p>
      <button
        class="primary"
        disabled={@chosen is none}
        aria-describedby="choice"
        on.click={state.watch_grow(@chosen else return)}
      >
        <Icon name={icons.rewind}/>"Watch it grow"
      </button>
    </footer>
  </dialog.Dialog>
}

view Face(journey: Journey, edit chosen: Size?) {
  var pen: Pen? = none
  var opened = 0.0
  live all = rings(journey.speck.body.ice)

  task open {
    start = await Window.next_frame()
    if Window.matches_media("(prefers-reduced-motion: reduce)") { @opened = 1.0 }
    while @opened < 1.0 {
      @opened = ramp(await Window.next_frame() - start, 350.0, 1_400.0)
    }
  }

  task paint {
    restart on @pen, @opened, @chosen, state.window_size

    ready = @pen else return
    size = fit(ready)
    ready.clear_rect(0, 0, size.x, size.y)
    ready.translate(size.x / 2.0, size.y / 2.0)
    ready.scale(size.x * stone_radius, size.x * stone_radius)
    paint_face(ready, journey.speck.seed, @all, @chosen)
    paint_shell(ready, journey.speck.seed, @all.last()?.texture.is_glaze() == true, @opened)
  }

  fn point(event: PointerEvent) {
    at = Point { x: event.x / event.width - 0.5, y: event.y / event.height - 0.5 } / stone_radius
    if ring_at(@all, share_of_radius(journey.speck.seed, at)) is some(ring) { @chosen = ring.stage }
  }

  <canvas
    id="face"
    role="img"
    aria-label="The cut face, with {@all.size.with_noun("ring", "rings")}"
    on.mount={@pen = element.get_context("2d")}
    on.pointerdown={point(event)}
    on.pointermove={point(event)}
  ></canvas>
}

view Route(journey: Journey, chosen: Size?) {
  var pen: Pen? = none

  task paint {
    restart on @pen, chosen, state.window_size

    if @pen is some(ready) { paint_route(ready, journey, chosen) }
  }

  <canvas
    id="route"
    role="img"
    aria-label="Its path through the storm"
    on.mount={@pen = element.get_context("2d")}
  ></canvas>
}

fn paint_route(pen: Pen, journey: Journey, chosen: Size?) {
  size = fit(pen)
  paint_map(pen, size, journey.speck.storm, state.scenery)
  pen.line_width = 1.8
  pen.global_alpha = if chosen is none { 1.0 } else { 0.45 }
  paint_path(pen, journey.path, journey.borrowed_until(), at => on_map(at, size))
  pen.global_alpha = 1

  (borrowed, own) = journey.parts_of(chosen else return)
  pen.stroke_style = "#ffb870"
  pen.line_width = 4
  trace(pen, borrowed.map(at => on_map(at, size)))
  dashed(pen, () => pen.stroke())
  trace(pen, own.map(at => on_map(at, size)))
  pen.stroke()
  if (borrowed.first() else own.first()) is some(start) { paint_marker(pen, on_map(start, size)) }
}
