// A button that offers the three settings which make a storm.
import widgets/dialog
import ../rules/storm { CloudWater, Season, Updraft }
import ../state
import ./double_click

// `accept` is the label of the button that confirms.
pub view StormButton(label: Str, accept: Str) {
  var is_open = false

  <button aria-haspopup="dialog" on.click={@is_open = true}>{label}</button>
  if @is_open {
    <StormSettings title={label} accept={accept} on.close={@is_open = false}/>
  }
}

view StormSettings(title: Str, accept: Str, on.close) {
  var draft = state.storm

  fn confirm() {
    state.change_storm(@draft)
    on.close()
  }

  <dialog.Dialog
    class="storm-settings"
    aria-labelledby="storm-settings-title"
    on.close={on.close()}
  >
    <form on.submit={confirm()} on.pointerup={double_click.note_dialog_press(event)}>
      <h2 id="storm-settings-title">{title}</h2>
      <fieldset>
        <legend>"Updraft"</legend>
        for updraft in Updraft.all {
          <label>
            <input
              type="radio"
              name="updraft"
              autofocus={@draft.updraft == updraft}
              checked={@draft.updraft == updraft}
              on.change={@draft.updraft = updraft}
            />
            {updraft.label}
          </label>
        }
      </fieldset>
      <fieldset>
        <legend>"Cloud water"</legend>
        for water in CloudWater.all {
          <label>
            <input
              type="radio"
              name="water"
              checked={@draft.water == water}
              on.change={@draft.water = water}
            />
            {water.label}
          </label>
        }
      </fieldset>
      <fieldset>
        <legend>"Season"</legend>
        for season in Season.all {
          <label>
            <input
              type="radio"
              name="season"
              checked={@draft.season == season}
              on.change={@draft.season = season}
            />
            {season.label}
          </label>
        }
      </fieldset>
      <footer>
        <button type="button" on.click={on.close()}>"Cancel"</button>
        <button class="primary">{accept}</button>
      </footer>
    </form>
  </dialog.Dialog>
}
