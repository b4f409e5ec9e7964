// Starts, opens and saves whole trials.
import browser
import icons { Icon }
import json
import uploads
import widgets/menus { Menu, MenuItem }
import widgets/toasts
import ../example
import ../rules/trial { Setup, Trial }
import ../screen { Screen }
import ../state
import ../words
import ./question
import ./setup_form { SetupForm }

var is_starting = false

pub fn start_new() { @is_starting = true }

// The browser keeps one trial, and Undo doesn't outlast a reload, so someone's own work is only
// replaced after a yes.
fn replace_with(take trial: Trial, next: Screen) -> Bool {
  if not state.is_example and not state.dimensions.is_empty() {
    detail = "To keep it, cancel and save it to a file first."
    title = "Replace {words.title(state.setup)}, trial T{state.setup.round}?"
    if not await question.confirm(title, detail, "Replace") { return false }
  }

  state.save(trial)
  screen.show(next)
  true
}

action open_file(file: File) {
  queue if running

  if await Files.read_text(file) is some(text) and Trial.read(text) is some(trial) {
    _ = await replace_with(trial, :corrections)
  } else {
    toasts.show("That isn’t a trial that was saved from this page.", kind: :error)
  }
}

action open_example() {
  skip if running

  _ = await replace_with(example.sensor_cover(), :corrections)
}

action start_next_trial() {
  skip if running

  detail = "The steel sizes become those on the toolroom’s sheet, and the samples and the plan are cleared. To keep them, cancel and save this trial to a file first. The customer’s answers stay."
  if await question.confirm("Start the next trial?", detail, "Start", is_destructive: false) {
    state.change(it => it.advance())
    screen.show(:measurements)
  }
}

fn save_file() {
  mold = if state.setup.mold.is_blank() { "mold" } else { state.setup.mold }
  Files.download(File([json.encode(state.trial)], "{mold} T{state.setup.round}.json"))
}

pub view TrialMenu() {
  <uploads.FileButton
    class="ghost icon"
    aria-label="Open a file"
    data-tip="Open a file"
    accept=".json"
    multiple={false}
    on.files={for file in value { open_file(file) }}
  >
    <Icon name={icons.folder_open}/>
  </uploads.FileButton>
  <button
    class="ghost icon"
    aria-label="Save to a file"
    data-tip="Save to a file"
    on.click={save_file()}
  >
    <Icon name={icons.download}/>
  </button>
  <Menu class="ghost" aria-label="Trial">
    view label() { "Trial" <Icon name={icons.chevron_down}/> }
    <MenuItem on.click={start_new()}>"Start a new mold"</MenuItem>
    <MenuItem on.click={start_next_trial()}>"Start this mold’s next trial"</MenuItem>
    <MenuItem on.click={open_example()}>"Open the example"</MenuItem>
  </Menu>
  if @is_starting {
    <SetupForm
      title="Start a new mold"
      setup={Setup {}}
      on.save={if await replace_with(Trial(value), :drawing) { @is_starting = false }}
      on.close={@is_starting = false}
    />
  }
}
