// Says so when the trial on show isn't the person's own.
import ../state
import ./trial_menu

pub view Notice() {
  if state.is_unreadable {
    <p class="notice danger" role="alert">
      "The trial that was saved in this browser couldn’t be read, so this is the example."
    </p>
  } else if state.is_example {
    <p class="notice">
      "This is an example, so try anything. Each miss needs a cut, a weld, a process change or a concession. "
      <button class="link" on.click={trial_menu.start_new()}>"Start your own mold"</button>
    </p>
  }
}
