// The form for the mold and its trial.
import widgets/dialog
import ../rules/trial { Setup, max_shots }

pub view SetupForm(title: Str, setup: Setup, on.save: Setup, on.close) {
  <dialog.AlertDialog aria-label={title} on.close={on.close()}>
    // allow(unchecked-edit): the drawing's screen closes this form if the saved trial changes.
    <form on.submit={await on.save(form)}>
      <h2>{title}</h2>
      <div class="fields">
        <label>"Part" <input name="part" value={setup.part}/></label>
        <label>"Mold number" <input name="mold" value={setup.mold}/></label>
        <label>"Material" <input name="material" value={setup.material}/></label>
        <label>"Trial number" <input name="round" inputmode="numeric" value={setup.round}/></label>
        <label>
          "Cavities" <input name="cavities" inputmode="numeric" value={setup.cavities}/>
        </label>
        <label>
          "Shots per cavity, up to {max_shots}"
          <input name="shots" inputmode="numeric" value={setup.shots}/>
        </label>
        <label>
          "Planned shrinkage, %"
          <input name="planned_shrinkage" inputmode="decimal" value={setup.planned_shrinkage}/>
          <small>"What the steel was sized for."</small>
        </label>
        <label>
          "Process range, ± %"
          <input name="process_range" inputmode="decimal" value={setup.process_range}/>
          <small>"How far the press can move the shrinkage."</small>
        </label>
      </div>
      <footer>
        <button type="button" on.click={on.close()}>"Cancel"</button>
        <button class="primary">"Save"</button>
      </footer>
    </form>
  </dialog.AlertDialog>
}
