// The bar along the top of every screen.
import icons { Icon }
import widgets/tabs
import ../screen { Screen }
import ../state
import ./trial_menu { TrialMenu }

pub view TopBar() {
  <header class="top-bar">
    <span class="brand">
      <Icon name={icons.ruler_dimension_line}/>
      <span class="wide-only">"Mold Trial Correction Sheet"</span>
    </span>
    <tabs.Tabs
      id="screens"
      aria-label="Screens"
      items={Screen.all}
      selected={screen.current}
      on.select={screen.show(value)}
    >
      view label(item) { {item.label} }
    </tabs.Tabs>
    <div class="tools">
      <button
        class="ghost icon"
        aria-label="Undo"
        data-tip="Undo"
        disabled={not state.can_undo}
        on.click={state.undo_edit()}
      >
        <Icon name={icons.undo_2}/>
      </button>
      <button
        class="ghost icon"
        aria-label="Redo"
        data-tip="Redo"
        disabled={not state.can_redo}
        on.click={state.redo_edit()}
      >
        <Icon name={icons.redo_2}/>
      </button>
      <TrialMenu/>
    </div>
  </header>
}
