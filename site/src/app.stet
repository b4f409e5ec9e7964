// A correction sheet for the first parts out of an injection mold.
import widgets/dialog
import widgets/shortcuts { Command }
import widgets/tabs
import widgets/toasts
import widgets/tooltips
import ./screen
import ./state
import ./views/corrections { Corrections }
import ./views/customer_copy { CustomerCopy }
import ./views/drawing { Drawing }
import ./views/measurements { Measurements }
import ./views/notice { Notice }
import ./views/sheet { Sheet }
import ./views/top_bar { TopBar }

type Shortcut = undo | redo

const commands = [
  Command { id: Shortcut.undo, label: "Undo", keys: "mod+z" },
  Command { id: Shortcut.redo, label: "Redo", keys: "mod+shift+z" },
]

view Page() {
  var listener = shortcuts.Listener()

  <div
    on.keydown={
      shortcut = @listener.press(event, commands) else return
      match shortcut {
        :undo => state.undo_edit()
        :redo => state.redo_edit()
      }
    }
  >
    <TopBar/>
    <Notice/>
    <tabs.Panel id="screens">
      <main class="flow">
        match screen.current {
          :drawing => <Drawing/>
          :measurements => <Measurements/>
          :corrections => <Corrections/>
          :sheet => <Sheet/>
          :customer => <CustomerCopy/>
        }
      </main>
    </tabs.Panel>
    <dialog.ConfirmDialog/>
    <toasts.ToastList/>
    <tooltips.Tooltips/>
  </div>
}
