import widgets/dialog
import widgets/shortcuts { Command }
import widgets/toasts
import ./assumptions { Assumptions }
import ./warehouse { Warehouse }
import ./attention_list { AttentionList }
import ./desk
import ./fleet { Fleet }
import ./masthead { Masthead }
import ./ration_grid { RationGrid }

type Shortcut = undo | redo

const commands: List<Command<Shortcut>> = [
  Command { id: :undo, label: "Undo", keys: "mod+z" },
  Command { id: :redo, label: "Redo", keys: "mod+shift+z" },
]

view Page() {
  var listener = shortcuts.Listener()

  <div
    class="app"
    on.keydown={match @listener.press(event, commands) else return {
      :undo => desk.step_back()
      :redo => desk.step_forward()
    }}
  >
    <Masthead/>
    <main>
      if desk.is_unreadable {
        <p class="alert danger" role="alert">
          "The saved sheet couldn't be read, so this is the example."
        </p>
      }
      <Assumptions/>
      <Warehouse/>
      <RationGrid/>
      <div class="halves"><AttentionList/><Fleet/></div>
    </main>
    <toasts.ToastList/>
    <dialog.ConfirmDialog/>
  </div>
}
