import site
import widgets/dialog
import widgets/shortcuts { Command }
import widgets/tabs
import widgets/toasts
import ./assumptions { Assumptions }
import ./replay_page { ReplayPage }
import ./shortfall_page { ShortfallPage }
import ./warehouse { Warehouse }
import ./attention_list { AttentionList }
import ./damaged_sheets { DamagedSheets }
import ./decimal_probe { DecimalProbe }
import ./desk
import ./fleet { Fleet }
import ./loading_page { LoadingPage }
import ./masthead { Masthead }
import ./ration_grid { RationGrid }

// The page keeps a copy of itself, to open where there's no signal.
const config = site.Config { offline: site.Offline {} }

// Whatever the page saves as its sheet is a SoundSheet, and so has a plan.
claim never uses Storage.set except [desk.save, damaged_sheets.dismiss]

// Nothing is saved without first looking for what another tab has saved.
claim before desk.save(_) { desk.read_again called }

// Only these may change what's aboard. Every other edit has to prove to `put_keeping_cargo` that it
// doesn't.
claim never uses desk.put_any_sheet except [
  desk.put_keeping_cargo,
  desk.mark_as_left,
  desk.unmark,
  desk.start_round,
  desk.replace_sheet,
]

claim never uses desk.save except [desk.put_any_sheet, desk.step_back, desk.step_forward]

// These two throw away what was typed, so they ask first.
claim before desk.replace_sheet(_) { dialog.confirm returned true }
claim before desk.remove_shelter(_) { dialog.confirm returned true }

table Screen | label: Str {
  sheet      | "Ration sheet"
  replay     | "Pack by pack"
  loading    | "Loading lists"
  shortfalls | "Shortfalls"
}

type Shortcut = undo | redo

const commands: List<Command<Shortcut>> = [
  Command { id: :undo, label: "Undo", keys: "mod+z" },
  Command { id: :redo, label: "Redo", keys: "mod+shift+z" },
]

view Page() {
  var screen = Screen.sheet
  var listener = shortcuts.Listener()

  <div
    class="app"
    on.keydown={match @listener.press(event, commands) else return {
      :undo => desk.step_back()
      :redo => desk.step_forward()
    }}
  >
    <Masthead/>
    <main>
      <DamagedSheets/>
      <tabs.Tabs
        id="screens"
        aria-label="Screens"
        items={Screen.all}
        selected={@screen}
        on.select={@screen = value}
      >
        view label(choice) { {choice.label} }
      </tabs.Tabs>
      <tabs.Panel id="screens">
        match @screen {
          :sheet => <SheetPage/>
          :replay => <ReplayPage/>
          :loading => <LoadingPage/>
          :shortfalls => <ShortfallPage/>
        }
      </tabs.Panel>
    </main>
    <DecimalProbe/>
    <toasts.ToastList/>
    <dialog.ConfirmDialog/>
  </div>
}

view SheetPage() {
  <Assumptions/>
  <Warehouse/>
  <RationGrid/>
  <div class="halves"><AttentionList/><Fleet/></div>
}
