// The band along the top, with what applies to the whole sheet.
import icons { Icon }
import ./desk
import ./file_buttons { FileButtons }
import ./round_dialog { RoundDialog }

pub view Masthead() {
  var is_asking_for_round = false

  <header class="masthead dark">
    <h1><Icon name={icons.sailboat}/>"Flood Relief Ration Sheet"</h1>
    <input
      aria-label="Name of this sheet"
      placeholder="Name this sheet"
      value={desk.current.title}
      on.change={desk.change_keeping_shelters(sheet => sheet.title = value.trim())}
    />
    <button on.click={@is_asking_for_round = true}>
      <Icon name={icons.calendar_arrow_up}/>"Next round"
    </button>
    <div class="row">
      <button class="ghost" disabled={not desk.can_undo} on.click={desk.step_back()}>
        <Icon name={icons.undo_2}/>"Undo"
      </button>
      <button class="ghost" disabled={not desk.can_redo} on.click={desk.step_forward()}>
        <Icon name={icons.redo_2}/>"Redo"
      </button>
      <FileButtons/>
    </div>
  </header>
  if @is_asking_for_round { <RoundDialog on.close={@is_asking_for_round = false}/> }
}
