// Starting another sheet, and moving one between devices as a file.
import browser
import icons { Icon }
import uploads
import widgets/dialog
import widgets/menus
import widgets/toasts
import ./calendar_day { read_today }
import ./desk
import ./example { example_sheet }
import ./sheet { Sheet }
import ./sheet_file { allocations_csv, read_sheet, write_sheet }

pub view FileButtons() {
  var chosen: File? = none

  // The file button replaces its field after each choice, and a question that's asked from that
  // field's handler is then withdrawn. So a task asks it.
  task open_chosen_files {
    loop {
      await until @chosen is not none
      if @chosen.take() is some(file) { open_file(file) }
    }
  }

  <menus.Menu class="ghost">
    view label() { <Icon name={icons.file_plus}/>"New" }
    <menus.MenuItem on.click={replace_sheet(Sheet { counted_on: read_today() })}>
      "Empty sheet"
    </menus.MenuItem>
    <menus.MenuItem on.click={replace_sheet(example_sheet(read_today()))}>
      "Example sheet"
    </menus.MenuItem>
  </menus.Menu>
  <uploads.FileButton
    class="ghost"
    accept=".json"
    multiple={false}
    on.files={@chosen = value.first()}
  >
    <Icon name={icons.folder_open}/>"Open"
  </uploads.FileButton>
  <menus.Menu class="ghost">
    view label() { <Icon name={icons.download}/>"Download" }
    <menus.MenuItem on.click={download(write_sheet(desk.current), "json")}>
      "The sheet, to open here again"
    </menus.MenuItem>
    <menus.MenuItem on.click={download(allocations_csv(desk.shares), "csv")}>
      "The allocations, for a spreadsheet"
    </menus.MenuItem>
  </menus.Menu>
}

fn download(text: Text, extension: Str) {
  Files.download(File([text], "rations-{desk.current.counted_on}.{extension}"))
}

action open_file(file: File) {
  restart if running

  if await Files.read_text(file) is some(text) and read_sheet(text) is some(opened) {
    replace_sheet(opened)
  } else {
    toasts.show("That file isn't a ration sheet, or it's damaged.", kind: :error)
  }
}

action replace_sheet(next: Sheet) {
  skip if running

  detail = "Download the present sheet first to keep it. Undo goes back at most {desk.undo_steps} steps, and not past closing or reloading this page, or a change in another tab."
  if await dialog.confirm("Replace this sheet?", detail: detail, accept: "Replace") {
    desk.replace_sheet(next)
  }
}
