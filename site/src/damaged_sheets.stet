// Saved sheets that couldn't be read. Each is offered for download until she dismisses it.
import browser
import icons { Icon }
import storage
import ./desk { sheet_key }
import ./sheet_file { read_sheet }

// Before the slot saves over text that it can't read, it copies that to a key that begins so.
const set_aside = "{sheet_key}.unread"

// The last one to be dismissed stays here, in case that click was a slip.
const dismissed_key = "{sheet_key}.dismissed"

var undismissed = stored_texts()

live other_tabs = storage.watch(sheet_key, on.outside_change: look_again())

// The desk may come upon damage that this tab hadn't heard of.
task follow_desk {
  restart on desk.is_unreadable

  look_again()
}

pub fn look_again() { @undismissed = stored_texts() }

// One that hasn't been saved over yet comes first.
fn damaged_keys() -> List<Text> {
  var keys = Storage.keys(:unsent).filter(key => key.starts_with(set_aside))
  if Storage.get(:unsent, sheet_key) is some(text) and read_sheet(text) is none {
    keys.push(sheet_key)
  }

  keys.reversed()
}

fn stored_texts() -> List<Text> {
  var found = List<Text>()
  for key in damaged_keys() {
    if Storage.get(:unsent, key) is some(text) and not found.has(text) { found.push(text) }
  }

  found
}

pub fn dismiss(text: Str) {
  claim before Storage.set(_, key, value) { value is none or key == dismissed_key }

  for key in damaged_keys() {
    if Storage.get(:unsent, key) == text { _ = Storage.set(:unsent, key, none) }
  }

  _ = Storage.set(:unsent, dismissed_key, text)
  look_again()
}

pub view DamagedSheets() {
  for at, text in @undismissed key text {
    is_in_place = at == 0 and desk.is_unreadable
    <div class="alert danger damaged" class.set-aside={not is_in_place} role="alert">
      <p>
        if is_in_place {
          "The saved sheet couldn't be read, so this is the example."
        } else {
          "The saved sheet couldn't be read earlier, and was set aside."
        }
      </p>
      <button on.click={Files.download(File([text], "damaged-ration-sheet.txt"))}>
        <Icon name={icons.download}/>"Download the damaged sheet"
      </button>
      <button class="ghost" on.click={dismiss(text)}>"Dismiss this notice"</button>
    </div>
  }
}
