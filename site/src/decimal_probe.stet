// Finds out whether this browser's number fields take a decimal comma, by giving one to a hidden
// field. `navigator.language` can't tell us, since the fields go by another setting, which can
// differ.
import form_state
import locale
import ./figures { Marks }
import ./supplies { Kg }

var half: Kg? = none

pub live marks = Marks { reads_comma: @half is not none, shows_comma: locale.decimal_mark() == "," }

pub view DecimalProbe() {
  task probe { await form_state.enter("decimal-probe", "half", "0,5") }

  <form id="decimal-probe" hidden><input name="half" aria-label="A half" value={edit @half}/></form>
}
