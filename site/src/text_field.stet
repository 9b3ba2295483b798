// Every field that's typed in is a TextField, so that Ctrl+Z can tell when one is half typed, and
// what to put back.
import browser

// `entered` is the text that the field stands for, and it's half typed while it has any other. A
// caller that follows each key, and doesn't wait for `on.change`, also gives what has been `typed`.
pub view TextField(entered: Str, typed: Str? = none, ...input) {
  <input value={typed else entered} data-entered={entered} .../>
}

// It's none for any other input, such as a tick or a slider.
pub fn entered_in(field: HTMLInputElement) -> Text? { field.get_attribute("data-entered") }

// A field hands over its entry when it loses the focus.
pub fn finish_entry() {
  field = document.active_element?.as<HTMLInputElement>() else return
  field.blur()
  field.focus(prevent_scroll: true)
}
