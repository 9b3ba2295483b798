// Tells of an entry or a paste that a grid would otherwise drop without a word.
import browser
import fields
import extra/data_table
import extra/data_table/grid
import widgets/toasts
import ./cell_editor { old_text }
import ./pasting

// `rule` says what the grid's numbers must be, as in "A weight must be …".
pub helper entry_refusals<T: fields.Fields + Owned + Copy>(
  table: data_table.table<T>,
  cursor: grid.cursor<T>,
  rule: Str,
) {
  // The line under the grid may be out of view by now, and the next edit clears it.
  pub fn leave_cell() {
    if cursor.keep() { return }
    refused = cursor.editing else return
    place = "{refused.column.label}, {refused.row_id}"

    // Someone who has gone to another window finds the message on coming back.
    duration = if document.has_focus() { 15s } else { 0s }
    toasts.show("“{refused.text}” was refused for {place}. {rule}.", kind: :error, duration)

    // `cancel` would take the focus back to the grid, and scroll to it.
    cursor.set_text(old_text(table, refused))
    _ = cursor.keep()
  }

  // The grid drops a refused entry when another cell is pressed, before its field loses the focus.
  pub fn check_press(press: MouseEvent) {
    if press.target?.as<HTMLInputElement>() is none { leave_cell() }
  }

  // A digit opens any cell that can be edited.
  pub fn check_key(key: KeyEvent) {
    if is_digit(key) and cursor.editing is none { refuse_digit() }
  }

  // One message does for all of a number's digits.
  action refuse_digit() {
    skip if running

    toasts.show("That cell can't be edited, so the number wasn't kept.", kind: :warning)
    await sleep(5s)
  }
}

fn is_digit(key: KeyEvent) -> Bool {
  key.key.size == 1 and key.key[0].is_digit() and not (key.ctrl or key.meta or key.alt)
}

// The grid skips whatever is pasted over the labels, so that's checked before the grid hears it.
pub fn check_paste<T: fields.Fields + Owned + Copy>(
  table: data_table.table<T>,
  cursor: grid.cursor<T>,
  paste: ClipboardEvent,
) {
  block = cursor.block else return
  if block.left > 0 or cursor.editing is not none { return }
  text = paste.clipboard_data?.get_data("text/plain") else return
  stray = pasting.first_stray(text, table.page[block.top..].map(row => row.label)) else return
  paste.stop_propagation()
  toasts.show(
    "Nothing was pasted, since “{stray.name}” would land on the row for {stray.lands_on}. "
      + "Give each row the grid's name for it, or paste just the figures, in their own columns.",
    kind: :error,
  )
}
