// A data grid for typing numbers into, with a finger as well as with the keys.
import browser
import fields
import extra/data_table
import extra/data_table/grid
import widgets/toasts
import ./pasting
import ./text_field { TextField }

// What a cell was opened for. After a tap, that depends on what's done next.
type Purpose = replace | amend | undecided

// `rule` says what the grid's numbers must be, as in "A weight must be …".
pub view NumberGrid<T: fields.Fields + Owned + Copy>(
  table: data_table.table<T>,
  cursor: grid.cursor<T>,
  label: Str,
  rule: Str,
  cell: view(T, Text),
) {
  var purpose = Purpose.replace

  // A phone has no keys to begin an edit with. The old number is selected, so typing replaces it.
  action edit_tapped_cell() {
    restart if running

    // A tap's mousedown comes after its pointerup, so the grid thinks that a drag has begun. The
    // next tap would extend that, and throw away what had been typed.
    cursor.end_drag()
    if cursor.editing is not none or not cursor.begin() { return }

    // By the next frame, the grid has drawn the field and finished placing its caret.
    _ = await Window.next_frame()
    field = document.get_element_by_id(cursor.editor_id)?.as<HTMLInputElement>() else return
    field.select()
    @purpose = :undecided
  }

  fn old_text(editing: grid.Editing<T>) -> Text {
    table.cell_text(editing.record, editing.column.field)
  }

  // The grid leaves the arrows to the open cell's field, where the next number would join this one.
  fn press_in_cell(key: KeyEvent) {
    match key.key {
      "ArrowLeft" | "ArrowRight" if @purpose != :replace => @purpose = :amend
      "ArrowLeft" | "ArrowRight" | "ArrowUp" | "ArrowDown" => {
        key.prevent_default()
        key.stop_propagation()
        if cursor.keep() { _ = cursor.press(key) }
      }
      else => {}
    }
  }

  fn type_in_cell(text: Str) {
    if @purpose == :undecided { @purpose = :replace }
    cursor.set_text(text)
  }

  // The line under the grid may be out of view by now, and the next edit clears it.
  fn leave_cell() {
    if cursor.keep() { return }
    refused = cursor.editing else return
    place = "{refused.column.label}, {refused.row_id}"

    // Someone who has gone to another window finds the message on coming back.
    duration = if document.has_focus() { 15s } else { 0s }
    toasts.show("“{refused.text}” was refused for {place}. {rule}.", kind: :error, duration)

    // `cancel` would take the focus back to the grid, and scroll to it.
    cursor.set_text(old_text(refused))
    _ = cursor.keep()
  }

  // The grid drops a refused entry when another cell is pressed, before its field loses the focus.
  fn check_press(press: MouseEvent) {
    if press.target?.as<HTMLInputElement>() is none { leave_cell() }
  }

  // A field that closes while it has the focus leaves that on its cell, where the keys do nothing.
  fn check_focus(focus: FocusEvent) {
    if focus.target?.as<HTMLTableCellElement>() is none { return }
    document.get_element_by_id(cursor.id)?.as<HTMLElement>()?.focus(prevent_scroll: true)
  }

  // One message does for all of a number's digits.
  action refuse_digit() {
    skip if running

    toasts.show("That cell can't be edited, so the number wasn't kept.", kind: :warning)
    await sleep(5s)
  }

  // The grid skips whatever is pasted over the labels, so that's checked before the grid hears it.
  fn check_paste(paste: ClipboardEvent) {
    block = cursor.block else return
    if block.left > 0 or cursor.editing is not none { return }
    text = paste.clipboard_data?.get_data("text/plain") else return
    stray = pasting.first_stray(text, table.page[block.top..].map(row => row.label)) else return
    paste.stop_propagation()
    toasts.show(
      "Nothing was pasted, since “{stray.name}” would land on the row for {stray.lands_on}. "
        + "Give each row the grid's name for it, or paste just the figures, in their own columns.",
      kind: :error,
    )
  }

  <div
    role="presentation"
    on.mount={
      element.on_paste(paste => check_paste(paste), capture: true)
      element.on_mousedown(press => check_press(press), capture: true)
      element.on_focusin(focus => check_focus(focus))
    }
    on.keydown={if is_digit(event) and cursor.editing is none { refuse_digit() }}
    on.click={if event.touch or event.pen { edit_tapped_cell() }}
  >
    <grid.Grid table={table} cursor={cursor} label={label} cell={cell} class="pin-first figures">
      // Unlike the grid's own field, this brings up a phone's number pad.
      view editor(editing) {
        <TextField
          id={cursor.editor_id}
          class="number-editor"
          inputmode="decimal"
          autocomplete="off"
          aria-label={editing.column.label}
          aria-invalid={editing.problem is not none}
          entered={old_text(editing)}
          typed={editing.text}
          on.mount={@purpose = if editing.text == old_text(editing) { :amend } else { :replace }}
          on.click={@purpose = :amend}
          on.input={type_in_cell(value)}
          on.keydown={press_in_cell(event)}
          on.blur={leave_cell()}
        />
      }
    </grid.Grid>
  </div>
}

fn is_digit(key: KeyEvent) -> Bool {
  key.key.size == 1 and key.key[0].is_digit() and not (key.ctrl or key.meta or key.alt)
}
