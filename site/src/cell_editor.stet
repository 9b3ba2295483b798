// The field in a grid's open cell: how a tap opens it, and what the arrows do there.
import browser
import fields
import extra/data_table
import extra/data_table/grid
import ./text_field { TextField }

// What a cell is open for. ← and → move within a number that's being amended, and end one that's
// being replaced. After a tap, that depends on what's done next.
type Purpose = replace | amend | undecided

type Step = opened_by_typing | opened_as_it_was | tapped | clicked | typed | side_arrow

table purpose_after(step: Step, before: Purpose) -> Purpose {
  :opened_by_typing             | _          => :replace
  :opened_as_it_was or :clicked | _          => :amend
  :tapped                       | _          => :undecided
  :typed                        | :undecided => :replace
  :side_arrow                   | :undecided => :amend
  :typed or :side_arrow         | _          => before
}

// What the open cell held before anything was typed.
pub fn old_text<T: fields.Fields + Owned + Copy>(
  table: data_table.table<T>,
  editing: grid.Editing<T>,
) -> Text {
  table.cell_text(editing.record, editing.column.field)
}

pub helper cell_typing<T: fields.Fields + Owned + Copy>(cursor: grid.cursor<T>) {
  var purpose = Purpose.replace

  pub live field_id = cursor.editor_id

  pub fn note(step: Step) { @purpose = purpose_after(step, @purpose) }

  // A phone has no keys to begin an edit with. The old number is selected, so typing replaces it.
  pub action open_tapped_cell() {
    restart if running

    // A tap's mousedown comes after its pointerup, so the grid thinks that a drag has begun. The
    // next tap would extend that, and throw away what had been typed.
    cursor.end_drag()
    if cursor.editing is not none or not cursor.begin() { return }

    // By the next frame, the grid has drawn the field and finished placing its caret.
    _ = await Window.next_frame()
    field = document.get_element_by_id(cursor.editor_id)?.as<HTMLInputElement>() else return
    field.select()
    note(:tapped)
  }

  pub fn set_text(text: Str) {
    note(:typed)
    cursor.set_text(text)
  }

  // The grid leaves the arrows to the open cell's field, where the next number would join this one.
  pub fn press(key: KeyEvent) {
    is_sideways = key.key is "ArrowLeft" | "ArrowRight"
    if is_sideways { note(:side_arrow) }
    if key.key is "ArrowUp" | "ArrowDown" or (is_sideways and @purpose == :replace) {
      key.prevent_default()
      key.stop_propagation()
      if cursor.keep() { _ = cursor.press(key) }
    }
  }
}

// Unlike the grid's own field, this brings up a phone's number pad.
pub view CellEditor<T: fields.Fields + Owned + Copy>(
  typing: cell_typing<T>,
  editing: grid.Editing<T>,
  entered: Str,
  on.leave,
) {
  <TextField
    id={typing.field_id}
    class="number-editor"
    inputmode="decimal"
    autocomplete="off"
    aria-label={editing.column.label}
    aria-invalid={editing.problem is not none}
    entered={entered}
    typed={editing.text}
    on.mount={typing.note(
      if editing.text == entered { :opened_as_it_was } else { :opened_by_typing }
    )}
    on.click={typing.note(:clicked)}
    on.input={typing.set_text(value)}
    on.keydown={typing.press(event)}
    on.blur={on.leave()}
  />
}
