import fields
import extra/data_table/grid

// The field in a grid's cell. Unlike the grid's own, it brings up a phone's number pad.
pub view NumberEditor<T: fields.Fields + Owned + Copy>(
  cursor: grid.cursor<T>,
  editing: grid.Editing<T>,
) {
  <input
    id={cursor.editor_id}
    class="number-editor"
    inputmode="decimal"
    autocomplete="off"
    aria-label={editing.column.label}
    aria-invalid={editing.problem is not none}
    value={editing.text}
    on.input={cursor.set_text(value)}
    on.blur={_ = cursor.keep()}
  />
}
