// A data grid for typing numbers into, with a finger as well as with the keys.
import browser
import fields
import extra/data_table
import extra/data_table/grid
import ./cell_editor { CellEditor, cell_typing, old_text }
import ./grid_refusals { check_paste, entry_refusals }

// `rule` says what the grid's numbers must be, as in "A weight must be …".
pub view NumberGrid<T: fields.Fields + Owned + Copy>(
  table: data_table.table<T>,
  cursor: grid.cursor<T>,
  label: Str,
  rule: Str,
  cell: view(T, Text),
) {
  live typing = cell_typing(cursor)
  live refusals = entry_refusals(table, cursor, rule)

  <div
    role="presentation"
    on.mount={
      element.on_paste(paste => check_paste(table, cursor, paste), capture: true)
      element.on_mousedown(press => @refusals.check_press(press), capture: true)
      element.on_focusin(focus => repair_focus(focus, cursor.id))
    }
    on.keydown={@refusals.check_key(event)}
    on.click={if event.touch or event.pen { @typing.open_tapped_cell() }}
  >
    <grid.Grid table={table} cursor={cursor} label={label} cell={cell} class="pin-first figures">
      view editor(editing) {
        <CellEditor
          typing={@typing}
          editing={editing}
          entered={old_text(table, editing)}
          on.leave={@refusals.leave_cell()}
        />
      }
    </grid.Grid>
  </div>
}

// A field that closes while it has the focus leaves that on its cell, where the keys do nothing.
fn repair_focus(focus: FocusEvent, grid_id: HtmlName) {
  if focus.target?.as<HTMLTableCellElement>() is none { return }
  document.get_element_by_id(grid_id)?.as<HTMLElement>()?.focus(prevent_scroll: true)
}
