// The controls that act on the whole worksheet.
import icons { Icon }
import widgets/menus { Menu, MenuItem }
import widgets/toasts
import ./desk
import ./starters
import ./worksheet { Worksheet }

fn open(next: Worksheet, news: Str) {
  if next == desk.sheet { return toasts.show("That worksheet is already open.") }
  desk.change(sheet => sheet = next)
  toasts.show("{news} Undo brings back the one that you had.")
}

pub view Toolbar() {
  <div class="tools">
    <button
      class="ghost icon"
      aria-label="Undo"
      data-tip="Undo"
      disabled={not desk.can_undo}
      on.click={desk.step_back()}
    >
      <Icon name={icons.undo_2}/>
    </button>
    <button
      class="ghost icon"
      aria-label="Redo"
      data-tip="Redo"
      disabled={not desk.can_redo}
      on.click={desk.step_forward()}
    >
      <Icon name={icons.redo_2}/>
    </button>
    <Menu class="ghost">
      view label() { <Icon name={icons.file_plus}/>"New" }
      <MenuItem on.click={open(starters.blank(), "This is a blank worksheet.")}>
        "Blank worksheet"
      </MenuItem>
      <MenuItem on.click={open(starters.example(), "This is the example.")}>"The example"</MenuItem>
    </Menu>
  </div>
}
