// The controls that act on the whole worksheet.
import browser
import icons { Icon }
import json
import uploads
import widgets/menus { Menu, MenuItem }
import widgets/toasts
import ./desk
import ./starters
import ./worksheet { Worksheet }

fn open(next: Worksheet, news: Str) {
  if next == desk.sheet { return toasts.show("That worksheet is already open.") }
  desk.open(next)
  toasts.show("{news} Undo brings back the one that you had.")
}

action open_file(file: File) {
  queue if running

  text = await Files.read_text(file)
  if text is some(saved) and json.try_decode<Worksheet>(saved) is some(sheet) {
    open(sheet, "The worksheet was opened.")
  } else {
    toasts.show("That file isn't a worksheet from this page, so nothing was changed.", kind: :error)
  }
}

fn job_name(sheet: Worksheet) -> Text? {
  if sheet.job.is_blank() { none } else { sheet.job.trim() }
}

fn save_file() {
  name = job_name(desk.sheet) else "Worksheet"
  Files.download(File([json.encode(desk.sheet)], "{name}.json"))
}

pub view Toolbar() {
  <div class="tools">
    <button
      class="ghost icon"
      aria-label="Undo"
      data-tip="Undo"
      disabled={not desk.can_undo}
      on.click={desk.step_back()}
    >
      <Icon name={icons.undo_2}/>
    </button>
    <button
      class="ghost icon"
      aria-label="Redo"
      data-tip="Redo"
      disabled={not desk.can_redo}
      on.click={desk.step_forward()}
    >
      <Icon name={icons.redo_2}/>
    </button>
    <Menu class="ghost">
      view label() { <Icon name={icons.file_plus}/>"New" }
      <MenuItem on.click={open(starters.blank(), "This is a blank worksheet.")}>
        "Blank worksheet"
      </MenuItem>
      <MenuItem on.click={open(starters.example(), "This is the example.")}>"The example"</MenuItem>
      for age, earlier in desk.earlier_sheets key age {
        <MenuItem on.click={open(earlier, "The worksheet was brought back.")}>
          "Bring back {job_name(earlier) else "a worksheet with no name"}"
        </MenuItem>
      }
    </Menu>
    <uploads.FileButton
      class="ghost"
      accept=".json"
      multiple={false}
      on.files={for file in value { open_file(file) }}
    >
      <Icon name={icons.folder_open}/>"Open"
    </uploads.FileButton>
    <button class="ghost" data-tip="Download this worksheet as a file" on.click={save_file()}>
      <Icon name={icons.download}/>"Save"
    </button>
    <button class="ghost" on.click={Window.print()}><Icon name={icons.printer}/>"Print"</button>
  </div>
}
