// Ctrl+Z and Ctrl+Shift+Z. The browser's own Undo is never let run, since its history goes through
// every field of the page, and would change one that was entered long ago.
import browser
import widgets/shortcuts
import ./desk
import ./text_field { entered_in, finish_entry }

type Step = back | forward

// What Ctrl+Z took out of the field that has the focus.
var taken_back: Text? = none

// The keys are caught on their way down, since one that's pressed in a dialog never comes back up.
pub fn listen() {
  window.on_keydown(press => hear_key(press), capture: true)
  window.on_beforeinput(input => hear_menu(input), capture: true)
  window.on_focusin(_ => @taken_back = none)
  window.on_change(_ => @taken_back = none)
}

fn hear_key(press: KeyboardEvent) {
  if press.is_composing { return }
  keys = shortcuts.keys_of(KeyEvent {
    key: press.key,
    code: press.code,
    shift: press.shift_key,
    ctrl: press.ctrl_key,
    alt: press.alt_key,
    meta: press.meta_key,
  })

  if keys == "mod+z" { take_step(:back, press) }
  if keys == "mod+shift+z" { take_step(:forward, press) }
}

// The browser's menus have an Undo and a Redo too.
fn hear_menu(input: InputEvent) {
  if input.input_type == "historyUndo" { take_step(:back, input) }
  if input.input_type == "historyRedo" { take_step(:forward, input) }
}

fn take_step(step: Step, cause: Event) {
  cause.prevent_default()
  if document.active_element?.as<HTMLInputElement>() is some(field)
      and entered_in(field) is some(entered) {
    if field.value != entered {
      if step == :back {
        @taken_back = field.value
        retype(field, entered)
      }

      return
    }

    if step == :forward and @taken_back is some(typed) { return retype(field, typed) }

    // A cell that's open would go on showing its number from before the step.
    finish_entry()
  }

  @taken_back = none
  match step {
    :back => desk.step_back()
    :forward => desk.step_forward()
  }
}

// A value that's only assigned wouldn't be entered when the field is left.
fn retype(field: HTMLInputElement, text: Str) {
  field.select()
  _ = document.exec_command(:insert_text, text)
}
