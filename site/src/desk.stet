// The worksheet that's open, which is saved in the browser at every change, and its history.
import storage
import extra/undo
import ./starters
import ./worksheet { Worksheet }

var history = undo.History<Worksheet>.new()

// Once another tab has saved, an Undo here would erase its work.
live store = storage.slot("worksheet", starters.example(), on.outside_change: @history.clear())

pub live sheet = @store.value
pub live is_unreadable = @store.is_unreadable
pub live can_undo = @history.can_undo()
pub live can_redo = @history.can_redo()

// Makes a change as one step, which can be undone.
pub fn change(make_change: fn(edit Worksheet)) {
  var next = newest()
  @history.change(edit next, make_change)
  @store.set(next)
}

pub fn step_back() {
  var next = newest()
  if @history.undo(edit next) { @store.set(next) }
}

pub fn step_forward() {
  var next = newest()
  if @history.redo(edit next) { @store.set(next) }
}

fn newest() -> Worksheet {
  @store.read_again()
  @sheet
}
