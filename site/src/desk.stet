// The worksheet that's open, which is saved in the browser at every change, and its history.
import storage
import extra/undo
import ./shelf { Shelf }
import ./starters
import ./worksheet { Worksheet }

var history = undo.History<Worksheet>.new()

// Earlier versions of the page saved in `:local`. Their worksheet is used until the first change.
live former = storage.slot("worksheet", starters.example())

// `:unsent` is the area that outlasts a killed browser. Once another tab has saved, an Undo here
// would erase its work.
live store =
  storage.slot("worksheet", @former.value, area: :unsent, on.outside_change: @history.clear())

live set_aside = storage.slot("shelf", Shelf(), area: :unsent)

pub live sheet = @store.value
pub live earlier_sheets = @set_aside.value.sheets.filter(it => it != @sheet)
pub live is_unreadable = @store.is_unreadable or (@store.found is none and @former.is_unreadable)
pub live can_undo = @history.can_undo()
pub live can_redo = @history.can_redo()

// Makes a change as one step, which can be undone.
pub fn change(make_change: fn(edit Worksheet)) {
  var next = newest()
  @history.change(edit next, make_change)
  @store.set(next)
}

// Opens another worksheet. If any work has gone into the last one, that's put on the shelf.
pub fn open(next: Worksheet) {
  last = newest()
  if last != starters.blank() and last != starters.example() {
    @set_aside.change(it => it.put(last))
  }

  change(it => it = next)
}

pub fn step_back() {
  var next = newest()
  if @history.undo(edit next) { @store.set(next) }
}

pub fn step_forward() {
  var next = newest()
  if @history.redo(edit next) { @store.set(next) }
}

fn newest() -> Worksheet {
  @store.read_again()
  @sheet
}
