// The worksheet that's open, which is saved in the browser at every change.
import storage
import ./starters
import ./worksheet { Worksheet }

live store = storage.slot("worksheet", starters.example())

pub live sheet = @store.value

pub fn change(make_change: fn(edit Worksheet)) {
  @store.read_again()
  var next = copy @sheet
  make_change(edit next)
  @store.set(next)
}
