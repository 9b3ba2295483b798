// The worksheets that have made way for others. Undo can't be relied on to bring them back, since a
// reload or a change in another tab ends it.
import json { Json }
import ./worksheet { Worksheet }

const room = 10

// The latest is first.
pub type Shelf { pub readonly sheets: List<Worksheet> }

pub Shelf is Json

pub fn Shelf.new() -> Shelf { Shelf { sheets: [] } }

pub fn Shelf.put(edit self, sheet: Worksheet) {
  claim 1 <= @sheets.size <= 10 and @sheets[0] == sheet

  // Only the tenth is ever pushed off.
  claim every age, kept in old @sheets { age >= 9 or @sheets.has(kept) }

  if @sheets.find(sheet) is some(age) { _ = @sheets.remove(age) }
  @sheets.insert(0, sheet)
  @sheets.truncate(room)
}
