// Whether a table that's pasted with the names of its rows lines up with the grid.
import ./units { Thousandths }

pub data Stray { name: Text, lands_on: Text }

// The first pasted row whose name isn't that of the row where it would land. `labels` are the
// grid's, from where the paste begins. A line with no name, or with nothing else, can't go astray.
pub fn first_stray(pasted: Str, labels: [Text]) -> Stray? {
  for row, line in pasted.lines() {
    (first, some(_)) = line.cut('\t') else continue
    name = first.replace("\"", "").trim()
    label = try labels.get(row)
    if not name.is_empty() and plain(name) != plain(label) {
      return Stray { name, lands_on: label }
    }
  }

  none
}

// A size may be written as 0.6, 0,600 or 0.6 mm.
fn plain(name: Str) -> Text {
  lower = name.lower_ascii()
  size = Thousandths.read(lower.replace("mm", "").replace(",", ".").trim()) else return lower
  "{size}"
}

test "a name has to be its row's, however it's spelled" {
  labels: List<Text> = ["19 mm", "0.6 mm", "Pan"]
  expect first_stray("19.0\t1\n\"0,600mm\"\t2\nPAN\t3\n", labels) is none
  expect first_stray("19\t1\n0.06\t2\n", labels) == Stray { name: "0.06", lands_on: "0.6 mm" }
  expect first_stray("\t1\n\t2\n0.3\t3", labels) == Stray { name: "0.3", lands_on: "Pan" }

  // These are two piles' weights, of which the first would be lost under the labels.
  expect first_stray("2410\t0\n", labels) == Stray { name: "2410", lands_on: "19 mm" }

  // One figure fills whatever is selected, which may take in the labels.
  expect first_stray("0\n", labels) is none
}
