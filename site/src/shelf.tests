import ./starters

test "the shelf keeps the last ten worksheets, once each" {
  var shelf = Shelf(), sheet = starters.blank()
  for job in [1, 2, 3, 4, 5, 6, 7, 8, 9, 10, 11, 5, 5] {
    sheet.job = "{job}"
    shelf.put(sheet)
  }

  expect shelf.sheets.map(it => it.job).join(" ") == "5 11 10 9 8 7 6 4 3 2"
}
