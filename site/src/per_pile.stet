// A grid's column has to be a named field of its rows, and can't be an item of a list. So a row
// has a field for each id that a pile can have.
import extra/data_table
import ./pile { Pile }

pub data PerPile<T> { p1: T?, p2: T?, p3: T?, p4: T?, p5: T?, p6: T?, p7: T?, p8: T? }

pub fn cells<T: Copy + Owned>(piles: [Pile], value: fn(Pile) -> T?) -> PerPile<T> {
  var by_id: List<T?> = List.filled(9, none)
  for it in piles { by_id[it.id] = value(it) }
  [_, p1, p2, p3, p4, p5, p6, p7, p8] = by_id else panic("it was made with nine items")
  PerPile { p1, p2, p3, p4, p5, p6, p7, p8 }
}

pub fn PerPile.get<T: Copy>(self, id: Int) -> T? {
  [@p1, @p2, @p3, @p4, @p5, @p6, @p7, @p8][id - 1]
}

// The name of a pile's column, in a row that calls its PerPile `piles`.
pub fn field(of: Pile) -> Text { "piles.p{of.id}" }

pub fn owner(piles: [Pile], column: Str) -> Pile? { piles.first_where(it => field(it) == column) }

// The row's `label` comes first, and then the piles.
pub fn columns(piles: [Pile]) -> List<data_table.Column> {
  [data_table.column("label", "Sieve", sortable: false, width: 116)] + piles.map(
    it => data_table.column(
      field(it),
      it.title(),
      sortable: false,
      numeric: true,
      cell_class: "pile-{it.id}",
    )
  )
}
