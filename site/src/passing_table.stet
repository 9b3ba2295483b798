// The percentage of each pile that passes each sieve.
import fields
import extra/data_table { Query }
import ./desk
import ./per_pile { PerPile }
import ./section { Section }
import ./units { Tenths, max_sieves }
import ./words
import ./worksheet { Worksheet }

data Line { label: Text, piles: PerPile<Tenths> }
Line is fields.Fields

fn lines(sheet: Worksheet) -> List<Line> {
  List.filled_by(sheet.sieves.size, row => Line {
    label: words.sieve_size(sheet.sieves[row].opening),
    piles: per_pile.cells(sheet.piles, it => it.grading()?.rounded(row)),
  })
}

pub view PassingSection() {
  live table = data_table.table(
    lines(desk.sheet),
    it => it.label,
    per_pile.columns(desk.sheet.piles),
    Query { page_size: max_sieves },
  )

  <Section
    id="passing"
    title="Percent passing"
    hint="These are out of the whole sample, so what was lost counts as passing. A sample that gained is out of its recovered weight. A pile that can't be blended is in gray italics."
  >
    <data_table.Table
      table={@table}
      label="Percent passing each sieve"
      cards={false}
      class="pin-first figures"
    >
      view cell(row, field) {
        if per_pile.owner(desk.sheet.piles, field) is some(owner) {
          <span
            data-cell="{owner.title()} passing, {row.label}"
            class.kept-out={owner.fault(desk.sheet.allowance) is not none}
          >
            if row.piles.get(owner.id) is some(percent) { "{percent}" } else { "–" }
          </span>
        } else {
          {row.label}
        }
      }
    </data_table.Table>
  </Section>
}
