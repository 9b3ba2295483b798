// The grid in which weights are typed, with a column for each pile.
import fields
import extra/data_table
import extra/data_table/grid
import ./desk
import ./entry
import ./figure { Weight }
import ./number_field { NumberField }
import ./number_grid { NumberGrid }
import ./per_pile { PerPile }
import ./pile { Pile }
import ./section { Section }
import ./stack_dialog { StackButton }
import ./units { Tenths }
import ./words
import ./worksheet { Place, Worksheet }

type Kind = typed(Place) | recovered | lost | allowed

data Line { label: Text, kind: Kind, piles: PerPile<Weight> }
Line is fields.Fields

fn line(sheet: Worksheet, label: Str, kind: Kind, weight: fn(Pile) -> Tenths?) -> Line {
  Line { label, kind, piles: per_pile.cells(sheet.piles, it => figure.weight(weight(it))) }
}

fn lines(sheet: Worksheet) -> List<Line> {
  var all: List<Line> = [line(sheet, "Whole sample", :typed(:start), it => it.sample.start)]
  for row, sieve in sheet.sieves {
    label = words.sieve_size(sieve.opening)
    all.push(line(sheet, label, :typed(:sieve(sieve.opening)), it => it.sample.caught[row]))
  }

  all.push(line(sheet, "Pan", :typed(:pan), it => it.sample.pan))
  all.push(line(sheet, "Recovered", :recovered, it => it.sample.weighed()?.recovered()))
  all.push(line(sheet, "Lost", :lost, it => it.sample.weighed()?.lost()))
  all.push(line(sheet, "May lose", :allowed, it => it.sample.weighed()?.allowed(sheet.allowance)))
  all
}

fn save(edits: [grid.Edit<Line>]) {
  piles = desk.sheet.piles
  desk.change(sheet => {
    for change in edits {
      :typed(place) = change.before.kind else continue
      for it in piles {
        if not change.fields.has(per_pile.field(it)) { continue }
        sheet.weigh(it.id, place, change.after.piles.get(it.id)?.value)
      }
    }
  })
}

pub view WeightsSection() {
  <Section
    id="weights"
    title="Weights, in grams"
    hint="Type each sample's weight before shaking, and then what each sieve caught, to 0.1 g. An empty sieve gets a 0. You can paste from a spreadsheet."
  >
    view tools() {
      <label class="inline-field">
        "Allowed loss"
        <NumberField
          label="Allowed loss, in percent"
          number={desk.sheet.allowance}
          kind={entry.allowance}
          is_needed
          on.enter={if value is some(percent) { desk.change(sheet => sheet.allowance = percent) }}
        />
        "%"
      </label>
      <StackButton/>
    }
    <WeightsGrid/>
  </Section>
}

view WeightsGrid() {
  live columns = per_pile.columns(desk.sheet.piles)
  live table = data_table.table(lines(desk.sheet), it => it.label, @columns, is_paged: false)
  live cursor = grid.cursor(
    @table,
    can_edit: (it, field) => it.kind is :typed(_) and field != "label",
    on.edit: save(value),
  )

  <NumberGrid
    table={@table}
    cursor={@cursor}
    label="Weights in grams"
    rule="A weight {Weight.misfit}"
  >
    view cell(row, field) {
      if per_pile.owner(desk.sheet.piles, field) is some(owner) {
        <WeightCell row={row} owner={owner}/>
      } else {
        {row.label}
      }
    }
  </NumberGrid>
}

view WeightCell(row: Line, owner: Pile) {
  <span data-cell="{owner.title()}, {row.label}">
    match (row.kind, row.piles.get(owner.id)) {
      (:typed(_), none) => <span class="blank">"…"</span>
      (:typed(_), some(weight)) => "{weight}"
      (_, none) => <span class="muted">"–"</span>
      (kind, some(sum)) => {
        is_sound = owner.sample.weighed()?.balance(desk.sheet.allowance) == :sound
        <span class="sum" class.wrong={kind == :lost and not is_sound}>"{sum}"</span>
      }
    }
  </span>
}
