// The grid in which the customer's limits are typed.
import fields
import icons { Icon }
import extra/data_table
import extra/data_table/grid
import ./band { Sieve }
import ./blending
import ./desk
import ./figure { Bound }
import ./number_grid { NumberGrid }
import ./recipe { Recipe }
import ./section { Section }
import ./units { Percent, Tenths }
import ./words

data Line {
  label: Text,
  sieve: Sieve,
  low: Bound?,
  high: Bound?,
  blend: Tenths? = none,
  result: Text = "",
  is_missed: Bool = false,
}

Line is fields.Fields

live lines =
  List.filled_by(desk.sheet.sieves.size, row => line(desk.sheet.sieves[row], row, blending.shown))

fn line(sieve: Sieve, row: Size, shown: Recipe?) -> Line {
  label = words.sieve_size(sieve.opening)
  limits = Line { label, sieve, low: figure.bound(sieve.low), high: figure.bound(sieve.high) }
  blend = shown else return limits
  Line {
    ..limits,
    blend: blend.curve.rounded(row),
    result: words.standing(blend.standings[row], sieve, blend.curve),
    is_missed: blend.standings[row] != :within,
  }
}

fn save(edits: [grid.Edit<Line>]) {
  desk.change(sheet => {
    for change in edits {
      // Another tab may have changed the limit that wasn't edited here.
      typed = change.after
      saved = sheet.sieves[sheet.row_of(change.before.sieve.opening) else continue]
      low: Percent? = if change.fields.has("low") { typed.low?.value } else { saved.low }
      high: Percent? = if change.fields.has("high") { typed.high?.value } else { saved.high }
      sheet.set_limits(saved.opening, low, high)
    }
  })
}

pub view LimitsSection() {
  <Section
    id="limits"
    title="Customer's limits"
    hint="Type the least and the most that may pass each sieve, to 0.1%. A blank is no limit. The blend is judged before it's rounded."
  >
    view tools() {
      <button
        class="small"
        disabled={not desk.sheet.sieves.any(it => it.has_limits())}
        on.click={desk.change(sheet => sheet.clear_limits())}
      >
        <Icon name={icons.eraser}/>"Clear the limits"
      </button>
    }
    <LimitsGrid/>
  </Section>
}

view LimitsGrid() {
  live columns = [
    data_table.column("label", "Sieve", sortable: false, width: 88),
    data_table.column("low", "Least", sortable: false, numeric: true),
    data_table.column("high", "Most", sortable: false, numeric: true),
    data_table.column("blend", "Blend", sortable: false),
    data_table.column("result", "Result", sortable: false, width: 150, numeric: true),
  ]
  live table = data_table.table(@lines, it => it.label, @columns, is_paged: false)
  live cursor =
    grid.cursor(@table, can_edit: (_, field) => field is "low" | "high", on.edit: save(value))

  <NumberGrid
    table={@table}
    cursor={@cursor}
    label="Limits in percent"
    rule="A limit {Bound.misfit}"
  >
    view cell(row, field) {
      match field {
        "low" => <Limit row={row} column="Least" limit={row.sieve.low}/>
        "high" => <Limit row={row} column="Most" limit={row.sieve.high}/>
        "blend" => <b data-cell="Blend, {row.label}" class.wrong={row.is_missed}>
          if row.blend is some(percent) { "{percent}" } else { "–" }
        </b>
        "result" => <span
          data-cell="Result, {row.label}"
          class={if row.is_missed { "wrong" } else { "success" }}
        >
          {row.result}
        </span>
        else => "{row.label}"
      }
    }
  </NumberGrid>
}

view Limit(row: Line, column: Str, limit: Percent?) {
  <span data-cell="{column}, {row.label}" class.wrong={row.sieve.is_crossed()}>
    if limit is some(percent) { "{percent}" } else { <span class="blank">"…"</span> }
  </span>
}
