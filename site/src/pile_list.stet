// The stockpiles, with their prices, what the plant can supply of each, and how their tests stand.
import icons { Icon }
import ./desk
import ./entry { Kind }
import ./number_field { NumberField }
import ./pile { Pile }
import ./section { Section }
import ./text_field { TextField }
import ./words
import ./worksheet { max_listed_piles }

fn add_pile() {
  desk.change(sheet => sheet.add_pile())
  if desk.sheet.piles.last() is some(added) { Window.focus("pile-name-{added.id}") }
}

const supply_hint = "Least and most are a pile's share of the blend, and a blank is no limit. "
  + "The drift is how far a feeder may be off."

pub view PilesSection() {
  live hint = if desk.sheet.piles.is_empty() {
    "There are no stockpiles yet. Add one for each sample."
  } else if desk.sheet.can_choose_more() {
    "Tick up to three to blend. {supply_hint}"
  } else {
    "Three are ticked for the blend. Untick one to try another. {supply_hint}"
  }

  <Section id="piles" title="Stockpiles" hint={@hint}>
    view tools() {
      <label class="inline-field drift">
        "Feed drift"
        <NumberField
          label="Feed drift, in points"
          number={desk.sheet.drift}
          kind={entry.drift}
          is_needed
          on.enter={if value is some(points) { desk.change(sheet => sheet.drift = points) }}
        />
        "points"
      </label>
      <button
        class="small"
        disabled={desk.sheet.piles.size >= max_listed_piles}
        on.click={add_pile()}
      >
        <Icon name={icons.plus}/>"Add a pile"
      </button>
    }
    <ul class="piles" tabindex="-1">
      for it in desk.sheet.piles { <PileRow shown={it}/> }
    </ul>
  </Section>
}

view PileRow(shown: Pile) {
  (id, title) = (shown.id, shown.title())

  <li class="pile-{id}">
    <input
      type="checkbox"
      aria-label="Blend {title}"
      checked={shown.is_chosen}
      disabled={not shown.is_chosen and not desk.sheet.can_choose_more()}
      on.change={desk.change(sheet => sheet.choose(id, checked))}
    />
    <span class="heap"></span>
    <TextField
      id="pile-name-{id}"
      class="name"
      aria-label="Name of pile {id}"
      placeholder="Pile {id}"
      autocomplete="off"
      entered={shown.name}
      on.change={desk.change(sheet => sheet.rename(id, value))}
    />
    <span class="printed-name">{title}</span>
    match shown.fault(desk.sheet.allowance) {
      none => <span class="status success">"Weights add up"</span>
      some(
        fault
      ) => <span class="status {if fault is :lost(..) | :gained(..) { "danger" } else { "warning" }}">
        {words.fault(fault)}
      </span>
    }
    <label class="inline-field">
      <NumberField
        label="Price of {title}"
        placeholder="Price"
        number={shown.price}
        kind={entry.price}
        on.enter={desk.change(sheet => sheet.set_price(id, value))}
      />
      <span class="muted">"a tonne"</span>
    </label>
    <button
      class="ghost icon small"
      aria-label="Remove {title}"
      on.click={desk.change(sheet => sheet.remove_pile(id))}
    >
      <Icon name={icons.x}/>
    </button>
    <div class="supply">
      <SupplyField
        class="stock"
        name="Stock"
        label="Stock of {title}"
        unit="t"
        number={shown.supply.stock}
        kind={entry.stock}
        on.enter={desk.change(sheet => sheet.set_stock(id, value))}
      />
      <SupplyField
        name="Least"
        label="Least share of {title}"
        unit="%"
        number={shown.supply.least}
        kind={entry.share}
        on.enter={desk.change(sheet => sheet.set_least(id, value))}
      />
      <SupplyField
        name="Most"
        label="Most share of {title}"
        unit="%"
        number={shown.supply.most}
        kind={entry.share}
        on.enter={desk.change(sheet => sheet.set_most(id, value))}
      />
    </div>
  </li>
}

// A blank one is left off the printout.
view SupplyField<T: Shown + Owned + Copy>(
  name: Str,
  label: Str,
  unit: Str,
  number: T?,
  kind: Kind<T>,
  on.enter: T?,
  ...label,
) {
  <label class="inline-field" class.blank={number is none} ...>
    <span class="muted">{name}</span>
    <NumberField label={label} number={number} kind={kind} on.enter={on.enter(value)}/>
    <span class="muted">{unit}</span>
  </label>
}
