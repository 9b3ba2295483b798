// The stockpiles, with their prices, what the plant can supply of each, and how their tests stand.
import icons { Icon }
import ./desk
import ./entry
import ./number_field { NumberField }
import ./pile { Pile }
import ./section { Section }
import ./supply { Supply }
import ./words
import ./worksheet { max_listed_piles }

fn add_pile() {
  desk.change(sheet => sheet.add_pile())
  if desk.sheet.piles.last() is some(added) { Window.focus("pile-name-{added.id}") }
}

const supply_hint = "Least and most are a pile's share of the blend, and a blank is no limit. "
  + "The drift is how far a feeder may be off."

pub view PilesSection() {
  live hint = if desk.sheet.piles.is_empty() {
    "There are no stockpiles yet. Add one for each sample."
  } else if desk.sheet.can_choose_more() {
    "Tick up to three to blend. {supply_hint}"
  } else {
    "Three are ticked for the blend. Untick one to try another. {supply_hint}"
  }

  <Section id="piles" title="Stockpiles" hint={@hint}>
    view tools() {
      <label class="inline-field drift">
        "Feed drift"
        <NumberField
          label="Feed drift, in points"
          number={desk.sheet.drift}
          read={entry.drift}
          wanted={entry.drift_wanted}
          is_needed
          on.enter={if value is some(points) { desk.change(sheet => sheet.drift = points) }}
        />
        "points"
      </label>
      <button
        class="small"
        disabled={desk.sheet.piles.size >= max_listed_piles}
        on.click={add_pile()}
      >
        <Icon name={icons.plus}/>"Add a pile"
      </button>
    }
    <ul class="piles" tabindex="-1">
      for it in desk.sheet.piles { <PileRow shown={it}/> }
    </ul>
  </Section>
}

view PileRow(shown: Pile) {
  (id, title) = (shown.id, shown.title())

  <li class="pile-{id}">
    <input
      type="checkbox"
      aria-label="Blend {title}"
      checked={shown.is_chosen}
      disabled={not shown.is_chosen and not desk.sheet.can_choose_more()}
      on.change={desk.change(sheet => sheet.choose(id, checked))}
    />
    <span class="heap"></span>
    <input
      id="pile-name-{id}"
      class="name"
      aria-label="Name of pile {id}"
      placeholder="Pile {id}"
      autocomplete="off"
      value={shown.name}
      data-entered={shown.name}
      on.change={desk.change(sheet => sheet.rename(id, value))}
    />
    <span class="printed-name">{title}</span>
    match shown.fault(desk.sheet.allowance) {
      none => <span class="status success">"Weights add up"</span>
      some(
        fault
      ) => <span class="status {if fault is :lost(..) | :gained(..) { "danger" } else { "warning" }}">
        {words.fault(fault)}
      </span>
    }
    <label class="inline-field">
      <NumberField
        label="Price of {title}"
        placeholder="Price"
        number={shown.price}
        read={typed => entry.price(typed, number_field.local_mark)}
        wanted={entry.price_wanted}
        on.enter={desk.change(sheet => sheet.set_price(id, value))}
      />
      <span class="muted">"a tonne"</span>
    </label>
    <button
      class="ghost icon small"
      aria-label="Remove {title}"
      on.click={desk.change(sheet => sheet.remove_pile(id))}
    >
      <Icon name={icons.x}/>
    </button>
    <SupplyFields id={id} title={title} shown={shown.supply}/>
  </li>
}

view SupplyFields(id: Int, title: Str, shown: Supply) {
  <div class="supply">
    <label class="inline-field stock" class.blank={shown.stock is none}>
      <span class="muted">"Stock"</span>
      <NumberField
        label="Stock of {title}"
        number={shown.stock}
        read={typed => entry.stock(typed, number_field.local_mark)}
        wanted={entry.stock_wanted}
        on.enter={desk.change(sheet => sheet.set_stock(id, value))}
      />
      <span class="muted">"t"</span>
    </label>
    <label class="inline-field" class.blank={shown.least is none}>
      <span class="muted">"Least"</span>
      <NumberField
        label="Least share of {title}"
        number={shown.least}
        read={entry.share}
        wanted={entry.share_wanted}
        on.enter={desk.change(sheet => sheet.set_least(id, value))}
      />
      <span class="muted">"%"</span>
    </label>
    <label class="inline-field" class.blank={shown.most is none}>
      <span class="muted">"Most"</span>
      <NumberField
        label="Most share of {title}"
        number={shown.most}
        read={entry.share}
        wanted={entry.share_wanted}
        on.enter={desk.change(sheet => sheet.set_most(id, value))}
      />
      <span class="muted">"%"</span>
    </label>
  </div>
}
