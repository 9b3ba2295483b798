// The answer: the blend to make, or what stands in its way.
import icons { Icon }
import ./blending { Obstacle }
import ./desk
import ./entry
import ./number_field { NumberField }
import ./recipe { Recipe, cost_of }
import ./words

fn advice(obstacle: Obstacle) -> Text {
  match obstacle {
    :no_piles => "Tick at least one stockpile that has a price, and whose weights add up."
    :no_limits => "Type the customer's limits for at least one sieve."
    :crossed(opening) => "At {words.sieve_size(opening)}, the customer's least is above the most."
  }
}

table heading(is_own: Bool, is_fit: Bool) -> Str {
  false | true  => "Cheapest blend that fits"
  false | false => "Nothing fits. This comes closest"
  true  | true  => "Your own blend fits"
  true  | false => "Your own blend doesn't fit"
}

pub view Verdict() {
  <div class="verdict">
    if blending.shown is some(blend) {
      <Headline blend={blend}/>
      <Portions blend={blend}/>
      if blending.leeway is some(leeway) {
        <p class="leeway">"Leeway: " <b>{words.points(leeway)}</b></p>
      }
      if not blend.is_fit() { <Misses blend={blend}/> }
    }
    if blending.obstacle is some(obstacle) {
      <hgroup role="status"><h2>"No blend yet"</h2><p>{advice(obstacle)}</p></hgroup>
    }
    for it in desk.sheet.piles {
      if it.is_chosen and it.fault(desk.sheet.allowance) is some(fault) {
        <p class="left-out">
          <Icon name={icons.triangle_alert}/>"{it.title()} isn't used. {words.fault(fault)}."
        </p>
      }
    }
  </div>
}

view Headline(blend: Recipe) {
  live tried = blending.survey?.trials.size else 0
  live fitting = blending.survey?.fitting() else 0

  <header role="status" class.fits={blend.is_fit()}>
    <span class="seal">
      if blend.is_fit() { <Icon name={icons.check}/> } else { <Icon name={icons.x}/> }
    </span>
    <hgroup>
      <h2>{heading(blending.is_own, blend.is_fit())}</h2>
      <p>
        if blending.is_own {
          <button class="link" on.click={blending.show_best()}>"Back to the best blend"</button>
        } else {
          "Blends that fit: {@fitting.with_commas()} of {@tried.with_commas()}"
        }
      </p>
    </hgroup>
    <p class="cost"><strong>{words.per_tonne(blend.cost)}</strong>" a tonne"</p>
  </header>
}

view Portions(blend: Recipe) {
  <div class="share-bar" aria-hidden="true">
    for portion in blend.portions {
      <span class="pile-{portion.pile_id}" style.width="{portion.share}%"></span>
    }
  </div>
  <div class="amounts">
    for portion in blend.portions {
      <p class="portion pile-{portion.pile_id}">
        <span class="title"><span class="heap"></span>{desk.sheet.title_of(portion.pile_id)}</span>
        <strong>"{portion.share}%"</strong>
        if desk.sheet.order is some(order) {
          <span class="muted">" {words.short("{portion.tonnes(order)}")} t"</span>
        }
      </p>
    }
    <Order blend={blend}/>
  </div>
}

view Order(blend: Recipe) {
  <div class="order">
    <label class="inline-field">
      "Order"
      <NumberField
        label="Order, in tonnes"
        number={desk.sheet.order}
        read={typed => entry.order(typed, number_field.local_mark)}
        wanted={entry.order_wanted}
        on.enter={desk.change(sheet => sheet.order = value)}
      />
      "t"
    </label>
    if desk.sheet.order is some(order) {
      <p class="muted">"costs {words.money(cost_of(order, blend.cost))}"</p>
    }
  </div>
}

view Misses(blend: Recipe) {
  <ul class="misses" aria-label="Sieves where it fails">
    for row, sieve in desk.sheet.sieves key sieve.opening.units {
      standing = blend.standings.get(row) else continue
      if standing == :within { continue }
      <li>
        <b>"{words.sieve_size(sieve.opening)}: "</b>{words.standing(standing, sieve, blend.curve)}
      </li>
    }
  </ul>
}
