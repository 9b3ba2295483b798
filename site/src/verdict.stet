// The answer: the blend to make, or what stands in its way.
import icons { Icon }
import ./band { Standing }
import ./blending { Obstacle }
import ./desk
import ./entry
import ./grading { Grading }
import ./number_field { NumberField }
import ./outcome { Judgment, Outcome }
import ./recipe { Recipe, cost_of }
import ./words

fn advice(obstacle: Obstacle) -> Text {
  match obstacle {
    :no_piles => "Tick at least one stockpile that has a price, and whose weights add up."
    :no_limits => "Type the customer's limits for at least one sieve."
    :crossed(opening) => "At {words.sieve_size(opening)}, the customer's least is above the most."
  }
}

// Only a blend that's picked by hand can be unmakeable.
table heading(outcome: Outcome, is_own: Bool, is_narrowed: Bool) -> Str {
  :suitable or :misloaded | false | false => "Cheapest blend that fits"
  :suitable or :misloaded | false | true  => "Cheapest blend that fits and suits the plant"
  :short                  | false | _     => "Blend that fits with the most leeway"
  :missing                | false | false => "Nothing fits. This comes closest"
  :missing                | false | true  => "Nothing that can be made fits. This comes closest"
  :suitable or :misloaded | true  | _     => "Your own blend fits"
  :short                  | true  | _     => "Your own blend fits"
  :missing                | true  | _     => "Your own blend doesn't fit"
  :unmakeable_fitting     | _     | _     => "Your own blend fits, but can't be made"
  :unmakeable_missing     | _     | _     => "Your own blend doesn't fit, and can't be made"
}

pub view Verdict() {
  <div class="verdict">
    if blending.survey is not none {
      <Headline judgment={blending.judgment}/>
      <Portions blend={blending.shown}/>
      if blending.judgment is some(judged) {
        <Room judged={judged}/>
        <Cautions judged={judged}/>
      }
    }
    if blending.obstacle is some(obstacle) {
      <hgroup role="status"><h2>"No blend yet"</h2><p>{advice(obstacle)}</p></hgroup>
    }
    for it in desk.sheet.piles {
      if it.is_chosen and it.fault(desk.sheet.allowance) is some(fault) {
        <Caution class="left-out">"{it.title()} isn't used. {words.fault(fault)}."</Caution>
      }
    }
  </div>
}

// There's no judgment when no blend can be made.
view Headline(judgment: Judgment?) {
  live tried = blending.survey?.trials.size else 0

  <header role="status" class={judgment?.outcome.name}>
    <span class="seal">
      match judgment?.outcome {
        some(:suitable) => <Icon name={icons.check}/>
        some(:misloaded | :short) => <Icon name={icons.triangle_alert}/>
        else => <Icon name={icons.x}/>
      }
    </span>
    <hgroup>
      <h2>
        if judgment is some(judged) {
          {heading(judged.outcome, blending.is_own, blending.is_narrowed)}
        } else {
          "No blend can be made"
        }
      </h2>
      if blending.is_own {
        <p>
          <button class="link" on.click={blending.show_best()}>
            if blending.best is none { "Put this blend away" } else { "Back to the best blend" }
          </button>
        </p>
      } else {
        <p>"Blends that fit: {blending.fitting.with_commas()} of {@tried.with_commas()}"</p>
        if blending.is_narrowed {
          <p class="second-count">
            "That can also be made and stand the drift: "
            <span>{blending.suitable.with_commas()}</span>
          </p>
        }
      }
    </hgroup>
    if judgment is some(judged) {
      <p class="cost"><strong>{words.per_tonne(judged.recipe.cost)}</strong>" a tonne"</p>
    }
  </header>
}

// The order's field stays when there's no blend, since a smaller order may bring one back.
view Portions(blend: Recipe?) {
  if blend is some(shown) {
    <div class="share-bar" aria-hidden="true">
      for portion in shown.portions {
        <span class="pile-{portion.pile_id}" style.width="{portion.share}%"></span>
      }
    </div>
  }
  <div class="amounts">
    if blend is some(shown) {
      for i, portion in shown.portions {
        <p class="portion pile-{portion.pile_id}">
          <span class="title">
            <span class="heap"></span>{desk.sheet.title_of(portion.pile_id)}
          </span>
          <strong>"{portion.share}%"</strong>
          if desk.sheet.order is some(order) {
            <span class="muted">" {words.tonnes(shown.tonnes(order)[i])}"</span>
          }
        </p>
      }
    } else if blending.impasse is some(impasse) {
      <p class="impasse" role="status">{words.impasse(impasse, desk.sheet)}</p>
    }
    <Order blend={blend}/>
  </div>
}

view Order(blend: Recipe?) {
  <div class="order">
    <label class="inline-field">
      "Order"
      <NumberField
        label="Order, in tonnes"
        number={desk.sheet.order}
        kind={entry.order}
        on.enter={desk.change(sheet => sheet.order = value)}
      />
      "t"
    </label>
    if desk.sheet.order is some(order) and blend is some(priced) {
      <p class="muted">"costs {words.money(cost_of(order, priced.cost))}"</p>
    }
  </div>
}

// How far the shares may drift, and how far the order may grow.
view Room(judged: Judgment) {
  if judged.leeway is none and judged.largest_order is none { return }

  <div class="room">
    if judged.leeway is some(leeway) {
      <p class="leeway">"Leeway on each share: " <b>{words.points(leeway)}</b></p>
    }
    if judged.largest_order is some(largest) {
      <p class="largest">
        "Largest order from stock: " <b>{words.tonnes(largest)}</b>
      </p>
    }
  </div>
}

view Cautions(judged: Judgment) {
  if judged.outcome is :missing | :unmakeable_missing {
    <Misses curve={judged.recipe.curve} standings={judged.recipe.standings}/>
  }
  if judged.missed_mix is some(mix) {
    <div class="mix">
      <Caution>"The shares fit, but the rounded tonnes miss the customer's limits."</Caution>
      <Misses curve={mix.curve} standings={mix.standings}/>
    </div>
  }
  for it in judged.refusals {
    <Caution class="refusal">
      {words.objection(it.objection, desk.sheet.title_of(it.pile_id))}
    </Caution>
  }
  if blending.is_own and blending.impasse is some(impasse) {
    <Caution class="refusal">"No blend can be made. {words.impasse(impasse, desk.sheet)}"</Caution>
  }
  if judged.is_short and judged.leeway is some(leeway) {
    <Caution>
      "It's short of the drift of {words.points(blending.terms.drift)}. Its leeway is only {leeway}."
    </Caution>
  }
  if not blending.is_own and judged.outcome == :missing and blending.fitting > 0 {
    <Caution>
      if blending.fitting == 1 {
        "1 blend fits, but the stock or the shares rule it out."
      } else {
        "{blending.fitting.with_commas()} blends fit, but the stock or the shares rule them out."
      }
    </Caution>
  }
}

view Caution(children: view(), ...p) {
  <p class="caution" ...><Icon name={icons.triangle_alert}/>children()</p>
}

view Misses(curve: Grading, standings: [Standing]) {
  <ul class="misses" aria-label="Sieves where it fails">
    for row, sieve in desk.sheet.sieves key sieve.opening.units {
      standing = standings.get(row) else continue
      if standing == :within { continue }
      <li>
        <b>"{words.sieve_size(sieve.opening)}: "</b>{words.standing(standing, sieve, curve)}
      </li>
    }
  </ul>
}
