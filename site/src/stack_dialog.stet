// Where sieves are put into the stack and taken out of it.
import icons { Icon }
import widgets/dialog
import ./desk
import ./entry
import ./text_field { TextField }
import ./units { Opening, max_sieves }
import ./words
import ./worksheet { Stuck }

pub view StackButton() {
  var is_open = false

  <button class="small" on.click={@is_open = true}>
    <Icon name={icons.layers}/>"Change sieves"
  </button>
  if @is_open {
    <dialog.Dialog aria-label="The stack of sieves" on.close={@is_open = false}>
      <div class="stack">
        <h2>"The stack of sieves"</h2>
        <p class="hint">
          "If you take a sieve out, what it caught falls to the one below. One that has limits "
          "stays until they're cleared. A new sieve needs a weight from every sample."
        </p>
        <Sieves/>
        <NewSieve/>
        <button class="primary" on.click={@is_open = false}>"Done"</button>
      </div>
    </dialog.Dialog>
  }
}

fn explain(stuck: Stuck) -> Text {
  reason = match stuck.hold {
    :limits => "the customer has limits on it. Clear its limits first."
    :weight(pile_id, snag) => "its weight for {desk.sheet.title_of(pile_id)} " + match snag {
      :blank_below => "would fall onto a blank. Type the weight below it first, or clear this one."
      :too_heavy => "would make the one below more than 1,000,000 g."
    }
  }

  "The {words.sieve_size(stuck.opening)} sieve wasn't taken out, since {reason}"
}

view Sieves() {
  var refusal: Stuck? = none

  fn take_out(opening: Opening) {
    @refusal = none
    desk.change(sheet => sheet.remove_sieve(opening) catch stuck { @refusal = stuck })
  }

  <ul class="sieves" tabindex="-1">
    for sieve in desk.sheet.sieves key sieve.opening.units {
      size = words.sieve_size(sieve.opening)
      <li>
        {size}
        <button
          class="ghost icon small"
          aria-label="Take out {size}"
          disabled={desk.sheet.sieves.size == 1}
          on.click={take_out(sieve.opening)}
        >
          <Icon name={icons.x}/>
        </button>
      </li>
    }
  </ul>
  if @refusal is some(stuck) { <p class="wrong" role="alert">{explain(stuck)}</p> }
}

view NewSieve() {
  var typed = ""
  var refusal = ""

  fn add() {
    opening = entry.opening.read(@typed) else {
      @refusal = "A sieve's size {entry.opening.wanted}."
      return
    }

    if desk.sheet.row_of(opening) is not none {
      @refusal = "The stack already has a {words.sieve_size(opening)} sieve."
    } else if desk.sheet.sieves.size == max_sieves {
      @refusal = "The stack is full, at {max_sieves} sieves."
    } else {
      desk.change(sheet => sheet.add_sieve(opening))
      @typed = ""
      @refusal = ""
    }
  }

  <form on.submit={add()}>
    <label class="inline-field">
      "New sieve, in mm"
      <TextField
        inputmode="decimal"
        autofocus
        aria-invalid={not @refusal.is_empty() and not @typed.is_blank()}
        entered=""
        typed={@typed}
        on.input={
          @typed = value
          @refusal = ""
        }
      />
    </label>
    <button class="small">"Add"</button>
  </form>
  if not @refusal.is_empty() { <p class="wrong" role="alert">{@refusal}</p> }
}
