// A map of every blend that was tried, on which any of them can be picked.
import ./blend { Mixer }
import ./blending
import ./desk
import ./outcome { Outcome }
import ./plant
import ./search { Survey, Terms }
import ./section { Section }
import ./shares { Share, Shares }
import ./triangle { Marks }
import ./words

pub view MapSection() {
  <Section
    id="map"
    title="Every blend"
    hint="Each mark is a blend, with more of a pile the nearer it is to that pile's name. Drag on the map or move a slider to try one."
  >
    // On a small screen, the verdict is too far away to be seen from here.
    view tools() {
      if blending.judgment is some(judged) {
        <Badge outcome={judged.outcome} cost={words.per_tonne(judged.recipe.cost)}/>
      } else if blending.impasse is not none {
        <span class="badge danger">"No blend can be made"</span>
      }
    }
    if blending.mixer is some(mixer) and mixer.count > 1 and blending.survey is some(survey) {
      <BlendMap mixer={mixer} survey={survey} terms={blending.terms}/>
      <Sliders mixer={mixer}/>
    } else {
      <p class="empty">"The map appears when two or three piles are being blended."</p>
    }
  </Section>
}

view Badge(outcome: Outcome, cost: Str) {
  match outcome {
    :suitable => <span class="badge success">"Fits, at {cost} a tonne"</span>
    :misloaded => <span class="badge warning">"Fits, but its tonnes miss"</span>
    :short => <span class="badge warning">"Short of drift, at {cost}"</span>
    :missing => <span class="badge danger">"Doesn't fit"</span>
    :unmakeable_fitting => <span class="badge danger">"Fits, but can't be made"</span>
    :unmakeable_missing => <span class="badge danger">"Misses, and can't be made"</span>
  }
}

view BlendMap(mixer: Mixer, survey: Survey, terms: Terms) {
  var is_dragging = false

  // These don't depend on the pick, so a drag doesn't work them out again.
  live marks = triangle.marks(
    survey.trials,
    mixer.count,
    terms.drift,
    split => plant.can_make(mixer, terms.order, split),
  )

  fn pick(event: PointerEvent) {
    scale = triangle.width / event.width
    blending.try_out(triangle.split_at(event.x * scale, event.y * scale, mixer.count))
  }

  <svg
    viewBox="0 0 {triangle.width} {names_top(mixer.count) + 2.0 * line_height + name_margin}"
    role="img"
    aria-label="A map of the blends that fit"
    on.pointerdown={
      @is_dragging = event.button == 0
      if @is_dragging { pick(event) }
    }
    on.pointermove={if @is_dragging { pick(event) }}
    on.pointerup={@is_dragging = false}
    on.pointercancel={@is_dragging = false}
  >
    <path class="unmakeable" d={@marks.unmakeable_missing}/>
    <path class="unmakeable fits" d={@marks.unmakeable_fitting}/>
    <path class="short" d={@marks.short}/>
    for shade in 0..triangle.shades {
      <path class="missing shade-{shade}" d={@marks.missing[shade]}/>
      <path class="suitable shade-{shade}" d={@marks.suitable[shade]}/>
    }
    <Corners mixer={mixer}/>
    if blending.best is some(best) {
      (x, y) = triangle.place(best, mixer.count)
      <circle class="best" cx={x.round()} cy={y.round()} r="3.5"/>
    }
    if blending.split is some(split) {
      (x, y) = triangle.place(split, mixer.count)
      <circle class="shown" cx={x.round()} cy={y.round()} r="8"/>
    }
  </svg>
  <Key marks={@marks}/>
}

// Each name has a box of its own, where the browser wraps it, and ends it with … if it has to.
const line_height = 17.0
const name_margin = 8.0

fn names_top(count: Int) -> F64 {
  triangle.base(count) + if count == 3 { 10.0 } else { 18.0 }
}

view Corners(mixer: Mixer) {
  (below, half) = (names_top(mixer.count), triangle.width / 2.0)

  <Corner id={mixer.first.pile_id} side="left" x={0.0} y={below} width={half} lines={2}/>
  <Corner id={mixer.second.pile_id} side="right" x={half} y={below} width={half} lines={2}/>
  if mixer.count == 3 {
    <Corner id={mixer.third.pile_id} side="top" x={0.0} y={4.0} width={triangle.width} lines={1}/>
  }
}

view Corner(id: Int, side: Literal, x: F64, y: F64, width: F64, lines: Int) {
  <foreignObject
    x={x + name_margin}
    y={y}
    width={width - 2.0 * name_margin}
    height={F64(lines) * line_height}
  >
    <div class="pile-{id} name {side}" style.line-height="{line_height}px" style.--lines={lines}>
      {desk.sheet.title_of(id)}
    </div>
  </foreignObject>
}

view Key(marks: Marks) {
  <ul class="key">
    if marks.costs is some((cheapest, dearest)) {
      <li>
        if blending.is_narrowed { "Fits, can be made and stands the drift, " } else { "Fits, " }
        <span>
          "from {words.per_tonne(cheapest)} "
          <i class="suitable"></i>
          " to {words.per_tonne(dearest)}"
        </span>
      </li>
    }
    if not marks.short.is_empty() {
      <li><i class="short"></i>" Fits, but is short of the drift"</li>
    }
    if not marks.unmakeable_fitting.is_empty() {
      <li><i class="unmakeable fits"></i>" Fits, but can't be made"</li>
    }
    <li>"Misses, by a little " <i class="missing"></i>" or a lot"</li>
    if not marks.unmakeable_missing.is_empty() {
      <li><i class="unmakeable"></i>" Misses, and can't be made"</li>
    }
  </ul>
}

data Slide { position: Size, from: Shares, reached: Shares }

view Sliders(mixer: Mixer) {
  var slide: Slide? = none

  // When no blend can be made, they start from even shares.
  live split = blending.split else if mixer.count == 3 { Shares(33, 33) } else { Shares(50, 0) }

  // A slider moves a point at a time. Rounding each step from the last would take every point from
  // the same pile, so the proportions come from where the slide began.
  fn move(position: Size, share: Share) {
    from = match @slide {
      some(last) if last.position == position and last.reached == @split => last.from
      else => @split
    }

    reached = from.adjusted(position, share, mixer.count)
    @slide = Slide { position, from, reached }
    blending.try_out(reached)
  }

  for position, it in mixer.ingredients() key it.pile_id {
    (title, share) = (desk.sheet.title_of(it.pile_id), @split.listed()[position])
    <div class="slider pile-{it.pile_id}">
      <span class="heap"></span>
      <span class="title">{title}</span>
      <input
        type="range"
        min="0"
        max="100"
        aria-label="Share of {title}"
        value={share}
        on.input={move(position, value)}
      />
      <b>
        if blending.split is none { "–" } else { "{share}%" }
      </b>
    </div>
  }
}
