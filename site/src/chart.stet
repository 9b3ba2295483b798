// The grading curves of the piles and the blend, over the customer's band.
import ./blending
import ./desk
import ./pile { Pile }
import ./plot
import ./recipe { Recipe }
import ./words

live xs = plot.xs(desk.sheet.sieves)

type Role = blended | spare | kept_out

fn role_of(drawn: Pile) -> Role {
  if drawn.fault(desk.sheet.allowance) is not none { return :kept_out }
  if drawn.is_chosen { :blended } else { :spare }
}

pub view Chart() {
  var pointer_x: F64? = none
  live pointed_row = if @pointer_x is some(x) { plot.nearest_row(@xs, x) } else { none }

  <figure class="chart">
    <svg
      viewBox="0 0 {plot.width} {plot.height}"
      role="img"
      aria-label="Grading curves against the customer's band. The tables have the same figures."
      on.pointermove={@pointer_x = event.x * plot.width / event.width}
      on.pointerleave={@pointer_x = none}
    >
      <Axes/>
      <Band/>
      if @pointed_row is some(row) {
        <line class="pointed" x1={@xs[row]} x2={@xs[row]} y1={plot.top} y2={plot.bottom}/>
      }
      for it in desk.sheet.piles {
        curve = it.grading() else continue
        <polyline
          class="pile-{it.id} line-{role_of(it).name}"
          points={plot.curve_points(curve, @xs)}
        />
      }
      if blending.shown is some(blend) { <BlendCurve blend={blend}/> }
    </svg>
    <Legend row={@pointed_row}/>
  </figure>
}

view Axes() {
  for percent in 0..=100 by 20 {
    y = plot.y(F64(percent))
    <line class="rule" x1={plot.left} x2={plot.right} y1={y} y2={y}/>
    <text x={plot.left - 12.0} y={y + 4.0} text-anchor="end">"{percent}"</text>
  }
  for row, x in @xs key row {
    <line class="rule" x1={x} x2={x} y1={plot.top} y2={plot.bottom}/>
  }
  for i, row in plot.labeled_rows(@xs) key row {
    <text
      class="size"
      class.minor={i % 2 == 1}
      x={@xs[row]}
      y={plot.bottom + 20.0}
      text-anchor="middle"
    >
      {words.trim_zeros("{desk.sheet.sieves[row].opening}")}
    </text>
  }
  <text x="16" y="13">"Percent passing"</text>
  <text x={(plot.left + plot.right) / 2.0} y={plot.height - 5.0} text-anchor="middle">
    "Sieve size, mm"
  </text>
}

// Only the posts are limits. The shading between them is there to guide the eye.
view Band() {
  <polygon class="band" points={plot.band_points(desk.sheet.sieves, @xs)}/>
  for row, sieve in desk.sheet.sieves key row {
    if not sieve.has_limits() { continue }
    (high, low) = (plot.y(F64(sieve.highest())), plot.y(F64(sieve.lowest())))
    <path
      class="post"
      d="M{(@xs[row] - 5.0).to_fixed(1)} {high.to_fixed(1)} h10 h-5 V{low.to_fixed(1)} h-5 h10"
    />
  }
}

view BlendCurve(blend: Recipe) {
  <polyline class="blend" points={plot.curve_points(blend.curve, @xs)}/>
  for row, sieve in desk.sheet.sieves key row {
    if not sieve.has_limits() { continue }
    is_missed = blend.standings[row] != :within
    <circle
      class.missed={is_missed}
      cx={@xs[row]}
      cy={plot.curve_y(blend.curve, row)}
      r={if is_missed { 6 } else { 4 }}
    />
  }
}

// While the pointer is on the chart, the legend gives the figures at the nearest sieve.
view Legend(row: Size?) {
  <figcaption>
    <span class="entry">
      <span><i class="band-key"></i>"Band"</span>
      if row is some(at) { <b>{words.sieve_size(desk.sheet.sieves[at].opening)}</b> }
    </span>
    if blending.shown is some(blend) {
      <span class="entry">
        <span><i class="blend"></i>"Blend"</span>
        if row is some(at) { <b>"{blend.curve.rounded(at)}%"</b> }
      </span>
    }
    for it in desk.sheet.piles {
      curve = it.grading() else continue
      <span class="entry">
        <span><i class="pile-{it.id} line-{role_of(it).name}"></i>{it.title()}</span>
        if row is some(at) { <b>"{curve.rounded(at)}%"</b> }
      </span>
    }
  </figcaption>
}
