figure {
  display: flex;
  flex-direction: column;
  margin: 0.8rem 0 0;
  padding-top: 0.8rem;
  border-top: 1px solid var(--border);
}

/* The width is limited by the window's height, so that the verdict and the chart show together. */
svg { width: min(100%, var(--chart-width, 100%)); margin-inline: auto; overflow: visible }
text { fill: var(--muted-foreground); font-size: 11px }
.rule { stroke: var(--border) }
.pointed { stroke: var(--muted-foreground) }

.band { fill: var(--success-mark); fill-opacity: 0.16 }
.post { fill: none; stroke: var(--success-mark); stroke-width: 2 }

polyline { fill: none; stroke: var(--pile); stroke-width: 1.75; stroke-linejoin: round }
.line-spare, .line-kept_out { opacity: 0.45 }
.line-kept_out { stroke-dasharray: 4 4; border-top-style: dashed }
.blend { --pile: var(--foreground); stroke-width: 3; border-top-width: 3px }
circle { fill: var(--card); stroke: var(--foreground); stroke-width: 2 }
circle.missed { fill: var(--destructive); stroke: var(--card) }

figcaption {
  display: flex;
  flex-wrap: wrap;
  justify-content: center;
  gap: 0 0.7rem;
  margin: 0.3rem 0 0;
  font-size: 0.78rem;
}

.entry { position: relative; padding-bottom: 1.1rem }
.entry b { position: absolute; inset: auto 0 0 auto; color: var(--foreground); white-space: nowrap }

i {
  display: inline-block;
  width: 0.9rem;
  margin-inline-end: 0.3rem;
  border-top: 2px solid var(--pile);
  vertical-align: middle;
}

.band-key { height: 0.7rem; border: 1px solid var(--success-mark); background: var(--success-soft) }

@media screen and (width < 34rem) {
  text { font-size: 19px }
  .minor { display: none }
}
