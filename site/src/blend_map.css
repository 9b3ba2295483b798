svg {
  display: block;
  width: min(100%, 32rem);
  margin-inline: auto;
  cursor: crosshair;
  touch-action: none;
  user-select: none;
}

.name {
  display: -webkit-box;
  -webkit-box-orient: vertical;
  -webkit-line-clamp: var(--lines);
  overflow: hidden;
  overflow-wrap: anywhere;
  color: var(--pile);
  font-size: 14px;
  font-weight: 600;
}

.name.right { text-align: right }
.name.top { text-align: center }

.suitable { --from: light-dark(#046a38, #7af0a8); --to: light-dark(#86d79b, #23864e) }
.missing { --from: light-dark(#a3937f, #8a7d6d); --to: light-dark(#e9e3da, #302c27) }
.short { --ink: light-dark(#e59500, #f0b43c) }
.unmakeable { --ink: light-dark(#c4baac, #655d52) }
.unmakeable.fits { --ink: light-dark(#b3261e, #f2867e) }
.shade-0 { --part: 0% }
.shade-1 { --part: 25% }
.shade-2 { --part: 50% }
.shade-3 { --part: 75% }
.shade-4 { --part: 100% }

path {
  stroke: color-mix(in oklab, var(--from), var(--to) var(--part));
  stroke-width: 2.8;
  stroke-linecap: round;
}

path.suitable { stroke-width: 3.8 }
path.short { stroke: var(--ink) }
path.unmakeable { stroke: var(--ink); stroke-width: 0.9; stroke-linecap: butt }
path.unmakeable.fits { stroke-width: 1.3 }
.best { fill: var(--foreground); stroke: var(--card); stroke-width: 1.5 }
.shown { fill: none; stroke: var(--foreground); stroke-width: 2 }

.key {
  display: flex;
  flex-wrap: wrap;
  justify-content: center;
  gap: 0.2rem 1.5rem;
  margin: 0 0 0.8rem;
  padding: 0;
  list-style: none;
}

.key li { margin: 0; color: var(--muted-foreground); font-size: 0.82rem; text-align: center }
.key span { display: inline-block }

.key i {
  display: inline-block;
  width: 2.75rem;
  height: 0.6rem;
  border-radius: 1rem;
  background: linear-gradient(to right, var(--from), var(--to));
}

.key i.short { width: 0.6rem; background: var(--ink) }

.key i.unmakeable {
  width: 1.2rem;
  border-radius: 0;
  background: repeating-linear-gradient(120deg, var(--ink) 0 1.3px, transparent 0 4px);
}

.slider {
  display: grid;
  grid-template-columns: auto 6.5rem 1fr 2.75rem;
  align-items: center;
  gap: 0.5rem;
  min-height: 1.9rem;
}

.slider .title { overflow: hidden; text-overflow: ellipsis; white-space: nowrap }
.slider input { width: 100%; --primary: var(--pile); --ring: var(--pile) }
.slider b { text-align: end }
