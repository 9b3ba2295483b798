@import "stet/look";

@palette { color: #a4541c; gray: warm }

:root {
  --radius: 8px;
  --bar-height: 3.5rem;
  --gutter: 1.25rem;
  --ground: light-dark(#f3efe8, #100e0c);
  scroll-padding-top: calc(var(--bar-height) + var(--gutter));
}

body { background: var(--ground); font-variant-numeric: tabular-nums }

/* The frame */

.top-bar {
  position: sticky;
  top: 0;
  z-index: 10;
  display: flex;
  align-items: center;
  gap: 0.4rem 1rem;
  height: var(--bar-height);
  padding-inline: var(--gutter);
  background: var(--card);
  border-bottom: 1px solid var(--border);
}

.top-bar h1 {
  flex: none;
  display: flex;
  align-items: center;
  gap: 0.5rem;
  margin: 0;
  font-size: 1.05rem;
}

.top-bar h1 svg { flex: none; color: var(--primary-text) }
.top-bar .job { flex: 0 1 18rem; min-width: 0; text-overflow: ellipsis }
.top-bar .tools { flex: none; gap: 0 }
.top-bar [role="menuitem"] { white-space: normal; overflow-wrap: anywhere }
.top-bar nav { display: flex }

.top-bar nav a {
  padding: 0.35rem 0.6rem;
  border-radius: var(--radius);
  color: var(--muted-foreground);
  text-decoration: none;
}

.top-bar nav a:hover { background: var(--secondary); color: var(--foreground) }

main {
  display: grid;
  grid-template-columns: minmax(0, 1fr) minmax(0, 1fr);
  align-items: start;
  gap: var(--gutter);
  max-width: 96rem;
  margin-inline: auto;
  padding: var(--gutter);
}

/* The answer stays in view while the worksheet scrolls beside it. */
.answer {
  grid-area: 1 / 2;
  position: sticky;
  top: calc(var(--bar-height) + var(--gutter));
  max-height: calc(100dvh - var(--bar-height) - 2 * var(--gutter));
  overflow-y: auto;
  --chart-width: max(28rem, (100dvh - 25.5rem) * 1.62);
}

.entries {
  grid-area: 1 / 1;
  display: grid;
  grid-template-columns: minmax(0, 1fr);
  gap: var(--gutter);
}

.part {
  padding: 1rem 1.25rem;
  background: var(--card);
  border: 1px solid var(--border);
  border-radius: 12px;
}

.part > header {
  display: flex;
  flex-wrap: wrap;
  align-items: center;
  gap: 0.25rem 1rem;
  margin-bottom: 0.6rem;
}

.part h2 { margin: 0; font-size: 1.05rem }

.tools {
  display: flex;
  flex-wrap: wrap;
  align-items: center;
  gap: 0.4rem;
  margin-inline-start: auto;
}

.hint { flex-basis: 100%; margin: 0; color: var(--muted-foreground); font-size: 0.82rem }

/* A short number field, in a line with its label and its unit. */
.inline-field {
  display: flex;
  align-items: center;
  gap: 0.4rem;
  font-weight: 400;
  white-space: nowrap;
}

.inline-field input {
  width: var(--field-width, 4.75rem);
  min-height: 0;
  height: 1.9rem;
  padding-inline: 0.5rem;
  text-align: end;
}

@supports (field-sizing: content) {
  .inline-field input {
    flex: none;
    field-sizing: content;
    width: auto;
    min-width: var(--field-width, 4.75rem);
  }
}

.drift, .supply { --field-width: 2.4rem }
.supply .stock { --field-width: 3.75rem }
.supply input { padding-inline: 0.35rem }

/* Most of these stay blank, so they're faint, and the names and prices stand out. */
.supply .blank input:not(:hover, :focus) { border-color: var(--border); box-shadow: none }

/* A dialog hangs from the top. If it were centered, a message would move its buttons from under the
   pointer. */
dialog { margin-top: min(12dvh, 6rem); max-height: calc(88dvh - 1rem) }

/* Each pile has its own color wherever it appears. Green and red are kept for verdicts. */

.pile-1 { --pile: light-dark(#2f6fb5, #6fa8e6) }
.pile-2 { --pile: light-dark(#c47a0c, #eeb04e) }
.pile-3 { --pile: light-dark(#8a52b8, #bd92e4) }
.pile-4 { --pile: light-dark(#0f8f97, #4cc7cf) }
.pile-5 { --pile: light-dark(#c2508a, #ec8dbb) }
.pile-6 { --pile: light-dark(#7d5a3c, #c7a283) }
.pile-7 { --pile: light-dark(#7f8a12, #bcc74f) }
.pile-8 { --pile: light-dark(#5d6b7c, #a3b1c2) }

.heap {
  display: inline-block;
  flex: none;
  width: 1.15rem;
  height: 0.8rem;
  background: var(--pile);
  clip-path: polygon(0 100%, 40% 8%, 50% 0, 60% 8%, 100% 100%);
}

/* Tables */

.figures { --row-background: var(--card) }

/* These figures need less room than a data table allows for, and shouldn't stray far from their sieve. */
.figures table {
  min-width: calc(var(--columns-width) * 0.76px);
  max-width: calc(var(--columns-width) * 1.25px);
  font-size: 0.875rem;
}

.figures :is(td, th) {
  height: 1.75rem;
  padding: 0 0.5rem;
  overflow: hidden;
  text-overflow: ellipsis;
}

/* Piles' names may differ only at the end, so they wrap. */
.figures thead th {
  background: var(--card);
  color: var(--foreground);
  font-weight: 600;
  vertical-align: bottom;
  white-space: normal;
  overflow-wrap: anywhere;
}

.figures td[class*="pile-"] {
  background-image: linear-gradient(color-mix(in srgb, var(--pile) 7%, transparent) 0 0);
}

/* A data table carries a row's shade past its sides, as shadows in a margin that it makes for them.
   With no margin they're cut off, except on the right of a narrow table. */
.figures { margin-inline: 0; padding-inline: 0 }
.figures td:last-child { box-shadow: none }

.figures tr:has(.sum) { --row-background: var(--muted) }
.figures td:has(.sum) { white-space: normal; overflow-wrap: anywhere }
.figures .blank { color: var(--muted-foreground) }
.figures .kept-out { color: var(--muted-foreground); font-style: italic }
.wrong { color: var(--destructive); font-weight: 600 }

/* A press gives a grid the focus, which would scroll all of it into view and leave the pointer over
   another cell. With this margin the browser sees nothing to scroll for. */
.figures:is(:hover, :active, :focus-within) table { scroll-margin-block: 100vh }

.figures td:has(.number-editor) { padding: 0 }

.number-editor {
  width: 100%;
  height: 1.65rem;
  min-height: 0;
  padding: 0 0.5rem;
  border: 0;
  border-radius: 0;
  outline: 2px solid var(--ring);
  outline-offset: -2px;
  font-size: var(--font-size);
  text-align: end;
}

.number-editor[aria-invalid="true"] { outline-color: var(--destructive) }

/* The line under a grid says why an entry was refused, so it has to stay in view. */
.figures + :not(:empty) {
  position: sticky;
  bottom: 0;
  z-index: 5;
  padding-block: 0.3rem;
  background: var(--card);
}

.figures:has([aria-invalid="true"]) + * { color: var(--destructive); font-weight: 600 }

/* Smaller screens, and paper */

.printed-job, .printed-name { display: none }

@media (width < 76rem) {
  .top-bar nav { display: none }
}

@media print, (width < 62rem) {
  :root { --gutter: 0.75rem; scroll-padding-top: 0 }
  .top-bar { position: static; flex-wrap: wrap; height: auto; padding-block: 0.6rem }
  .top-bar .job { flex: 1 1 12rem }
  main { grid-template-columns: minmax(0, 1fr) }
  .answer { grid-area: auto; position: static; max-height: none; --chart-width: 42rem }
  .entries { grid-area: auto }
}

@media (width < 34rem) {
  .top-bar .tools { flex: 1 1 100%; justify-content: space-between }
  .top-bar .tools button:not(.icon) { padding-inline: 0.5rem }
  .top-bar .tools button:not(.icon) svg { display: none }
  .part { padding-inline: 0.85rem }
  #limits table { min-width: 0; table-layout: auto; font-size: 0.8rem }
  #limits :is(td, th) { width: auto; min-width: 0; max-width: none; padding-inline: 0.25rem }

  /* If a long result made these wrap, the map below would move in the middle of a drag. */
  #limits th { white-space: nowrap }
  #limits .number-editor { width: 0; min-width: 100%; padding-inline: 0.25rem }
}

@media print {
  :root { --ground: white; print-color-adjust: exact }
  .printed-job { display: block; margin: 0 0 0 auto; font-weight: 600 }
  .printed-name { display: block; font-weight: 600; overflow-wrap: anywhere }
  .job, .piles .name, .top-bar .tools, .hint, #map, button { display: none }
  #passing .hint { display: block }

  /* These would be printed over the worksheet. */
  .figures + *, dialog, [popover] { display: none }

  .part { break-inside: avoid }
  .part input:not([type="checkbox"]) { border-color: transparent; box-shadow: none }
  .figures table { min-width: 0; font-size: 0.75rem }
  .figures :is(td, th) { height: 1.2rem; padding-inline: 0.25rem; outline: 0 }

  /* A printed table doesn't scroll, so nothing cuts off the shade on a row's left. */
  .figures td:first-child { box-shadow: none }
}
