ul { margin: 0; padding: 0; list-style: none; outline: 0; container-type: inline-size }

li {
  display: grid;
  grid-template-columns: auto auto minmax(0, 1fr) minmax(0, 1.6fr) auto auto;
  align-items: center;
  gap: 0 0.5rem;
  margin: 0;
  padding-block: 0.4rem;
  border-top: 1px solid var(--border);
}

.name {
  height: 1.9rem;
  min-height: 0;
  padding-inline: 0.4rem;
  font-weight: 600;
  text-overflow: ellipsis;
}

.name:not(:hover, :focus, :placeholder-shown) {
  border-color: transparent;
  background: none;
  box-shadow: none;
}

.status { font-size: 0.82rem; white-space: normal }
.status.danger { color: var(--destructive) }

.supply {
  grid-column: 3 / -1;
  display: flex;
  flex-wrap: wrap;
  gap: 0.2rem 1.25rem;
  padding: 0.2rem 0 0 0.45rem;
}

.supply .inline-field { gap: 0.25rem }

@container (width < 30rem) {
  li { grid-template-columns: auto auto minmax(0, 1fr) auto auto }
  .inline-field span { font-size: 0.75rem }
  .status { grid-area: 2 / 3 / auto / -1; padding-inline-start: 0.45rem }
  .supply { grid-column: 1 / -1; column-gap: 0.75rem; padding-inline: 0 }
}

@media print {
  li { padding-block: 0.2rem }
  .supply { padding: 0 }
  .supply .blank { display: none }
}
