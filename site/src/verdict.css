.verdict { display: grid; grid-template-columns: minmax(0, 1fr); gap: 0.7rem }
p { margin: 0 }

header {
  display: flex;
  flex-wrap: wrap;
  align-items: center;
  gap: 0.3rem 0.75rem;
  --tone: var(--destructive);
}

header.suitable { --tone: var(--success) }
header:is(.misloaded, .short) { --tone: var(--warning) }
hgroup { flex: 1 1 14rem; gap: 0; margin: 0 }
hgroup h2 { font-size: 1.2rem }
hgroup p { color: var(--muted-foreground) }

.seal {
  display: grid;
  place-items: center;
  width: 2.4rem;
  height: 2.4rem;
  border-radius: 50%;
  background: var(--tone);
  color: var(--card);
  font-size: 1.25rem;
}

.cost { color: var(--muted-foreground) }
.cost strong { color: var(--foreground); font-size: 1.9rem; letter-spacing: -0.02em }

.share-bar { display: flex; height: 1.5rem; overflow: hidden; border-radius: 6px }

/* Three sets of dots that never line up make the bar look like gravel. */
.share-bar span {
  background:
    radial-gradient(circle at 30% 40%, #fff3 1.6px, transparent 2.2px) 0 0 / 13px 11px,
    radial-gradient(circle at 70% 60%, #0002 2.2px, transparent 2.8px) 0 0 / 19px 14px,
    radial-gradient(circle, #0002 0.8px, transparent 1.3px) 0 0 / 7px 8px,
    var(--pile);
  transition: width 0.15s;
}

.amounts { display: flex; flex-wrap: wrap; align-items: end; gap: 0.5rem 1.5rem }
.portion { min-width: 0 }

.portion .title {
  display: flex;
  align-items: center;
  gap: 0.4rem;
  font-weight: 500;
  overflow-wrap: anywhere;
}

.portion strong { font-size: 1.45rem }
.order { margin-inline-start: auto; text-align: end }

.impasse { flex: 1 1 14rem; align-self: center; overflow-wrap: anywhere }

.room { display: flex; flex-wrap: wrap; gap: 0 1.5rem; color: var(--muted-foreground) }
.room b { color: var(--foreground) }

.misses { display: flex; flex-wrap: wrap; gap: 0.35rem; margin: 0; padding: 0; list-style: none }
.misses li, .caution { margin: 0; padding: 0.2rem 0.6rem; border-radius: 6px; font-size: 0.85rem }
.misses li { background: var(--destructive-soft); color: var(--destructive) }

.mix { display: grid; gap: 0.35rem }

.caution {
  display: flex;
  align-items: center;
  gap: 0.4rem;
  background: var(--warning-soft);
  color: var(--warning);
  overflow-wrap: anywhere;
}

.caution svg { flex: none }
.caution.refusal { background: var(--destructive-soft); color: var(--destructive) }
