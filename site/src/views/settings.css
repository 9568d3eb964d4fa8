.settings {
  display: grid;
  grid-template-columns: repeat(auto-fit, minmax(min(21.5rem, 100%), 1fr));
  gap: 24px 44px;
  padding: 6px 4px 0;
}

section { display: grid; grid-template-columns: minmax(0, 1fr); align-content: start; gap: 10px; }
h2 { font: italic 700 1.2rem var(--font-heading); }

h2 small {
  margin-inline-start: 10px;
  color: var(--muted-foreground);
  font: 0.8rem var(--font-sans);
  letter-spacing: 0;
}

.setting { display: flex; align-items: center; gap: 10px; font-weight: 500; white-space: nowrap; }
.setting > :is(select, input, .range, .segmented), .segmented button { flex: 1; min-width: 0; }
.setting output { min-width: 3.6rem; text-align: end; font-variant-numeric: tabular-nums; }
.pair { display: flex; gap: 14px; }
.pair > * { flex: auto; min-width: 0; }

.landscapes { display: grid; grid-template-columns: repeat(4, 1fr); gap: 9px; }

.postcard {
  display: grid;
  place-content: start center;
  gap: 0;
  height: 64px;
  padding: 6px 0 0;
  border-radius: 10px;
  background:
    radial-gradient(55% 34% at 22% 105%, var(--major-hill) 97%, transparent),
    radial-gradient(60% 38% at 80% 105%, var(--minor-hill) 97%, transparent),
    linear-gradient(var(--zenith), var(--midair) 60%, var(--horizon));
  color: var(--sky-ink);
  line-height: 1.15;
  text-align: center;
}

.postcard span { font-size: 0.75rem; }
.postcard[aria-pressed="true"] { box-shadow: 0 0 0 2px var(--background), 0 0 0 4px var(--primary); }
.postcard:focus-visible { outline-offset: 5px; }
