.toolbar { display: flex; flex-wrap: wrap; align-items: center; gap: 8px 14px; }
.play { min-width: 6.5rem; min-height: 2.6rem; border-radius: 2rem; font-size: 1.05rem; }
.play :global(svg) { fill: currentColor; }
.actions { display: flex; flex-wrap: wrap; margin-inline-start: auto; }
.actions button:not(.icon) { padding-inline: 10px; }

/* There's always room for two lines, so the sky doesn't shift when the hint changes. */
.hint {
  display: flex;
  flex: 1 1 13rem;
  align-items: center;
  min-height: 2lh;
  margin: 0;
  color: var(--muted-foreground);
  line-height: 1.25;
}

@media (width < 1100px) {
  .hint { order: 1; flex-basis: 100%; }
}

@media (width < 940px) {
  .tools { flex: 1; }
  .tools button { flex: 1; padding-inline: 4px; }
  .actions { flex: 0 0 100%; flex-wrap: nowrap; justify-content: space-between; min-width: 0; }
}

@media (width < 540px) {
  .toolbar { gap: 4px 8px; }
  .play { min-width: 5.6rem; padding-inline: 0; }
  .hint { font-size: 0.85rem; }
  .actions button:not(.icon) { padding-inline: 4px; font-size: 0.85rem; white-space: nowrap; }
  .tools :global(svg), .actions button:not(.icon) :global(svg) { display: none; }
}
