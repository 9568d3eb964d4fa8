.toolbar { display: flex; flex-wrap: wrap; align-items: center; gap: 8px 14px; }
.play { min-width: 6.5rem; min-height: 2.6rem; border-radius: 2rem; font-size: 1.05rem; }
.play :global(svg) { fill: currentColor; }
.actions { display: flex; flex-wrap: wrap; margin-inline-start: auto; }
.actions button:not(.icon) { padding-inline: 10px; }

/* There's always room for two lines or a button, so the sky doesn't shift with the tool. */
.tool-options {
  display: flex;
  flex: 1 1 13rem;
  align-items: center;
  gap: 6px;
  min-height: max(2lh, 2.25rem);
  line-height: 1.25;
}

.touch-up { flex: none; }
.touch-up + .hint { margin-inline-start: 4px; }
.hint { margin: 0; color: var(--muted-foreground); }

@media (width < 1500px) {
  .tool-options { order: 1; flex-basis: 100%; }
}

@media (width < 1040px) {
  .tools { flex: 1; }
  .tools button { flex: 1; padding-inline: 4px; }
  .actions { flex: 0 0 100%; flex-wrap: nowrap; justify-content: space-between; min-width: 0; }
}

@media (width < 540px) {
  .toolbar { gap: 4px 8px; }
  .play { min-width: 5.6rem; padding-inline: 0; }
  .tool-options { min-height: 3lh; font-size: 0.85rem; }
  .touch-up { min-width: 3.25rem; min-height: 2.75rem; padding-inline: 0; }
  .actions button:not(.icon) { padding-inline: 4px; font-size: 0.85rem; white-space: nowrap; }
  .tools :global(svg), .touch-up :global(svg), .actions button:not(.icon) :global(svg) { display: none; }
}

@media (width < 360px) {
  .actions button:not(.icon) { padding-inline: 2px; font-size: 0.8rem; }
}
