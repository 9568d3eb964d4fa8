.toolbar { display: flex; flex-wrap: wrap; align-items: center; gap: 8px 14px; }
.play { min-width: 6.5rem; min-height: 2.6rem; border-radius: 2rem; font-size: 1.05rem; }
.play :global(svg) { fill: currentColor; }
.actions { display: flex; flex-wrap: wrap; margin-inline-start: auto; }
.actions button:not(.icon) { padding-inline: 10px; }

/* There's always room for two lines, so the sky doesn't shift when the hint changes. */
.hint {
  display: flex;
  flex: 1 1 13rem;
  align-items: center;
  min-height: 2lh;
  margin: 0;
  color: var(--muted-foreground);
  line-height: 1.25;
}
