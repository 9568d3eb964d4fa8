#stage {
  overflow-x: auto;
  border-radius: 16px;
  background: var(--card);
  box-shadow: 0 0 0 1px var(--border), 0 12px 32px -16px rgb(30 25 15 / 0.35);
}

.scene { position: relative; }

.frame { container-type: inline-size; }
.pager { display: none; gap: 6px; margin-top: 10px; }
.pager button { flex: 1; padding-inline: 0; }

@container (width < 900px) {
  .panorama { min-width: 1040px; }
  .pager { display: flex; }
}

@media (prefers-reduced-motion: no-preference) {
  #stage { scroll-behavior: smooth; }
}
