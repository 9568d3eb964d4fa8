#stage {
  overflow-x: auto;
  border-radius: 16px;
  background: var(--card);
  box-shadow: 0 0 0 1px var(--border), 0 12px 32px -16px rgb(30 25 15 / 0.35);
}

.panorama { min-width: 1040px; }
.scene { position: relative; }
