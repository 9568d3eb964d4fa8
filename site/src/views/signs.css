.post { position: absolute; bottom: 4%; translate: -50%; }

.sign {
  min-width: 3.2rem;
  padding-inline: 0.6rem;
  border: 0;
  border-radius: 2rem;
  background: color-mix(in srgb, var(--ground) 80%, transparent);
  color: white;
  font: 700 1.15rem var(--font-heading);
}

.sign:hover, .sign[aria-expanded="true"] { background: white; color: var(--ground); }
span { width: 4.5rem; }
small { color: var(--muted-foreground); }

.copies { display: grid; grid-template-columns: repeat(4, minmax(44px, 1fr)); gap: 2px; }
.copies small { grid-column: 1 / -1; padding: 2px 8px; }

.copies :global([role="menuitem"]) {
  justify-content: center;
  min-height: 44px;
  box-shadow: inset 0 0 0 1px var(--border);
}
