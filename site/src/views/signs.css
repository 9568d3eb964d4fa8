.post { position: absolute; bottom: 4%; translate: -50%; }

.sign {
  min-width: 3.2rem;
  padding-inline: 0.6rem;
  border: 0;
  border-radius: 2rem;
  background: color-mix(in srgb, var(--ground) 80%, transparent);
  color: white;
  font: 700 1.15rem var(--font-heading);
}

.sign:hover, .sign[aria-expanded="true"] { background: white; color: var(--ground); }
span { width: 4.5rem; }
small { color: var(--muted-foreground); }
