.help { width: min(46rem, 100vw - 2rem); max-width: none; }
h2 { font: italic 700 1.5rem var(--font-heading); outline: none; }

b { color: var(--foreground); }

.pages {
  display: grid;
  grid-template-columns: repeat(auto-fit, minmax(15rem, 1fr));
  align-items: start;
  gap: 20px 36px;
  margin-block: 16px;
}
