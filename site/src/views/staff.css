.staff { position: relative; }
svg { display: block; width: 100%; fill: currentColor; }
text { font: 700 21px "Times New Roman", serif; }
.rule { stroke: currentColor; stroke-width: 0.8; opacity: 0.45; }
.current { color: var(--primary-text); }

button { position: absolute; inset-block: 5px; height: auto; border-radius: 8px; }
button:hover { background: color-mix(in srgb, var(--primary) 9%, transparent); }
