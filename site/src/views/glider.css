.far-wing { fill: #ff7a45; }
.near-wing { fill: #dc3a26; }
.stripe { fill: #fff3d6; }
.frame { fill: none; stroke: var(--sky-ink); stroke-width: 1; }
.pilot { fill: #ffb62e; stroke: #22304a; stroke-width: 0.8; }
.arm { fill: none; stroke: var(--sky-ink); stroke-width: 2.2; stroke-linecap: round; }
.helmet { fill: #ffd45e; stroke: #22304a; stroke-width: 0.8; }
.slipstream { stroke: white; stroke-width: 1.5; stroke-linecap: round; stroke-dasharray: 18 14; opacity: 0; }

@media (prefers-reduced-motion: no-preference) {
  .flying .slipstream { animation: stream 0.7s linear infinite; }
}

@keyframes stream {
  50% { opacity: 0.8; }
  to { translate: -24px; }
}
