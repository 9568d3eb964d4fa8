#sky {
  position: absolute;
  inset: 0 0 auto;
  width: 100%;
  cursor: crosshair;
  touch-action: none;
  -webkit-user-select: none;
  user-select: none;
}

/* Notes come and go beneath the pen, so only the sky itself listens to it. */
#sky * { pointer-events: none; }
text { text-anchor: middle; dominant-baseline: central; font-size: 12px; font-weight: 700; }

.guides text { fill: var(--sky-ink); font-weight: 500; }
.guides path { stroke: var(--sky-ink); }
.bar-line { opacity: 0.1; }
.lane { opacity: 0.3; stroke-width: 1.8; stroke-dasharray: 0 10; stroke-linecap: round; }

.flight { fill: none; stroke: var(--trail); stroke-width: 3.5; stroke-linecap: round; }

.bead { --bead: #fffdf6; }
.bead .tail { fill: var(--bead); opacity: 0.7; }
.bead .head { fill: var(--bead); stroke: var(--trail); stroke-width: 1.5; }
.bead text { fill: #22304a; }
.bead.pinned { --bead: #ffd45e; }
.needle { stroke: var(--sky-ink); stroke-width: 1.5; }
.knob { fill: #e5402a; stroke: white; }
.halo { fill: none; stroke: var(--sky-ink); stroke-width: 3; }
.held { shape-rendering: crispEdges; }

.sweep { fill: white; opacity: 0.16; }
.sweep.blocked { fill: #ff3b24; opacity: 0.22; }
.flight.blocked { stroke: #e5402a; stroke-dasharray: 2 8; }
.refused { fill: #e5402a; stroke: white; stroke-width: 2; stroke-linecap: round; }

.invitation { fill: var(--sky-ink); }
.invitation text { text-anchor: start; font: italic 26px var(--font-heading); }
.invitation path { fill: none; stroke: var(--sky-ink); stroke-width: 3; stroke-dasharray: 8 10; opacity: 0.3; }

#sky.tool-bend, #sky.tool-note { cursor: ns-resize; }
#sky.tool-pin { cursor: pointer; }
#sky.tool-erase { cursor: cell; }

.bead.sounding { --bead: #dc3a26; }
.bead.sounding text { fill: white; }
.ripple { fill: white; opacity: 0; }

@media (prefers-reduced-motion: no-preference) {
  .ripple { animation: spread 0.6s ease-out; }
}

@keyframes spread {
  from { opacity: 0.8; }
  to { scale: 3.2; }
}

#cursor { fill: none; stroke: var(--sky-ink); stroke-width: 2; stroke-dasharray: 5 3; opacity: 0; }
#sky:focus { outline: none; }
#sky.steered:focus { outline: 3px solid var(--sky-ink); outline-offset: -5px; border-radius: 16px; }
#sky.steered:focus #cursor { opacity: 1; }
