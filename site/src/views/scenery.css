.scenery { display: block; width: 100%; }
stop, path, g { transition: stop-color 0.6s, fill 0.6s, opacity 0.6s, d 0.4s, translate 0.9s; }

.zenith { stop-color: var(--zenith); }
.midair { stop-color: var(--midair); }
.horizon { stop-color: var(--horizon); }
.stars { fill: white; opacity: var(--starlight); }
.sun { fill: var(--sun); translate: var(--sun-place); }
.cloud { fill: white; opacity: var(--cloudiness); }
.far { fill: var(--far); }
.near { fill: var(--near); }
.slope { fill: var(--major-hill); }
.minor .slope { fill: var(--minor-hill); }
.shade { fill: var(--ground); opacity: 0.2; }
.ground, .landmark { fill: var(--ground); }
