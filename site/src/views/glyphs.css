.curl, .swell, .ledger, .stem { fill: none; stroke: currentColor; stroke-linecap: round; }
.curl { stroke-width: 1.5; }
.swell { stroke-width: 2.8; }
.stem { stroke-width: 1.1; }
ellipse { stroke: currentColor; stroke-width: 1.5; }
.hollow { fill: none; }
