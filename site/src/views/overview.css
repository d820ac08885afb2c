.overview { display: block; width: 100%; height: 72px; }
.stem { stroke: var(--open-ink); stroke-width: 1.5; }
.stem:not([data-answer=open]) { stroke-width: 3; }
.stem[data-answer=moves], .stem[data-answer=unchecked] { stroke: var(--raised-ink); }
.stem[data-answer=unchecked] { stroke-dasharray: 3 2; }
.stem[data-answer=absent] { stroke: var(--clear-ink); }
.stem[data-answer=stays] { stroke: var(--fixed-ink); }
.cursor { fill: var(--primary-text); stroke: var(--primary-text); stroke-width: 1.5; }
.axis { stroke: var(--muted-foreground); }
text { fill: var(--muted-foreground); font-size: 11px; text-anchor: middle; }
