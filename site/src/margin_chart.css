.margin-chart { display: grid; grid-template-columns: 6.5rem 1fr; gap: 0.75rem; margin-block-start: 2rem }
.scale, figcaption { color: var(--muted-foreground); font-size: 0.8125rem }
.scale { position: relative }
.scale span { position: absolute; inset-inline-end: 0; translate: 0 -50%; white-space: nowrap }
figcaption { grid-column: 2; display: flex; justify-content: space-between; gap: 1rem; margin: 0 }

svg { width: 100%; height: 15rem; overflow: visible; border-block: 1px solid var(--border) }
rect { fill: var(--destructive); opacity: 0.14 }
line { stroke: var(--foreground) }
circle { fill: currentColor; stroke: var(--background); stroke-width: 1.5 }
