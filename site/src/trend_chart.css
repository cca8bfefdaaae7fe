figure { display: grid; gap: 0.5rem; margin-inline: 0 }
figcaption { display: flex; flex-wrap: wrap; align-items: baseline; justify-content: space-between; gap: 0.25rem 1rem; color: inherit }
figcaption > * { margin: 0 }

.plot { position: relative; margin-inline-start: 1.5rem; border-block-end: 1px solid var(--input) }
svg { display: block; width: 100%; height: 9rem; overflow: visible }
.tick { position: absolute; right: calc(100% + 0.5rem); translate: 0 50%; color: var(--muted-foreground); font-size: 0.75rem }

rect { fill: var(--success-soft); shape-rendering: crispEdges }
rect.below { fill: var(--destructive-soft) }
line { vector-effect: non-scaling-stroke }
.level { stroke: var(--success-mark); stroke-width: 3 }
.level.below { stroke: var(--destructive) }
.minimum { stroke: var(--foreground); stroke-dasharray: 4 4 }

.axis { display: flex; justify-content: space-between; max-width: none; margin: 0 0 0 1.5rem; color: var(--muted-foreground); font-size: 0.75rem }
.key::before { content: ""; display: inline-block; width: 1.25rem; margin-inline-end: 0.375rem; border-block-start: 1px dashed var(--foreground); vertical-align: middle }
