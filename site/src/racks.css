.team-count { --tone: var(--success-mark); display: grid; align-content: start; gap: 0.75rem; padding: 1.25rem 1.5rem; background: var(--card); color: var(--foreground) }
@media (prefers-color-scheme: dark) { .team-count { background: var(--sidebar) } }
.team-count.level { --tone: var(--warning-mark) }
.team-count.below { --tone: var(--destructive); background: var(--destructive-soft) }
.team-count p { margin: 0 }
.figure { font-size: 1.125rem }
.figure strong { margin-inline-end: 0.25rem; font-size: 4.5rem; line-height: 1; font-variant-numeric: tabular-nums }
.margin { color: var(--tone); font-weight: 600 }

/* The line under the helmets is as long as the minimum. */
.helmets { display: flex; flex-wrap: wrap; row-gap: 0.5rem; color: var(--lamp) }
.helmets span { display: flex; padding: 0 0.2rem 0.25rem; border-block-end: 3px solid transparent }
.helmets :global(svg) { width: 1.875rem; height: 1.875rem; fill: color-mix(in srgb, currentColor 35%, transparent) }
.helmets .required { border-color: var(--tone) }
.helmets .missing { color: var(--muted-foreground) }
.helmets .missing :global(svg) { fill: none; stroke-dasharray: 2 3 }

@media (max-width: 30rem) { .group:not(.away) { flex-basis: 100% } .group:not(.away) .slots > :global(*) { flex: 1 } }

.rack { display: grid; gap: 0.375rem }
.model { margin: 0 }
.model span { margin-inline-start: 0.375rem }
.groups { display: flex; flex-wrap: wrap; gap: 0.5rem }
.group { display: grid; gap: 0.125rem; padding: 0.3rem 0.3rem 0.125rem; border: 1px solid transparent; border-radius: calc(var(--radius) + 3px) }
.group small { color: var(--muted-foreground); font-size: 0.75rem; text-align: center }
.group.full { border-color: color-mix(in srgb, var(--success-mark) 55%, transparent); background: var(--success-soft) }
.group.full small { color: var(--success) }
.group.short { border: 1px dashed var(--input) }
.slots { display: flex; flex-wrap: wrap; gap: 0.2rem }

.tile, .slot { box-sizing: border-box; min-width: 2.875rem; height: 3rem; border-radius: 0.75rem 0.75rem 0.3rem 0.3rem }
.slot { border: 1px dashed var(--input) }
.tile { display: grid; place-content: center; justify-items: center; gap: 0.125rem; padding-inline: 0.2rem; border: 1px solid var(--status); background: var(--status-soft); color: var(--foreground); font-size: 0.75rem; font-weight: 600; line-height: 1.1; white-space: nowrap }
.tile small, .group.full .tile small { color: var(--destructive); font-size: 0.625rem }
.tile.is-ready { border-color: var(--border); background: var(--card) }
.tile :global(svg), .legend :global(svg) { width: 0.9rem; height: 0.9rem; color: var(--status) }

.legend { display: flex; flex-wrap: wrap; gap: 0.25rem 1rem; margin: 0; padding: 0; color: var(--muted-foreground); font-size: 0.8125rem; list-style: none }
.legend li { display: flex; align-items: center; gap: 0.3rem }
