.take { justify-self: start }

.teams { display: grid; grid-template-columns: 1fr 1fr; gap: 0.5rem; margin: 0 }
.teams div { padding: 0.5rem 0.75rem; border-radius: var(--radius); background: var(--secondary) }
.teams dt { color: var(--muted-foreground); font-weight: normal }
.teams dd { margin: 0; font-size: 1.25rem; font-weight: 600 }
.teams .lower { background: var(--warning-soft); color: var(--warning) }
.alert, .why { margin: 0 }

.due-sets { margin: 0; padding: 0; list-style: none }
.due-sets li { display: flex; flex-wrap: wrap; align-items: center; gap: 0.25rem 0.5rem; margin: 0; padding-block: 0.5rem }
.due-sets li + li { border-block-start: 1px solid var(--border) }
.due-sets .waiting { color: var(--muted-foreground) }
.date { margin-inline-start: auto }
