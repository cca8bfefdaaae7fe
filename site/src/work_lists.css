.work { display: grid; align-items: start; gap: 2rem; margin-block-start: 0.5rem }
.work > .stack { gap: 2rem; min-width: 0 }
@media (min-width: 52rem) { .work { grid-template-columns: 3fr 2fr } }

.work-list, ol { display: grid; gap: 0.625rem }
ol { margin: 0; padding: 0; list-style: none }
.nothing { margin: 0; padding: 1rem; border: 1px dashed var(--border); border-radius: var(--radius); color: var(--muted-foreground) }

li { display: grid; gap: 0.625rem; padding: 0.875rem 1rem; border: 1px solid var(--border); border-radius: calc(var(--radius) + 3px); background: var(--card) }
li.first { border-color: var(--success-mark); box-shadow: inset 4px 0 var(--success-mark) }
li.waiting { border: 1px dashed var(--input); background: none }

.title { display: flex; flex-wrap: wrap; align-items: baseline; gap: 0.25rem 0.5rem }
.title h3 { margin: 0; font-size: 1.0625rem }
.title a { color: inherit; text-decoration-color: var(--border) }
.title .muted { flex: 1 }

.foot { display: flex; flex-wrap: wrap; align-items: center; gap: 0.5rem 1rem }
.foot:not(:has(> *)) { display: none }
.note { flex: 1 1 14rem; margin: 0; color: var(--muted-foreground) }
.first .note { color: var(--success); font-weight: 600 }
.waiting .note { color: var(--foreground) }
