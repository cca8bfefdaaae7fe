.work { display: grid; grid-template-columns: repeat(auto-fit, minmax(min(19rem, 100%), 1fr)); align-items: start; gap: 2rem 1.25rem; padding-block-start: 1.25rem }
.work > .stack { gap: 2rem }

.work-list, ol { display: grid; gap: 0.625rem }
.work-list { scroll-margin-block-start: 4.5rem }
ol { margin: 0; padding: 0; list-style: none }
.nothing { margin: 0; padding: 1rem; border: 1px dashed var(--border); border-radius: var(--radius); color: var(--muted-foreground) }

li { display: grid; gap: 0.625rem; padding: 0.875rem 1rem; border: 1px solid var(--border); border-radius: calc(var(--radius) + 3px); background: var(--card) }
li.first { border-color: var(--success-mark); box-shadow: 0 0 0 1px var(--success-mark) }
li.undated { display: flex; flex-wrap: wrap; gap: 0.5rem 1rem; font-weight: 600 }
li.waiting { border: 1px dashed var(--input); background: none }

.title { display: flex; flex-wrap: wrap; align-items: baseline; gap: 0.25rem 0.5rem }
.title h3 { margin: 0; font-size: 1.0625rem }
.title a { color: inherit; text-decoration-color: var(--border) }
.title .muted { flex: 1 }

.foot { display: flex; flex-wrap: wrap; align-items: center; justify-content: end; gap: 0.5rem }
.foot:empty { display: none }
.note { flex: 1 1 9rem; max-width: none; margin: 0; color: var(--muted-foreground) }
.first .note { color: var(--success); font-weight: 600 }
.waiting .note { color: var(--foreground) }
