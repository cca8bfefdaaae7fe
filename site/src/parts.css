.defects { display: grid; gap: 0.5rem; margin: 0; padding: 0; list-style: none }
.defects li { padding-inline-start: 0.625rem; border-inline-start: 3px solid var(--warning-mark) }
.defects li.unusable { border-color: var(--destructive) }
.defects p { margin: 0; overflow-wrap: anywhere; white-space: pre-line }
.defects small { color: var(--muted-foreground) }
.defects li.fixed { border-color: var(--success-mark) }
.defects strong { color: var(--success) }

.service { margin: 0; padding-inline-start: 0.625rem; border-inline-start: 3px solid var(--status) }
.service strong { color: var(--status) }

.set-status { background: var(--status-soft); color: var(--status); letter-spacing: normal }
.effect { font-size: 0.8125rem; white-space: nowrap }

.job { display: grid; gap: 0.25rem; padding: 0.5rem 0.75rem; border-radius: var(--radius); background: var(--secondary) }
.job p { margin: 0; overflow-wrap: anywhere; white-space: pre-line }
.job small { color: var(--muted-foreground) }
