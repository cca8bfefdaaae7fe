.defects { display: grid; gap: 0.5rem; margin: 0; padding: 0; list-style: none }
.defects li { padding-inline-start: 0.625rem; border-inline-start: 3px solid var(--warning-mark) }
.defects li.unusable { border-color: var(--destructive) }
.defects p { margin: 0; overflow-wrap: anywhere; white-space: pre-line }
.defects small { color: var(--muted-foreground) }
