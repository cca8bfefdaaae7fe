.report { width: 100%; max-width: 34rem; margin-inline: auto }
.picker { display: grid; gap: 0.375rem }
.known { padding: 0.75rem 1rem; border-radius: var(--radius); background: var(--muted); --gap: 0.5rem }

.choice { display: flex; align-items: center; gap: 0.75rem; padding: 0.875rem 1rem; border: 1px solid var(--input); border-radius: var(--radius); cursor: pointer }
.choice small { display: block }
.choice.unusable:has(:checked) { border-color: var(--destructive); background: var(--destructive-soft) }
.choice.minor:has(:checked) { border-color: var(--warning-mark); background: var(--warning-soft) }
