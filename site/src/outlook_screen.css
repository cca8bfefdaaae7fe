.days { display: grid; gap: 0; max-width: 44rem; margin: 0; padding-block: 0.5rem; list-style: none }
.days li { display: grid; grid-template-columns: 5.75rem 4.25rem 1fr 3.25rem; align-items: center; gap: 0.25rem 0.5rem; margin: 0; padding-block: 0.375rem }
.days li + li { border-block-start: 1px solid var(--border) }
.days time, .days strong, .days small, .days a { white-space: nowrap }
.days p { grid-column: 1 / -1; max-width: none; margin: 0 }
.days a { margin-inline-start: 0.25rem; font-weight: 600 }
.below strong, .below small { color: var(--destructive) }

.bar span { display: block; height: 0.625rem; border-radius: 0.25rem; background: var(--success-mark) }
.below .bar span { background: var(--destructive) }

.shortfall { display: grid; gap: 0.375rem }
.shortfall p { max-width: none; margin: 0 }
.shortfall b { margin-inline-start: 0.25rem; white-space: nowrap }
