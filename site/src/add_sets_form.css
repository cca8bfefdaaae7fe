.numbers { display: flex; flex-wrap: wrap; gap: 0.375rem; margin: 0; padding: 0; list-style: none }
.numbers li { margin: 0; padding: 0.25rem 0.5rem; border: 1px solid var(--input); border-radius: var(--radius); font-weight: 600; white-space: nowrap }
