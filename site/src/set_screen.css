.columns { align-items: start }
.standing { font-size: 1.0625rem; font-weight: 600 }
.buttons:empty { display: none }

.history { margin: 0; padding: 0; list-style: none }
.history li { position: relative; margin: 0 0 0 0.3rem; padding: 0 0 1rem 1.125rem; border-inline-start: 2px solid var(--border) }
.history li:last-child { padding-block-end: 0; border-color: transparent }
.history li::before { content: ""; position: absolute; inset: 0.3rem auto auto -0.375rem; width: 0.625rem; height: 0.625rem; border-radius: 50%; background: var(--input) }
.history p { margin: 0 }
.what { display: flex; justify-content: space-between; gap: 0.5rem; max-width: none }
.note { overflow-wrap: anywhere; white-space: pre-line }
