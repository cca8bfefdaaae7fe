button.plain { width: auto; padding: 0; border-radius: 0.75rem 0.75rem 0.3rem 0.3rem }
button.plain[aria-pressed=true] { box-shadow: 0 0 0 3px var(--lamp) }
dt { white-space: nowrap }
dd { text-align: end }

.result { position: sticky; bottom: 4.25rem; padding: 0.625rem 1rem; border-radius: var(--radius); background: var(--lamp); color: #1c1917; font-weight: 600; text-align: center }
