button.plain { width: auto; padding: 0; border-radius: 0.75rem 0.75rem 0.3rem 0.3rem }
button.plain[aria-pressed=true] { box-shadow: 0 0 0 3px var(--lamp) }
dt { white-space: nowrap }
dd { text-align: end }
