.account { display: flex; align-items: center; gap: 0.5rem; color: inherit; text-decoration: none; line-height: 1.2 }
.account small { display: block; color: var(--muted-foreground); text-transform: capitalize }
a.brand { white-space: nowrap }
@media (max-width: 64rem) { .who { display: none } }
