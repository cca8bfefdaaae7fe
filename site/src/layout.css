.account { display: flex; align-items: center; gap: 0.5rem; color: inherit; text-decoration: none; line-height: 1.2 }
.account small { display: block; color: var(--muted-foreground); text-transform: capitalize }
