.playbills > li { border-top: .3rem solid var(--primary) }
.playbills h2 { font-size: 1.6rem }
.empty :global(.tutu) { width: 4.5rem; height: 4.5rem }

dl { display: flex; flex-wrap: wrap; gap: .5rem 2rem; margin: auto 0 0; padding-top: 1rem; border-top: 1px solid var(--border) }
dt { color: var(--muted-foreground); font-size: .85rem; font-weight: 400 }
dd { margin: 0; font-size: 1.2rem; font-weight: 600 }
