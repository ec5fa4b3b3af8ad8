.playbills { display: grid; grid-template-columns: repeat(auto-fill, minmax(min(100%, 21rem), 1fr)); gap: 1.25rem; padding: 0; list-style: none }
.playbills > li { position: relative; margin: 0; border-top: .3rem solid var(--primary); overflow-wrap: anywhere }
.playbills h2 { font-size: 1.6rem }
.empty :global(.tutu) { width: 4.5rem; height: 4.5rem }

/* The title's link covers the whole card. */
h2 a { color: inherit; text-decoration: none }
h2 a::after { content: ""; position: absolute; inset: 0 }
.playbills > li:hover { border-color: var(--primary) }

dl { display: flex; flex-wrap: wrap; gap: .5rem 2rem; margin: auto 0 0; padding-top: 1rem; border-top: 1px solid var(--border) }
dt { color: var(--muted-foreground); font-size: .85rem; font-weight: 400 }
dd { margin: 0; font-size: 1.2rem; font-weight: 600 }
