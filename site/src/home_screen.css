.playbills { display: grid; grid-template-columns: repeat(auto-fill, minmax(min(100%, 21rem), 1fr)); gap: 1.25rem; padding: 0; list-style: none }
.playbills > li { position: relative; margin: 0; border-top: .3rem solid var(--primary); overflow-wrap: anywhere }
.playbills h2 { font-size: 1.6rem }
.empty :global(.tutu) { width: 4.5rem; height: 4.5rem }
