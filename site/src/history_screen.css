.timeline { max-width: 48rem; padding: .5rem 0 0; list-style: none }
.timeline > li { position: relative; margin: 0 0 0 .35rem; padding: 0 0 1.1rem 1.25rem; border-inline-start: 1px solid var(--border); overflow-wrap: anywhere }
.timeline > li:last-child { padding-bottom: 0; border-color: transparent }
.timeline > li::before { content: ""; position: absolute; inset: .4rem auto auto -.35rem; width: .65rem; height: .65rem; border: 2px solid var(--muted-foreground); border-radius: 50%; background: var(--card) }
.timeline > .approval::before { border-color: var(--primary); background: var(--primary) }
p { margin: 0 }
.particular { color: var(--muted-foreground) }
