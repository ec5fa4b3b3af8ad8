.masthead { display: grid; gap: 1rem; margin-bottom: 1.75rem; border-bottom: 1px solid var(--border) }
h1 { font-size: clamp(1.9rem, 4vw, 2.6rem); overflow-wrap: anywhere }
nav { display: flex; gap: clamp(.9rem, 3vw, 1.75rem); overflow-x: auto }
nav a { padding-block: .5rem; border-bottom: 2px solid transparent; color: var(--muted-foreground); font-weight: 500; text-decoration: none }
nav a:hover { color: var(--foreground) }
nav a[aria-current] { border-color: var(--primary); color: var(--primary-text) }

@media (max-width: 28rem) { nav { gap: .75rem; font-size: .85rem } }
@media print { nav { display: none } }
