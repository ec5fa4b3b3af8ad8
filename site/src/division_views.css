.bar { display: flex; gap: 2px; height: .7rem; overflow: hidden; border-radius: 1rem; background: var(--muted); print-color-adjust: exact }
.bar > span { background: var(--company, var(--muted-foreground)) }
.bar > .over { background: repeating-linear-gradient(-45deg, var(--company, gray) 0 2px, transparent 2px 6px) }

.standings > li { align-items: baseline }
.standings small, q { display: block; margin-inline-start: 1.1rem; white-space: normal }
q { margin-top: .25rem; font-style: italic; overflow-wrap: anywhere }
.shares { text-align: end }
.shares .approved-share { margin: 0; color: var(--muted-foreground); font-variant-numeric: tabular-nums; white-space: nowrap }
.outcome { font-variant-numeric: tabular-nums; white-space: nowrap }

.rounds { display: grid; gap: 1.25rem; padding: 0; list-style: none }
.rounds > li { display: grid; gap: .35rem; margin: 0 }
.rounds p { margin: 0 }
