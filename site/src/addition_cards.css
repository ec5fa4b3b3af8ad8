.heading { display: flex; justify-content: space-between; align-items: baseline; gap: 1rem }
h3 { font-family: var(--font-heading); font-size: 1.25rem }
.price { white-space: nowrap }
.cost-label { font-size: .875rem; font-weight: 400 }
.withdrawn { background: none; border-style: dashed }
.withdrawn .price { color: var(--muted-foreground); font-weight: 400; text-decoration: line-through }

.answers { display: grid; gap: .3rem; padding: 0; list-style: none; font-size: .9rem }
.answers > li { display: flex; justify-content: space-between; gap: 1rem; margin: 0 }
.stage { margin: 0; --gap: .25rem .6rem }
