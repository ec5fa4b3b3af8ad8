.answer { border-top: .3rem solid var(--primary) }

.choices { display: grid; grid-template-columns: 1fr 1fr; gap: .5rem; padding: 0; border: 0 }
.choices label { margin: 0; padding: .65rem .8rem; border: 1px solid var(--border); border-radius: var(--radius); font-weight: 600; cursor: pointer }
.choices label:has(:checked) { border-color: var(--primary); background: color-mix(in oklab, var(--primary) 8%, transparent) }

.suggestions { display: grid; gap: .35rem }
.suggestions button { flex-wrap: wrap; justify-content: space-between; height: auto }
