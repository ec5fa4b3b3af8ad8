.calendar { display: flex; flex-wrap: wrap; justify-content: space-between; gap: .35rem }
.days { position: relative; width: 100%; height: 2.75rem; border-radius: var(--radius); background: var(--muted); print-color-adjust: exact }
.days > span { position: absolute; inset-block: 0; min-width: 4px; overflow: hidden; border-radius: var(--radius); background: var(--company); color: white; font-size: .85rem; line-height: 2.75rem; text-indent: .6rem; text-overflow: ellipsis; white-space: nowrap }
.turns small { margin-inline-start: 1.1rem }
form { max-width: none; --column-width: 11rem }
