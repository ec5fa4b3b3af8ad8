.addition { display: grid; grid-template-columns: minmax(0, 1fr) 23rem; grid-template-rows: auto 1fr; gap: 1.5rem 2rem; align-items: start; margin-top: 1.75rem }
.summary, .workings { grid-column: 1 }
.actions { grid-area: 1 / 2 / 3 }
.heading { display: flex; flex-wrap: wrap; justify-content: space-between; align-items: baseline; gap: 0 1rem }
.heading h2 { margin: 0; font-size: 1.8rem; overflow-wrap: anywhere }
.price { font-size: 1.5rem }
.details { white-space: pre-line; overflow-wrap: anywhere }

@media (width < 56rem) {
  .addition { display: flex; flex-direction: column; align-items: stretch }
}
