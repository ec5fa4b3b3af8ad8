.change { border-color: var(--primary); overflow-wrap: anywhere }
h3 { font-size: 1rem }
ul { margin: 0 }
