.partner { display: grid; grid-template-columns: 1fr 6.5rem 1fr auto; gap: .75rem; align-items: start }
.partner > button { margin-top: 1.6rem }

@media (width < 40rem) {
  .partner { grid-template-columns: 1fr 6rem auto; padding-top: 1rem; border-top: 1px solid var(--border) }
  .partner > :global(:nth-child(3)) { grid-area: 2 / 1 / auto / -1 }
}
