.total { font-weight: 700 }

/* A long ledger scrolls under its header. On paper it runs on over the sheets. */
@media screen { .ledger { max-height: 80dvh } }
