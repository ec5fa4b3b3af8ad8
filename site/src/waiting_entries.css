.waiting > li { flex-wrap: wrap; overflow-wrap: anywhere }
.waiting > li > div { flex: 1 1 16rem }

/* A list's small text is otherwise cut off after one line. */
.waiting small { white-space: normal }
