.waiting > li { flex-wrap: wrap; overflow-wrap: anywhere }
.waiting > li > div { flex: 1 1 16rem }
