.journey > header { display: flex; flex-wrap: nowrap; align-items: start; gap: .25rem }
.journey hgroup { flex: 1; overflow-wrap: anywhere }
.journey h2 { font-size: 1.25rem }
