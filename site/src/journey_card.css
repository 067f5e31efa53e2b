.journey { margin-top: 1rem }
.journey > header { margin: 0; display: grid; grid-template-columns: 1fr auto auto; align-items: center; gap: .125rem; overflow-wrap: anywhere }
.journey h2 { font-size: 1.25rem }
.journey :global(.verdict), .punctuality { font-size: .875rem; font-weight: 600 }
.route, .arrive-by { grid-column: 1 / -1 }
