.piers { --track: 4.5rem }
.piers li { min-height: 2.75rem; padding-left: 0; flex-wrap: nowrap }
.mark { flex: 0 0 3.5rem; margin-right: 2rem; text-align: right; color: var(--muted-foreground); white-space: nowrap }
.piers strong { flex: 1; overflow-wrap: anywhere }
