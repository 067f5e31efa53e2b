.days { display: flex; align-items: center; gap: .375rem }
.day {
  flex: 1 1 0; align-self: stretch; min-width: 0; height: auto; display: grid; justify-items: center; align-content: start;
  gap: .125rem; padding: .5rem 0; border: 1px solid var(--border); border-radius: var(--radius); background: var(--card);
}
.day small { color: var(--muted-foreground) }
.day strong { font-size: 1.25rem; line-height: 1.2 }
.day:hover { border-color: var(--primary) }
.day[aria-pressed=true] { border-color: var(--primary); box-shadow: 0 0 0 1px var(--primary); background: var(--selected) }

@media (width < 40rem) {
  .days { gap: .25rem; margin-inline: -.75rem }
  .days > .icon { width: 1.5rem; min-width: 0 }
}
