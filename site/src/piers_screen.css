/* The piers are stops on a line that runs down the page. */
.piers { list-style: none; margin: 0; padding: 0 }
.piers li { display: flex; align-items: center; gap: .25rem; min-height: 2.75rem; margin: 0; position: relative }
.piers li::before { content: ""; position: absolute; inset: 0 auto 0 4.5rem; width: 4px; background: var(--primary) }
.piers li:first-child::before { top: 50% }
.piers li:last-child::before { bottom: 50% }
.piers li::after {
  content: ""; position: absolute; left: calc(4.5rem - 6px); width: 16px; height: 16px;
  box-sizing: border-box; border: 4px solid var(--primary); border-radius: 50%; background: var(--card);
}
.piers .mark { flex: 0 0 3.5rem; margin-right: 2.25rem; text-align: right; color: var(--muted-foreground); white-space: nowrap }
.piers strong { flex: 1; overflow-wrap: anywhere }
