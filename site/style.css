@import "stet/look";

@palette { color: #0b6b78; gray: warm }

.form-dialog { width: 32rem }
.sections { --gap: 2rem; align-content: start }
.pair { display: grid; grid-template-columns: repeat(auto-fit, minmax(8.5rem, 1fr)); gap: 1rem; align-items: start }

/* A row of boxes or radio buttons that look like keys. Each input covers its label unseen. */
.choices { display: flex; flex-flow: row wrap; gap: .375rem; border: 0; padding: 0 }
.choices legend { font-size: inherit; font-weight: 500; margin-bottom: .375rem }
.choices label {
  position: relative; display: flex; flex: auto; align-items: center; justify-content: center; gap: .375rem;
  margin: 0; padding: .5rem .25rem; border: 1px solid var(--input); border-radius: var(--radius); white-space: nowrap;
}
.choices input { position: absolute; inset: 0; width: 100%; height: 100%; margin: 0; opacity: 0; cursor: pointer }
.choices label:has(:checked) { background: var(--primary); border-color: var(--primary); color: var(--primary-foreground) }
.choices label:has(:focus-visible) { outline: 2px solid var(--ring); outline-offset: 2px }
.choices .field-error { flex-basis: 100%; order: 1 }

/* Piers are stops on a line that runs down the page, --track from the left. */
.piers { --track: 6px; list-style: none; margin: 0; padding: 0 }
.piers > li {
  position: relative; display: flex; flex-wrap: wrap; align-items: center; gap: .125rem .5rem;
  min-height: 2rem; margin: 0; padding-left: 1.75rem;
}
.piers > li::before { content: ""; position: absolute; inset: 0 auto 0 var(--track); width: 4px; background: var(--primary) }
.piers > li:first-child::before { top: 50% }
.piers > li:last-child::before { bottom: 50% }
.piers > li::after {
  content: ""; position: absolute; left: calc(var(--track) - 6px); width: 16px; height: 16px;
  box-sizing: border-box; border: 4px solid var(--primary); border-radius: 50%; background: var(--card);
}
.piers > li.closed::after { border-color: var(--destructive); background: var(--destructive) }

.sign-in { width: 100%; max-width: 24rem; margin-inline: auto }
.signed-out { visibility: hidden }
.sign-in-again { width: 26rem; border: 0; background: none; box-shadow: none }
.sign-in-again[open] { display: grid; gap: 1rem }
.sign-in-again > .row { order: -1 }
.sign-in-again::backdrop { background: var(--background) }
fieldset[name=code] { display: contents }
