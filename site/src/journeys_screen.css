.forecast { display: flex; align-items: center; gap: .25rem; font-size: .8125rem; font-weight: 500 }

/* A phone only has room for the icon, so the words are left for screen readers. */
@media (width < 50rem) {
  .forecast > span { position: absolute; width: 1px; height: 1px; overflow: hidden; clip-path: inset(50%) }
}
