.notice { display: flex; flex-wrap: wrap; align-items: start; justify-content: end; gap: .5rem .875rem }
.notice > div { flex: 1 1 12rem; display: grid; gap: .125rem; overflow-wrap: anywhere }
.notice p { margin: 0 }
.notice small { white-space: normal }
.sign {
  display: grid; place-items: center; flex: none; width: 2.25rem; height: 2.25rem; border-radius: 50%;
  background: var(--destructive-soft); color: var(--destructive);
}
.sign.delay { background: var(--warning-soft); color: var(--warning) }
