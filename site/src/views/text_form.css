form { display: flex; flex-flow: row wrap; align-items: center; gap: 0.5rem; max-width: none }
.text { flex: 1 1 17rem; width: auto }
input { font-family: var(--mono) }
small { padding-inline-end: 0.6rem; white-space: nowrap }
small:not(.danger) { color: var(--muted-foreground) }
select { width: auto; margin-inline-start: 1rem }

@media (width < 40rem) {
  .text { flex-basis: 100% }
  select { flex: 1; margin: 0 }
}
