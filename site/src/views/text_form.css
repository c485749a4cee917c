form { display: flex; flex-flow: row wrap; align-items: center; gap: 0.5rem; max-width: none }
.text { flex: 1 1 17rem; width: auto }
input { font-family: var(--mono) }
small { padding-inline-end: 0.6rem; white-space: nowrap }
small:not(.danger) { color: var(--muted-foreground) }
select { width: auto; margin-inline-start: 1rem }

@media (width < 40rem) {
  .text { flex-basis: 100% }
  button :global(svg) { display: none }
  button { padding-inline: 0.55rem }
  form { gap: 0.5rem 0.3rem }
  select { flex: 1 1 7rem; margin: 0 }
}
