.help { width: min(48rem, 94vw); max-width: none }
header { display: flex; align-items: center; justify-content: space-between }
h2 { margin: 0 }
h3 { margin: 1rem 0 0.35rem; font-size: 0.95rem }
p { margin: 0 0 0.6rem }
.parts { display: grid; grid-template-columns: 3fr 2fr; gap: 0 2rem }

.fates { display: grid; grid-template-columns: auto 1fr; align-items: baseline; gap: 0.25rem 0.6rem; margin: 0 }
.fates dt { margin: 0; padding: 0 0.45rem; border: 1px solid var(--border); border-radius: 5px; background: var(--fate-fill); color: var(--fate); white-space: nowrap }
.fates dd { margin: 0 }

ul { margin: 0; padding: 0.5rem 0.75rem; border-radius: var(--radius); background: var(--bench); list-style: none }
li { margin: 0 }
li::before { content: ""; display: inline-block; width: 0.35rem; height: 0.75rem; margin-inline-end: 0.5rem; background: currentColor }

@media (width < 40rem) {
  .parts { grid-template-columns: 1fr }
}
