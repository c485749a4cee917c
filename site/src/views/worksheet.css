ol { display: grid; gap: 2px; margin: 0; padding: 0; list-style: none }

li {
  display: grid;
  grid-template-columns: 3.7rem 1rem minmax(0, 1fr) 1.4rem;
  align-items: center;
  gap: 0.3rem;
  margin: 0;
  padding: 1px 0.35rem;
  border-radius: 5px;
  color: var(--read);
  font-size: 0.8rem;
  line-height: 1.2rem;
}

li[data-role="new"] { color: var(--write) }
li[data-role="total"] { color: var(--xor) }
li[aria-current] { background: color-mix(in srgb, currentColor 16%, transparent); box-shadow: 0 0 0 1px }
li.pending { color: var(--dim) }

.label { white-space: nowrap }
.sign, .bits, .hex { font-family: var(--mono); text-align: center }
.bits { display: grid; grid-template-columns: repeat(8, 1fr); gap: 2px }
.bits i { height: 1.2rem; border-radius: 3px; background: #ffffff0d; font-style: normal }
.bits i.set { background: color-mix(in srgb, currentColor 34%, transparent); font-weight: 700 }

/* A gap between the halves makes it easier to match the bits with the two hex digits. */
.bits i:nth-child(n + 5) { translate: 3px }
