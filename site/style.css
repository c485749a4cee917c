@import "stet/look";

@palette { color: #0e7c9c; gray: cool }

:root {
  /* A long report brings a scroll bar with it, which mustn't push the buttons aside. */
  scrollbar-gutter: stable;

  --radius: 8px;
  --mono: ui-monospace, "SF Mono", "Cascadia Mono", Menlo, Consolas, "DejaVu Sans Mono", monospace;

  /* The bench is dark in both themes, as a rack is. */
  --bench: #0d141d;
  --chassis: #1a2532;
  --seam: #2e3d4f;
  --dim: #8fa1b5;

  /* Each of these colors means one thing wherever it appears. */
  --read: #4cc9f0;
  --xor: #bd9bff;
  --write: #ffffff;
  --parity: #f5c451;
  --fault: #ff7a59;
  --tape: #9db8ff;
  --tape-fill: #1f2c5c;
}

[data-fate="intact"] { --fate: var(--foreground); --fate-fill: var(--secondary) }
[data-fate="rebuilt"] { --fate: light-dark(#0b6b3a, #6ee7a0); --fate-fill: light-dark(#d3f5df, #143d2a) }
[data-fate="restored"] { --fate: light-dark(#2742a8, var(--tape)); --fate-fill: light-dark(#dde5ff, var(--tape-fill)) }
[data-fate="unwritten"] { --fate: var(--muted-foreground); --fate-fill: transparent }
[data-fate="unrestored"] { --fate: light-dark(#7a1fa2, #e9b3ff); --fate-fill: light-dark(#f5defe, #43204f) }
[data-fate="wrong"] { --fate: #ffffff; --fate-fill: #c81e5b }
[data-fate="missing"] { --fate: light-dark(#a33a16, #ff9a7e); --fate-fill: light-dark(#ffe9e0, #33201d) }
[data-fate="lost"] {
  --fate: #dde3ea;
  --fate-fill: repeating-linear-gradient(135deg, #1c2129 0 5px, #363e4a 5px 10px);
}

/* The damage report shows characters in the same type as the disks do. */
td.symbol { font-family: var(--mono) }
