.lead { margin-bottom: 8px; color: var(--muted-foreground) }
.lead b { color: var(--foreground) }

.usual { margin: 0; padding: 0; list-style: none; outline: none }

li {
  display: grid;
  grid-template-columns: minmax(0, 3fr) minmax(0, 1fr) 2.2rem 5.2rem;
  align-items: center;
  gap: 8px;
  min-height: 30px;
  margin: 0;
}

.name { padding-block: 3px; line-height: 1.2 }
.bar > span { display: block; height: 10px; border-radius: 3px; background: color-mix(in srgb, var(--area) 30%, var(--paper)) }
.offered .bar > span { background: var(--area) }
.percent { font-variant-numeric: tabular-nums; text-align: end }

.state { display: flex; align-items: center; justify-content: center; gap: 4px; font-size: 0.8rem }
.state :global(svg) { width: 14px; height: 14px }
.unqualified { color: var(--amber) }
.taken { color: var(--muted-foreground) }
