.costly {
  display: grid;
  gap: 3px;
  margin: 0 8px 4px;
  padding: 11px 13px 12px;
  border-radius: 0 0 10px 10px;
  background: var(--amber-wash);
}

.flag, .all-clear { display: flex; align-items: center; gap: 6px; font-size: 0.8rem }
.flag { color: var(--amber); font-weight: 700 }
.all-clear { margin: 0 8px 4px; padding: 6px 10px; border-radius: 0 0 10px 10px; background: var(--green-wash) }
p :global(svg) { flex: none; width: 15px; height: 15px }

.culprit strong { font: 700 1.1rem var(--font-heading) }
.saving { font-size: 0.85rem }
.weeks { display: grid; gap: 2px; margin: 4px 0 0; padding-top: 6px; border-top: 1px solid color-mix(in srgb, var(--amber) 25%, transparent) }
.weeks > div { display: grid; grid-template-columns: 1fr auto; gap: 0 10px }
dt, dd { margin: 0; color: var(--foreground); font-size: 0.85rem; font-weight: 400; text-wrap: pretty }
dd { font-weight: 700; text-align: end }
.unpriced { grid-column: 1 / -1; color: var(--amber); font-weight: 400 }

.choices { display: flex; flex-wrap: wrap; gap: 6px; margin-top: 6px }
.choices button { padding-inline: 8px; background: var(--paper); box-shadow: 0 1px 2px #0003 }
