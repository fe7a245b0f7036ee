.whole-week { padding: 10px 8px; border-radius: 10px; background: var(--green-wash); text-align: center }

dl { display: flex; margin: 0 0 4px }
dl > div { flex: 1 }
dl > div + div { border-inline-start: 1px solid color-mix(in srgb, var(--primary) 25%, transparent) }
dt, p { color: var(--muted-foreground); font-size: 0.8rem; font-weight: 400; text-wrap: balance }
dd { margin: 0; font: 700 clamp(1.15rem, 1.8vw, 1.5rem) / 1.3 var(--font-heading) }

.unpriced { color: var(--amber); font-weight: 600 }
