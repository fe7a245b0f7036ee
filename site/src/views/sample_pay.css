.pay { display: flex; margin: 0; padding-block: 10px; border-radius: 10px; background: var(--desk) }
.pay > div { display: grid; flex: 1; align-content: end; padding-inline: 6px; text-align: center }
.pay > div + div { border-inline-start: 1px solid var(--rule) }

dt, dd { margin: 0; color: var(--muted-foreground); font-size: 0.8rem; font-weight: 400 }
.amount { color: var(--foreground); font: 700 clamp(1.15rem, 1.8vw, 1.5rem) / 1.3 var(--font-heading) }
