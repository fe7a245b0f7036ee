.count { color: var(--muted-foreground) }

.priority {
  display: grid;
  grid-template-columns: auto 1fr;
  align-items: center;
  gap: 5px 10px;
  margin-bottom: 12px;

  .segmented { display: flex; width: auto }
  button { flex: 1; padding-inline: 6px }
  small { grid-column: 1 / -1; color: var(--muted-foreground) }
}

.jobs { display: grid; gap: 8px; margin: 0; padding: 0; list-style: none; outline: none }
.jobs li { margin: 0 }

.job {
  position: relative;
  display: grid;
  grid-template-columns: minmax(0, 1fr);
  gap: 6px;
  width: 100%;
  padding: 10px 14px 12px;
  border: 1px solid var(--rule);
  border-radius: 10px;
  background: var(--paper);
  text-align: start;
}

.job:hover { border-color: var(--primary) }
.job[aria-pressed="true"] { border-color: var(--primary); box-shadow: 0 0 0 1px var(--primary) }

.whole-catalog { gap: 4px; max-height: 582px; padding: 2px; overflow-y: auto }
.whole-catalog .job { padding-block: 7px }

/* The job stays in view beside a long ranking. */
@media (width >= 1180px) {
  .ranked { max-height: 835px; margin: -3px; padding: 3px; overflow-y: auto }
}

.job-line { display: flex; align-items: baseline; gap: 8px }
.place { color: var(--muted-foreground); font: italic 1.05rem var(--font-heading) }
.job-title { flex: 1; font: 700 1.08rem var(--font-heading) }
.rate { font-variant-numeric: tabular-nums }

.measures { display: grid; grid-template-columns: 1fr 1fr; gap: 14px }
.measure { display: grid; align-content: space-between; gap: 3px; color: var(--muted-foreground); font-size: 0.8rem }
.measure b { color: var(--foreground) }
.hours { --fill: light-dark(#2b8068, #55b598) }
.work { --fill: light-dark(#c08f30, var(--brass)) }

.meter { height: 6px; overflow: hidden; border-radius: 3px; background: var(--rule) }
.meter > span { display: block; height: 100%; border-radius: 3px; background: var(--fill) }

.more { display: flex; justify-content: space-evenly; margin-top: 8px }
.more button { color: var(--primary-text) }

@media (prefers-reduced-motion: no-preference) {
  .meter > span { transition: width 0.3s }
}
