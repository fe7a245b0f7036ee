.paste { width: min(46rem, 100vw - 24px); max-width: none }

form { max-width: none; margin-top: 10px }
textarea { min-height: 11rem; max-height: 50vh }
p { outline: none }

ul { margin: 0; padding: 0; list-style: none }

li {
  display: grid;
  grid-template-columns: minmax(0, 1fr) minmax(0, 1fr) 9.5rem;
  align-items: center;
  gap: 4px 14px;
  margin: 0;
  padding-block: 7px;
  border-top: 1px solid var(--rule);
}

q { font: italic 1.03rem var(--font-heading); overflow-wrap: anywhere }
select { width: 100% }
.outcome { text-align: end }
.left-out .outcome { color: var(--amber) }

.guess {
  display: inline-block;
  padding: 3px 8px;
  border: 1px dashed var(--amber);
  border-radius: 6px;
  background: var(--amber-wash);
  color: var(--amber);

  b { display: block }
}

@media (width < 600px) {
  li { grid-template-columns: minmax(0, 1fr) 8.5rem; grid-auto-flow: dense }
  select { grid-column: 1 / -1 }
}
