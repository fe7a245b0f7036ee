.controls { display: flex; flex-wrap: wrap; align-items: end; gap: 8px }
.controls label { flex: 1 1 11rem }

.draft {
  padding: 18px 22px;
  border: 1px solid var(--rule);
  border-top: 4px solid var(--brass);
  border-radius: 3px;
  background: light-dark(#fff, #2a2722);
  box-shadow: 0 4px 10px -6px #0006;
  font: 1.03rem / 1.45 var(--font-heading);
  overflow-wrap: anywhere;
}

h4 { margin: 0; font: 700 1.3rem / 1.2 var(--font-heading) }
h5 { margin: 14px 0 2px; color: var(--primary-text); font: 700 0.72rem var(--font-sans); letter-spacing: 0.08em; text-transform: uppercase }
.terms { font-style: italic }
.time { white-space: nowrap }
ul { margin: 0; padding-inline-start: 18px }
li { margin: 0 }
