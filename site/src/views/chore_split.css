.halves { display: flex; flex-wrap: wrap; gap: 16px 22px; outline: none }
.covered, .yours { flex: 1 1 13rem }
.elsewhere { flex: 1 1 15rem }

h4 { margin-bottom: 6px; font: 700 1.02rem var(--font-heading) }
ul { margin: 0; padding: 0; list-style: none }
li { display: grid; grid-template-columns: 1fr auto; gap: 0 8px; margin: 0; padding-block: 3px }
b { font-weight: 600; white-space: nowrap }
.name { display: flex; align-items: baseline }

small { grid-column: 1 / -1; padding-inline-start: 17px; color: var(--muted-foreground) }
.lacks { color: var(--amber) }
.extra { color: var(--primary-text) }

.reassign { display: flex; flex-wrap: wrap; grid-column: 1 / -1; gap: 6px; margin-block: 4px 2px; padding-inline-start: 17px }
.reassign button { padding-inline: 6px }

.helper { margin-bottom: 6px; padding: 5px 10px 8px; border: 1px dashed var(--input); border-radius: 8px }
.who { color: var(--muted-foreground); font-size: 0.82rem }
.who span { white-space: nowrap }
.who button { font-size: inherit }
