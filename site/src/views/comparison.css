.comparison { width: min(60rem, 100vw - 24px); max-width: none }
.comparison :global(tr:has(.total)) { --row-background: var(--desk); font-weight: 600 }
.comparison :global(th), .comparison :global(th *) { white-space: normal }

header { display: flex; align-items: center; justify-content: space-between; margin-bottom: 12px }

.covered { padding: 2px 10px; border-radius: 999px; background: var(--green-wash); color: var(--primary-text); font-weight: 600 }
.not_theirs { color: var(--muted-foreground) }
.chosen { font-style: italic }
.note { display: block; color: var(--amber); font-weight: 400; white-space: normal }
.covered + .note { color: var(--primary-text) }
.unqualified { color: var(--amber) }
