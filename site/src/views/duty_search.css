.search { position: relative }

.search :global(svg) {
  position: absolute;
  inset: 12px auto auto 12px;
  width: 18px;
  height: 18px;
  color: var(--muted-foreground);
  pointer-events: none;
}

.search :global(input) { width: 100%; height: 42px; padding-inline-start: 38px; font-size: 1rem }

.suggestion {
  display: flex;
  flex: 1;
  align-items: center;
  justify-content: space-between;
  gap: 12px;
  margin-block: 5px;
  padding-inline-start: 9px;
  border-inline-start: 3px solid var(--area);

  strong { font-weight: 500 }
  small { display: block; color: var(--muted-foreground) }
}
