.toolbar { display: flex; align-items: center }

.other-ways { display: flex; flex-wrap: wrap; margin-top: 6px }
.other-ways button { color: var(--primary-text) }

.column-heads {
  display: flex;
  justify-content: space-between;
  margin-top: 14px;
  padding-inline-end: 62px;
  color: var(--muted-foreground);
  font-size: 0.8rem;
}

.chore-list { margin: 0 0 6px; padding: 0; list-style: none; outline: none }
.empty { margin-top: 12px; padding: 28px 20px }

.total {
  display: flex;
  align-items: baseline;
  justify-content: space-between;
  padding-top: 10px;
  border-top: 3px double var(--rule);

  strong { font: 700 1.3rem var(--font-heading) }
}

/* On a phone the answer is a long way down. */
.jump { width: 100%; margin-top: 12px }

@media (width >= 780px) {
  .jump { display: none }
}
