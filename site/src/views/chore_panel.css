.toolbar { display: flex; align-items: center }

.example-note {
  display: flex;
  align-items: center;
  justify-content: space-between;
  gap: 8px;
  margin: -14px -14px 14px;
  padding: 9px 14px;
  border-radius: 11px 11px 0 0;
  background: var(--green-wash);
}

.chore-list { margin: 10px 0 0; padding: 0; list-style: none; outline: none }
.empty { margin-top: 12px; padding: 28px 20px }

.total {
  display: flex;
  align-items: baseline;
  justify-content: space-between;
  padding-top: 10px;
  border-top: 3px double var(--rule);

  strong { font: 700 1.3rem var(--font-heading) }
}
