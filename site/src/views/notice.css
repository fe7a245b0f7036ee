.notice {
  display: flex;
  align-items: center;
  min-height: 52px;
  margin: -14px -14px 14px;
  padding: 6px 14px;
  border-radius: 11px 11px 0 0;
  background: var(--green-wash);
}

p { font-size: 0.83rem; line-height: 1.35 }
p :global(svg) { display: inline; width: 14px; height: 14px; vertical-align: -2px }
.example { font-size: inherit }
button { flex: none; margin-inline-start: auto }
