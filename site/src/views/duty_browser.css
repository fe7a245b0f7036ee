.browser { width: min(56rem, 100vw - 24px); max-width: none; padding-bottom: 0 }

.areas { display: grid; grid-template-columns: repeat(auto-fill, minmax(15rem, 1fr)); gap: 18px 24px; margin-top: 14px }

fieldset { display: grid; align-content: start; gap: 5px; margin: 0; padding: 0; border: 0 }
legend { margin-bottom: 6px; padding: 0; font: 700 1.05rem var(--font-heading) }
label { font-weight: 400 }

footer {
  position: sticky;
  bottom: 0;
  display: flex;
  align-items: center;
  justify-content: space-between;
  padding-block: 12px;
  border-top: 1px solid var(--rule);
  background: inherit;
}
