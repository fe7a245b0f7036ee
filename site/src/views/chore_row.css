.chore {
  display: grid;
  grid-template-columns: minmax(0, 1fr) auto auto auto;
  align-items: center;
  margin: 0 -6px;
  padding: 7px 0 7px 6px;
  border-radius: 6px;
}

.chore.picked { background: var(--green-wash) }

.chore-name {
  display: grid;
  padding-inline: 9px 6px;
  border-inline-start: 4px solid var(--area);
  line-height: 1.3;
}

.chore:has(.raises-pay) { background: var(--amber-wash) }
.raises-pay { margin-inline-start: 6px; color: var(--amber) }
.raises-pay :global(svg) { display: inline; width: 15px; height: 15px; vertical-align: -2px }
.needs { color: var(--muted-foreground) }

/* It has a line of its own under the name, since a phone has no room for it beside the hours. */
.doer > :global(button) {
  display: flex;
  align-items: center;
  width: auto;
  min-width: 0;
  max-width: 100%;
  min-height: 26px;
  margin-top: 3px;
  padding-block: 0;
  padding-inline: 9px 28px;
  border: 1px solid var(--rule);
  border-radius: 13px;
  color: var(--muted-foreground);
  font-size: 0.82rem;
  line-height: 1.15;
  white-space: normal;
}

.doer.chosen > :global(button) { border-color: var(--primary); color: var(--primary-text); font-weight: 600 }

.stepper {
  display: flex;
  align-items: center;
  margin-inline-end: 4px;
  border: 1px solid var(--input);
  border-radius: 999px;

  button { display: grid; place-items: center; width: 26px; height: 30px; border-radius: 999px }
  :global(svg) { width: 14px; height: 14px }

  input {
    width: 44px;
    height: 30px;
    min-height: 0;
    padding: 0;
    border: 0;
    background: none;
    box-shadow: none;
    font-weight: 600;
    text-align: center;
  }
}

.problem { grid-column: 1 / -1; order: 1; margin-top: 4px; color: var(--destructive); font-size: 0.85rem; overflow-wrap: anywhere }
