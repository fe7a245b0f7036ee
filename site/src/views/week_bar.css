figure { margin: 0 }

.week { display: flex; height: 36px; overflow: hidden; border-radius: 8px }

.week > span {
  display: grid;
  place-items: center;
  overflow: hidden;
  box-shadow: inset -2px 0 var(--paper);
  font-size: 0.8rem;
  font-weight: 700;
}

.week > span:last-child { box-shadow: none }
.covered { background: var(--area); color: light-dark(#fff, #14120f) }

.elsewhere {
  background: repeating-linear-gradient(
    135deg,
    color-mix(in srgb, var(--area) 30%, var(--paper)) 0 3px,
    color-mix(in srgb, var(--area) 7%, var(--paper)) 3px 7px
  );
}

/* Her own hours are hollow, and stand a little way off from the hours that are paid for. */
.week > .yours { border: 2px solid var(--area); border-radius: 8px; box-shadow: none }
.week > :not(.yours) + .yours { margin-inline-start: 6px }

.sum { margin-top: 6px; color: var(--muted-foreground); font-size: 0.95rem; text-align: center }
.sum span { white-space: nowrap }
.sum b { color: var(--foreground) }

@media (prefers-reduced-motion: no-preference) {
  .week > span { transition: width 0.3s }
}
