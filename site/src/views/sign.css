.sign { transform-origin: 50% 4px }

svg { display: block; width: 230px; margin-inline: auto }
path { fill: none; stroke: #a98443; stroke-width: 1.4 }
circle { fill: var(--brass); stroke: #85642a }

.board {
  padding: 20px 22px 22px;
  border-radius: 12px;
  outline: 1.5px solid var(--brass);
  outline-offset: -8px;
  background: linear-gradient(160deg, #216652, var(--paint) 55%, #154638);
  box-shadow: 0 6px 14px -6px #00000073;
  color: var(--cream);
  text-align: center;
}

.wanted { color: #ecc878; font-size: 0.75rem; font-weight: 700; letter-spacing: 0.28em; text-transform: uppercase }
h3, .blank { margin-block: 2px 4px; font: 700 clamp(1.7rem, 2.5vw, 2.3rem) / 1.15 var(--font-heading) }
.blank { width: 60%; margin: 6px auto 10px; border-bottom: 2px dotted var(--brass) }
.summary { font: italic 1.02rem / 1.3 var(--font-heading); text-wrap: balance }

.holds {
  display: flex;
  flex-wrap: wrap;
  justify-content: center;
  gap: 5px;
  margin: 10px 0 0;
  padding: 0;
  list-style: none;

  li { margin: 0; padding: 1px 10px; border-radius: 999px; background: #ffffff1f; font-size: 0.78rem }
}

@media (prefers-reduced-motion: no-preference) {
  .sign { animation: swing 0.9s ease-out }
}

@keyframes swing {
  0% { rotate: -2deg }
  35% { rotate: 1.2deg }
  70% { rotate: -0.5deg }
}
