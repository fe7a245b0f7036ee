@import "stet/look";

/* This sheet has the colors, the frame and what several views share. Each view has its own beside it. */
@palette { color: #1d6a54; gray: warm }

:root {
  --radius: 8px;
  --font-heading: "Iowan Old Style", "Palatino Linotype", Georgia, "Liberation Serif", serif;
  --desk: light-dark(#f6f0e3, #171613);
  --paper: light-dark(#fffdf8, #22201c);
  --rule: light-dark(#e6dcc8, #3a362f);
  --paint: #1a5444;
  --cream: #fbf3df;
  --brass: #d9ac56;
  --amber: light-dark(#85500a, #f0c274);
  --amber-wash: light-dark(#fcecc8, #382c15);
  --green-wash: light-dark(#e6f1e9, #1c3029);
}

/* A chore keeps its area's color wherever it's drawn. */
[data-area="front"] { --area: light-dark(#2b8068, #55b598) }
[data-area="stock"] { --area: light-dark(#3f74b0, #76a6dd) }
[data-area="making"] { --area: light-dark(#c25a36, #e58a68) }
[data-area="upkeep"] { --area: light-dark(#74802a, #aebb5c) }
[data-area="office"] { --area: light-dark(#7d5ba6, #b093d6) }
[data-area="publicity"] { --area: light-dark(#bb4a78, #e284ab) }

body { min-height: 100dvh; background: var(--desk) }
p { margin: 0 }

.awning {
  height: 34px;
  background: repeating-linear-gradient(90deg, var(--paint) 0 44px, #e9d9b2 44px 88px);
  mask:
    linear-gradient(#000 0 0) top / 100% 16px no-repeat,
    radial-gradient(22px 18px at 50% 0, #000 97%, transparent) 0 16px / 44px 18px repeat-x;
}

.page { max-width: 1480px; margin-inline: auto; padding: 0 clamp(12px, 2.2vw, 32px) }

.masthead {
  display: flex;
  flex-wrap: wrap;
  align-items: baseline;
  gap: 2px 20px;
  padding-block: 18px;

  h1 { margin: 0; font-size: clamp(1.9rem, 3vw, 2.4rem); letter-spacing: -0.02em }
  p { color: var(--muted-foreground); font-size: 1rem }
}

.desk {
  display: grid;
  grid-template-columns: minmax(0, 1fr);
  gap: 28px 24px;
  align-items: start;
  counter-reset: step;
}

@media (width >= 780px) {
  .desk { grid-template: auto 1fr / 372px minmax(0, 1fr) }
  #job { grid-area: 1 / 2 / 3 }
}

@media (width >= 1180px) {
  .desk { grid-template: auto / minmax(372px, 4fr) minmax(310px, 3.5fr) minmax(0, 5.3fr) }
  #job { grid-area: auto }
}

.step {
  display: flex;
  align-items: center;
  justify-content: space-between;
  min-height: 36px;
  margin-bottom: 10px;

  h2 { display: flex; align-items: center; gap: 9px; margin: 0; font: 700 1.35rem var(--font-heading); white-space: nowrap }

  h2::before {
    counter-increment: step;
    content: counter(step) / "";
    display: grid;
    place-items: center;
    width: 24px;
    height: 24px;
    border-radius: 50%;
    background: var(--paint);
    color: var(--cream);
    font: 700 0.8rem var(--font-sans);
  }
}

.paper {
  padding: 14px;
  border: 1px solid var(--rule);
  border-radius: 12px;
  background: var(--paper);
  box-shadow: 0 1px 2px #0000000d;
}

dialog h2 { margin: 0; font: 700 1.45rem var(--font-heading) }

.dot::before {
  content: "";
  display: inline-block;
  flex: none;
  width: 9px;
  height: 9px;
  margin-inline-end: 8px;
  border-radius: 3px;
  background: var(--area);
}

.fine-print { padding-block: 36px 24px; color: var(--muted-foreground); font-size: 0.85rem; text-align: center }
