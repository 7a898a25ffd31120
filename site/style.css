@import "stet/look";

@palette { color: #14666b; gray: warm }

/* The colors are Venice's: lagoon water, Istrian stone, brick and lamplight. */
:root {
  --font-heading: "Iowan Old Style", "Palatino Linotype", Palatino, Georgia, "Liberation Serif", serif;
  --lagoon: #0f4549;
  --stone: light-dark(#faf6ee, #181715);
  --brick: light-dark(#a63d25, #f0a088);
  --lamplight: #f0bd55;
}

@media screen {
  body { background: var(--stone) }

  .shell > header, .shell > header nav { background: var(--lagoon); color: #fff; border: 0 }
  .shell > header :is(a, button) { color: #d5e7e5 }
  .shell > header :is(nav a:hover, nav a[aria-current], button:enabled:hover) { color: #fff; background: #ffffff22 }
  .shell > header svg { color: inherit }
  .shell > header :focus-visible { outline-color: var(--lamplight) }
  .shell > header .brand { color: #fff; font: 600 1.25rem var(--font-heading) }
}

.brand img { width: 1.6rem; height: 1.6rem }

h1 { font-size: 2.1rem; letter-spacing: -0.01em }
h2 { font: 600 1.45rem var(--font-heading) }

.alert { max-width: none }
.alert:has(> button) { flex-wrap: wrap; align-items: center }

main.flow > section:not(.panel) { border-top: 0; padding-top: 0 }
section > header > :has(input[type=search]), section > header > input { flex: 0 1 18rem }

.panel {
  --row-background: var(--card);
  margin-inline: 0;
  padding: 0.5rem 1.25rem;
  background: var(--card);
  border: 1px solid var(--border);
  border-radius: 0.75rem;
}

.panel.roomy { padding: 1.25rem }

/* A name with a line of small print under it. */
.named { display: grid; justify-items: start; min-width: 0; overflow-wrap: anywhere }
.named > :first-child { font-weight: 600 }
.named small { color: var(--muted-foreground); font-weight: 400 }

.stage-leaving { background: light-dark(#f8ddd2, #4d2519); color: light-dark(#8c2f19, #f8c3b1) }
.stage-arriving { background: light-dark(#fbe9bd, #47370f); color: light-dark(#6b4a00, #f6d68d) }
.stage-staying { background: light-dark(#d2e9e6, #143f41); color: light-dark(#0f4f53, #a9dcd8) }
.stage-expected { background: light-dark(#e2e4f5, #2a2d4d); color: light-dark(#3a4187, #c4c8f2) }
.stage-gone, .stage-empty { background: var(--secondary); color: var(--muted-foreground) }

/* A name that opens its form when it's pressed. */
.editable { display: inline; padding: 0; text-align: start; cursor: pointer }
.editable svg { display: inline; width: 0.8rem; height: 0.8rem; margin-left: 0.4rem; color: var(--muted-foreground); vertical-align: baseline }
.editable:hover { background: none; color: var(--primary-text); text-decoration: underline }

.form-dialog { width: min(36rem, 100vw - 1.5rem) }
.other-action { margin-right: auto }

/* Fields that stand side by side, as far as there's room. */
.fields { display: flex; flex-wrap: wrap; gap: 0.5rem 0.75rem; align-items: start }
.fields > label { flex: 1 1 8.5rem; min-width: 0 }
.fields > .long { flex: 2 1 17.75rem }
.fields > .short { flex-basis: 4rem }
.fields :is(input, select) { width: 100%; min-width: 0 }
.fields > button { align-self: end }
.fields:has(> button) > label { flex-basis: 4rem }
.fields > .field-error { order: 1; flex-basis: 100%; margin: 0 }

/* A row of headline amounts, of which the last is the one that matters most. */
.figures { display: flex; flex-wrap: wrap; gap: 0.5rem clamp(0.9rem, 3vw, 2rem); margin: 0 }
.figures.spread { justify-content: space-between }
.figures dd { margin: 0; font: 600 clamp(1.05rem, 3vw, 1.45rem) var(--font-heading) }
.figures > :last-child dd { color: var(--brick) }

.part { margin-top: 0; padding-top: 0.75rem }
.part section > header { display: flex; flex-wrap: wrap; gap: 0.5rem; align-items: center; margin-bottom: 0.75rem }
.part section > header > :first-child { flex: 1 1 20rem; max-width: none; margin: 0 }

.stamp {
  padding: 0.05rem 0.6rem;
  border: 2px solid;
  border-radius: 0.3rem;
  color: var(--success);
  font-weight: 700;
  letter-spacing: 0.06em;
  rotate: -4deg;
}

.address { white-space: pre-line }

@page { margin: 16mm }

@media print {
  :root { color-scheme: light }
  .shell > header, .screen-only { display: none }
}
