@import "stet/look";

@palette { color: #b8321f; gray: warm }

:root {
  --font-heading: "Iowan Old Style", "Palatino Linotype", Palatino, Georgia, "Liberation Serif", serif;
  --paper: #fffaee;
  --rule: #e2d5b8;
  --sauce: #b8321f;
  --cobalt: #2b4f9c;
  --check: rgb(190 44 30 / 0.42);
  --lift: 0 6px 18px rgb(60 10 0 / 0.35);
}

/* The tablecloth. */
main {
  background:
    repeating-linear-gradient(45deg, rgb(255 255 255 / 0.08) 0 2px, transparent 2px 4px),
    repeating-linear-gradient(0deg, var(--check) 0 40px, transparent 40px 80px),
    repeating-linear-gradient(90deg, var(--check) 0 40px, transparent 40px 80px),
    #f1d9c4;
}

/* On a phone the plate comes between the card's two halves. */
main {
  display: grid;
  grid-template-columns: minmax(0, 40rem);
  justify-content: center;
  align-content: start;
  min-height: 100dvh;
}

/* A finger on the plate can't scroll, so the plate never fills the window. */
.stage { position: relative; justify-self: center; width: min(100%, 85svh) }

#plate {
  display: block;
  width: 100%;
  aspect-ratio: 1;
  cursor: pointer;
  touch-action: pinch-zoom;
  user-select: none;
  -webkit-tap-highlight-color: transparent;
}

.paper {
  display: grid;
  gap: 0.6rem;
  margin: 0.5rem;
  padding: 0.75rem;
  border-radius: 6px;
  background: var(--paper);
  box-shadow: var(--lift);
}

h1 {
  margin: 0;
  padding-bottom: 0.35em;
  border-bottom: 4px double var(--rule);
  color: var(--sauce);
  font-size: 1.35rem;
  font-style: italic;
  font-weight: 700;
  text-align: center;

  small { color: inherit; font-size: 0.7em; font-weight: 400 }
}

h2, h3 { font-family: var(--font-heading) }

.dish {
  text-align: center;

  h2 { color: var(--cobalt); font-size: 1.4rem; font-weight: 700 }
  p { min-height: 2lh; color: var(--foreground); text-wrap: balance }
}

.score {
  display: flex;
  align-items: center;
  gap: 1rem;

  dl { display: flex; gap: 1rem; text-align: center }
  dt { color: var(--muted-foreground); font-size: 0.8rem }
  dd { margin: 0; font: 700 2.2rem/1 var(--font-heading); font-variant-numeric: lining-nums }
}

#remark {
  flex: 1;
  align-content: center;
  min-height: calc(3lh + 1rem);
  padding: 0.5rem 0.75rem;
  border-radius: 6px;
  background: #f5ecd6;
  font-size: 0.875rem;

  &.trouble { background: #fbdcd3; color: #84200f }
}

#unkept { margin: 0; color: #84200f; font-size: 0.875rem; text-align: center }

.buttons {
  display: flex;
  flex-wrap: wrap;
  gap: 0.4rem;

  button { flex: auto }
  .ghost { padding-inline: 0.4rem }
  .ghost:not(:hover) { background: none; color: inherit }
}

.tools + #remark { margin: 0 }

.tools {
  display: grid;
  grid-template-columns: repeat(4, 1fr);
  gap: 0.4rem;

  button { padding-inline: 0.25rem }
  button:nth-last-child(-n + 2) { grid-column: span 2 }
  [aria-pressed="true"] { border-color: var(--cobalt); background: var(--cobalt); color: white }
}

.serve { display: grid; grid-template-columns: minmax(0, 1fr) 5.5rem auto; gap: 0.4rem }
.serve button { place-self: end stretch }

.share, .complaint {
  display: grid;
  align-items: center;
  gap: 0.4rem 0.75rem;
  font-size: 0.875rem;

  p { margin: 0 }
}

.share { grid-template-columns: auto minmax(0, 1fr) }
.share label { grid-column: span 2 }

.complaint {
  grid-template-columns: 1fr auto;
  padding: 0.5rem 0.75rem;
  border-radius: 6px;
  background: #fbdcd3;
  color: #84200f;
}

.lengths {
  padding-top: 0.7rem;
  border-top: 1px solid var(--rule);
  font-size: 0.8rem;

  h3 { display: flex; align-items: baseline; justify-content: space-between; font-size: 1rem }
  small { font: 0.75rem var(--font-sans) }
  ul { margin: 0.3rem 0 0; padding: 0 }
  li { display: grid; grid-template-columns: 4rem 1fr 6rem; align-items: center; margin: 0 }
  .sum { font-variant-numeric: tabular-nums; text-align: end }
}

.bar {
  display: flex;
  height: 0.55rem;

  span { border-radius: 1rem; transition: width 0.3s }
  .lying { background: currentColor }
  .wound { background: repeating-linear-gradient(110deg, currentColor 0 3px, transparent 3px 5px) }
}

.stars {
  display: inline-flex;
  color: #c4b694;

  span { display: flex }
  .earned { color: #c98a0a }
  .earned svg { fill: #f6c340 }
}

/* The smaller the plate, the lower this sits, so that it leaves the mouthful in view. */
.verdict.paper {
  position: absolute;
  inset: auto 0 calc(25% - 5.75rem);
  width: min(21rem, 90%);
  margin: auto;
  padding: 0.6rem 0.75rem 0.75rem;
  gap: 0.35rem;
  text-align: center;

  h2, p { margin: 0 }
  h2 { display: flex; align-items: center; justify-content: center; gap: 0.6rem }
  h2 { color: var(--sauce); font-size: 1.6rem; font-style: italic }

  @media (prefers-reduced-motion: no-preference) { animation: rise 0.3s ease-out }
}

@keyframes rise { from { opacity: 0; translate: 0 1rem } }

dialog {
  background: var(--paper);

  header { display: flex; align-items: center; justify-content: space-between; gap: 1rem }
  h2 { color: var(--sauce); font-size: 1.6rem; font-style: italic }
}

dialog.menu { width: 44rem }
dialog.menu p { margin: 0 }
dialog.help li + li { margin-top: 0.4rem }

.special {
  display: flex;
  flex-wrap: wrap;
  align-items: center;
  justify-content: center;
  gap: 0.5rem 1rem;
  padding-block: 0.6rem;
  border-block: 1px solid var(--rule);
}

.choices {
  display: grid;
  grid-template-columns: repeat(4, minmax(0, 1fr));
  gap: 0.25rem;

  @media (max-width: 36rem) { grid-template-columns: repeat(2, minmax(0, 1fr)) }
}

.choice {
  display: grid;
  justify-items: center;
  justify-content: stretch;
  gap: 0;
  padding: 0.4rem;
  border-radius: 8px;

  canvas { width: 100%; max-width: 140px }
  strong { color: var(--cobalt); font: 700 1.05rem var(--font-heading) }
  small { display: flex; align-items: center; gap: 0.4rem }
  &:hover, &[aria-current="true"] { background: #f3e6c6 }
}

.mine {
  padding-bottom: 0.6rem;
  border-bottom: 1px solid var(--rule);
  text-align: center;

  h3 { margin: 0; font-size: 1.15rem }
  ul { margin: 0; padding: 0 }
  li { display: grid; grid-template: 1fr auto / minmax(0, 1fr); margin: 0 }
  .choice { align-content: start; text-align: center; white-space: normal }
  .small { justify-self: center }
  .unchecked { align-content: center; height: 14rem }
}

/* A name may be one long word. */
.dish, .mine, dialog.confirm { overflow-wrap: anywhere }

/* On a wide screen the halves are stacked beside the plate. */
@media (min-width: 44rem) and (min-aspect-ratio: 1/1) {
  main {
    grid-template: 1fr auto auto 1fr / minmax(0, 100dvh) 23rem;
    align-content: stretch;
    column-gap: 1rem;
    padding-right: 1.25rem;
  }

  .stage { grid-area: 1 / 1 / 5; align-self: center; width: 100%; position: sticky; inset-block: 0 }
  .paper { gap: 0.9rem; margin: 0; padding: 1.25rem }
  header.paper { grid-area: 2 / 2; margin-block: 0.75rem }
  aside.paper { grid-area: 3 / 2; margin-bottom: 0.75rem }
  h1 { font-size: 1.85rem }
}
