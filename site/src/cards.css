.note {
  position: absolute;
  inset: min(1rem, 2.5cqh) auto auto 1.25rem;
  width: clamp(16rem, 31vw, 26rem);
  max-height: calc(100% - 2rem);
  padding: 1rem 1.25rem 1.1rem;
  overflow: auto;
  border-radius: 0.75rem;
  background: var(--cream);
  box-shadow: 0 6px 24px #2a1a1066;
  color: var(--ink);
}

h2 { margin: 0; font: bold 1.75rem / 1.15 var(--font-heading) }
p { margin: 0.4rem 0 0; line-height: 1.35 }
footer { display: flex; flex-wrap: wrap; gap: 0.5rem; margin-top: 0.8rem }

.kicker {
  margin: 0;
  color: #a5301a;
  font-size: 0.75rem;
  font-weight: 700;
  letter-spacing: 0.08em;
  text-transform: uppercase;
}

.order { font-weight: 700 }
.unsaved { color: #a5301a; font-weight: 700 }
.lesson { font: italic 1.05rem / 1.3 var(--font-heading) }

/* A result never has to be scrolled for want of a little room, since its chart gets flatter. */
.results {
  display: flex;
  flex-direction: column;
  width: min(clamp(22rem, 31vw, 26rem), 100% - 2.5rem);
}

ul { margin: 0.6rem 0 0; padding: 0; list-style: none }

li {
  display: flex;
  align-items: center;
  gap: 0.6rem;
  margin: 0;
  padding: 0.3rem 0;
  border-bottom: 1px solid #33200f22;
}

li strong { margin-inline-start: auto; font-variant-numeric: tabular-nums; white-space: nowrap }

.star { display: flex; color: #a89878 }
.star :global(svg) { width: 1.5rem; height: 1.5rem }
.met .star { color: #b9760a }
.met .star :global(svg) { fill: var(--cider) }

/* In the scene's tall layout, a card lies along the bottom so that the stack can still be seen. */
@container (aspect-ratio < 1.15) {
  .note {
    inset: auto 0.5rem 0.5rem;
    width: auto;
    max-width: 30rem;
    max-height: calc(100% - 1rem);
    margin-inline: auto;
    padding: 0.7rem 1rem 0.8rem;
  }

  /* This leaves room for Gran, who is in the bottom left corner. */
  .note.aside { left: 52%; margin: 0 }
  .aside h2 { font-size: 1.2rem }
}

/* The result's card is too tall to fit above the rider, so it stands on the other side. */
@container (aspect-ratio >= 1.15) and (height >= 20rem) {
  .results { right: 1.25rem; left: auto }
}

@container (aspect-ratio < 1.15) and (width >= 36rem) {
  .results { max-width: min(30rem, 55%); margin-right: 0 }
}

@container (height < 34rem) {
  .note { padding: 0.7rem 1rem 0.8rem }
  h2 { font-size: 1.35rem }
  footer { margin-top: 0.5rem }
}

@container (height < 30rem) {
  .results { max-height: calc(100% - 1rem); font-size: 0.85rem }
  li { padding: 0.1rem 0 }
  .lesson { font-size: 0.95rem }
}

/* A phone on its side has no room for the chart. */
@container (height < 26rem) {
  .note { max-height: calc(100% - 1rem); font-size: 0.85rem }
  .note :global(figure) { display: none }
}

/* The browser scrolls to the button that has the focus, so here the lesson comes after it. */
@container (height < 20rem) {
  .results {
    inset: 0.25rem auto auto 0.5rem;
    width: min(22rem, 100% - 1rem);
    max-height: calc(100% - 0.5rem);
    padding-block: 0.4rem;
  }

  .results .kicker { display: none }
  .results h2 { font-size: 1.1rem }
  .results ul { margin: 0.1rem 0 0 }
  .results li { padding: 0; line-height: 1.3rem }
  .results footer { margin-top: 0.4rem }
  .star :global(svg) { width: 1.15rem; height: 1.15rem }
  .lesson { order: 1 }
}

/* In a window of 320 by 320 or more, the picture is at least 12.5rem high. A card has to fit that. */
@container (height < 16rem) {
  .note { max-height: calc(100% - 0.5rem); padding: 0.3rem 0.6rem 0.4rem }
  h2 { font-size: 1.1rem }
  p { margin-top: 0.2rem; line-height: 1.2 }
  footer, .results footer { margin-top: 0.3rem }
  .results li { line-height: 1.15rem }
  .unsaved { margin: 0; font-size: 0.75rem }
  .lesson { font-size: 0.85rem; line-height: 1.15 }
}

/* Beside a cart there's less room, and Gran's card mustn't hide the changes that she's showing. */
@container (width < 60rem) {
  .note.aside.slim {
    display: flex;
    flex-direction: row-reverse;
    align-items: center;
    gap: 0.5rem;
    inset: auto auto 0.25rem 0.25rem;
    width: auto;
    padding: 0.25rem 0.5rem 0.25rem 0.25rem;
  }

  .slim .kicker { display: none }
  .aside.slim h2 { font-size: 0.9rem }
  .slim footer { margin: 0 }
}

@media (prefers-reduced-motion: no-preference) {
  .met .star { animation: pop 0.45s backwards }
  .met:nth-child(2) .star { animation-delay: 0.25s }
  .met:nth-child(3) .star { animation-delay: 0.5s }
}

@keyframes pop {
  from { scale: 0; rotate: -90deg }
  70% { scale: 1.4 }
}
