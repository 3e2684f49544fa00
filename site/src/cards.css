/*
 * A card's sizes are the variables below. It has their full values in a stage that's 34rem high or
 * more. In a shorter one, exactly one of the bands under "Sizes" says how they differ.
 */
.note {
  --spare-height: 2rem;
  --card-padding: 1rem 1.25rem 1.1rem;
  --text-size: 1em;
  --heading-size: 1.75rem;
  --paragraph-gap: 0.4rem;
  --paragraph-leading: 1.35;
  --footer-gap: 0.8rem;
  --goal-padding: 0.3rem;
  --goal-leading: initial; /* That of the page. */
  --lesson-size: 1.05rem;
  --lesson-leading: 1.3;
  --chart-display: flex;

  /* Most of the smaller cards share this padding. */
  --snug: 0.7rem 1rem 0.8rem;

  position: absolute;
  inset: min(1rem, 2.5cqh) auto auto 1.25rem;
  width: clamp(16rem, 31vw, 26rem);
  max-height: calc(100% - var(--spare-height));
  padding: var(--card-padding);
  overflow: auto;
  border-radius: 0.75rem;
  background: var(--cream);
  box-shadow: 0 6px 24px #2a1a1066;
  color: var(--ink);
  font-size: var(--text-size);
}

h2 { margin: 0; font: bold var(--heading-size) / 1.15 var(--font-heading) }
p { margin: var(--paragraph-gap) 0 0; line-height: var(--paragraph-leading) }
footer { display: flex; flex-wrap: wrap; gap: 0.5rem; margin-top: var(--footer-gap) }

.kicker {
  margin: 0;
  color: #a5301a;
  font-size: 0.75rem;
  font-weight: 700;
  letter-spacing: 0.08em;
  text-transform: uppercase;
}

.order { font-weight: 700 }
.unsaved { color: #a5301a; font-weight: 700 }
.lesson { font: italic var(--lesson-size) / var(--lesson-leading) var(--font-heading) }

/* A result never has to be scrolled for want of a little room, since its chart gets flatter. */
.results {
  display: flex;
  flex-direction: column;
  width: min(clamp(22rem, 31vw, 26rem), 100% - 2.5rem);
}

.results :global(figure) { display: var(--chart-display) }

ul { margin: 0.6rem 0 0; padding: 0; list-style: none }

li {
  display: flex;
  align-items: center;
  gap: 0.6rem;
  margin: 0;
  padding: var(--goal-padding) 0;
  border-bottom: 1px solid #33200f22;
  line-height: var(--goal-leading);
}

li strong { margin-inline-start: auto; font-variant-numeric: tabular-nums; white-space: nowrap }

.star { display: flex; color: #a89878 }
.star :global(svg) { width: 1.5rem; height: 1.5rem }
.met .star { color: #b9760a }
.met .star :global(svg) { fill: var(--cider) }

/* Places. A card stands in the top left corner, but for these. */

/* In the scene's tall layout, it lies snugly along the bottom so that the stack can be seen. */
@container (aspect-ratio < 1.15) {
  .note {
    --spare-height: 1rem;
    --card-padding: var(--snug);
    inset: auto 0.5rem 0.5rem;
    width: auto;
    max-width: 30rem;
    margin-inline: auto;
  }

  /* This leaves room for Gran, who is in the bottom left corner. */
  .note.aside { left: 52%; margin: 0 }
  .aside h2 { font-size: 1.2rem }

  /* Where there's the width for it, a result keeps clear of the rider too. */
  @container (width >= 36rem) {
    .results { max-width: min(30rem, 55%); margin-right: 0 }
  }
}

/* In the wide layout a result is too tall to fit above the rider, so it stands on the right. */
@container (aspect-ratio >= 1.15) and (height >= 20rem) {
  .results { right: 1.25rem; left: auto }
}

/* Sizes. No band builds on another. A result has more in it, so it shrinks sooner. */

@container (30rem <= height < 34rem) {
  .note { --card-padding: var(--snug); --heading-size: 1.35rem; --footer-gap: 0.5rem }
}

@container (26rem <= height < 30rem) {
  .note { --card-padding: var(--snug); --heading-size: 1.35rem; --footer-gap: 0.5rem }

  .results {
    --spare-height: 1rem;
    --text-size: 0.85rem;
    --goal-padding: 0.1rem;
    --lesson-size: 0.95rem;
  }
}

/* From here down, as on a phone on its side, there's no room for the chart. */
@container (20rem <= height < 26rem) {
  .note {
    --spare-height: 1rem;
    --card-padding: var(--snug);
    --text-size: 0.85rem;
    --heading-size: 1.35rem;
    --footer-gap: 0.5rem;
  }

  .results { --goal-padding: 0.1rem; --lesson-size: 0.95rem; --chart-display: none }
}

@container (16rem <= height < 20rem) {
  .note {
    --spare-height: 1rem;
    --card-padding: var(--snug);
    --text-size: 0.85rem;
    --heading-size: 1.35rem;
    --footer-gap: 0.5rem;
  }

  .results {
    --spare-height: 0.5rem;
    --card-padding: 0.4rem 1rem;
    --heading-size: 1.1rem;
    --footer-gap: 0.4rem;
    --goal-padding: 0;
    --goal-leading: 1.3rem;
    --lesson-size: 0.95rem;
    --chart-display: none;
  }
}

/* A window of 320 by 320 or more leaves the picture at least 12.5rem. A card has to fit that. */
@container (height < 16rem) {
  .note {
    --spare-height: 0.5rem;
    --card-padding: 0.3rem 0.6rem 0.4rem;
    --text-size: 0.85rem;
    --heading-size: 1.1rem;
    --paragraph-gap: 0.2rem;
    --paragraph-leading: 1.2;
    --footer-gap: 0.3rem;
  }

  .results {
    --goal-padding: 0;
    --goal-leading: 1.15rem;
    --lesson-size: 0.85rem;
    --lesson-leading: 1.15;
    --chart-display: none;
  }

  .unsaved { margin: 0; font-size: 0.75rem }
}

/* Short forms. Two cards leave something out and move when room is short. */

/* The browser scrolls to the button that has the focus, so a short result has its lesson last. */
@container (height < 20rem) {
  .results { inset: 0.25rem auto auto 0.5rem; width: min(22rem, 100% - 1rem) }
  .results .kicker { display: none }
  ul { margin-top: 0.1rem }
  .star :global(svg) { width: 1.15rem; height: 1.15rem }
  .lesson { order: 1 }
}

/* Beside a cart there's less room, and Gran's card mustn't hide the changes that she's showing. */
@container (width < 60rem) {
  .note.aside.slim {
    display: flex;
    flex-direction: row-reverse;
    align-items: center;
    gap: 0.5rem;
    inset: auto auto 0.25rem 0.25rem;
    width: auto;
    padding: 0.25rem 0.5rem 0.25rem 0.25rem;
  }

  .slim .kicker { display: none }
  .aside.slim h2 { font-size: 0.9rem }
  .slim footer { margin: 0 }
}

@media (prefers-reduced-motion: no-preference) {
  .met .star { animation: pop 0.45s backwards }
  .met:nth-child(2) .star { animation-delay: 0.25s }
  .met:nth-child(3) .star { animation-delay: 0.5s }
}

@keyframes pop {
  from { scale: 0; rotate: -90deg }
  70% { scale: 1.4 }
}
