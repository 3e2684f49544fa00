@import "stet/look";

@palette { color: #b5371f; gray: warm }

:root {
  --font-heading: Georgia, "Iowan Old Style", serif;
  --ink: #33200f;
  --bark: #2a1a10;
  --cream: #fdf3dc;
  --cider: #f7ab1b;
  background: var(--bark);
}

main {
  display: grid;
  grid-template: auto minmax(0, 1fr) auto / minmax(0, 1fr);
  height: 100dvh;
  background: var(--bark);
  color: var(--cream);
}

main > header {
  display: grid;
  grid-template: "title progress tools" / 1fr auto 1fr;
  align-items: center;
  gap: 0 1rem;
  padding: 0.4rem 1.25rem;
}

h1 {
  grid-area: title;
  margin: 0;
  color: var(--cider);
  font-size: 1.4rem;
  font-style: italic;
  white-space: nowrap;
}

.tools { grid-area: tools; display: flex; justify-content: end; gap: 0.15rem }
.tools button { color: var(--cream) }
.tools .hurry[aria-pressed="true"] { background: var(--cider); color: var(--ink) }

/* In a high-contrast theme, Stet's look puts the theme's highlight behind a pressed button. */
@media (forced-colors: active) {
  .tools button[aria-pressed="true"] { color: HighlightText }
}

dialog { background: var(--cream); color: var(--ink) }
dialog h2 { margin: 0; font: bold 1.6rem var(--font-heading) }

.light button:not(.primary, .plain) { background: #ecd8ac; color: var(--ink) }
.light button:not(.primary, .plain):hover { background: #e3c98f }

.apple-pippin { --peel: #e0682b }
.apple-russet { --peel: #a4763a }
.apple-bramley { --peel: #74a838 }
.apple-mcintosh { --peel: #c42f35 }
.apple-windfall { --peel: #6f4f35 }
.apple-crab { --peel: #b8477e }

.stage {
  position: relative;
  display: grid;
  grid-template: "picture cart" minmax(0, 1fr) / minmax(0, 1fr) auto;
  align-items: start;
  container-type: size;
}

canvas {
  position: absolute;
  grid-area: picture;
  width: 100%;
  height: 100%;
  cursor: pointer;
}

/* A long press must not scroll, select or open a menu. */
canvas, .pedal, .layer-buttons {
  touch-action: none;
  user-select: none;
  -webkit-user-select: none;
  -webkit-touch-callout: none;
  -webkit-tap-highlight-color: transparent;
}

main > footer {
  display: grid;
  grid-template: "ledger pedal coach" / minmax(0, 1fr) 16rem minmax(0, 1fr);
  align-items: center;
  gap: 0.5rem 2rem;
  padding: 0.7rem 1.25rem 0.9rem;
}

.pedal {
  grid-area: pedal;
  height: 3.4rem;
  border-radius: 1rem;
  background: linear-gradient(#ffc94d, var(--cider));
  box-shadow: 0 5px 0 #a9650a;
  color: var(--ink);
  font: bold 1.3rem var(--font-heading);
  text-align: center;
}

.pedal.idle { opacity: 0.35 }

.pedal.held {
  translate: 0 4px;
  background: var(--cider);
  box-shadow: 0 1px 0 #a9650a;
}

/* Where room is short, the title takes two lines, and then the buttons narrow to fit. */
@media (max-width: 56rem), (height < 32rem) {
  h1 { min-width: 5.75em; line-height: 1; white-space: normal }
  .tools { gap: 0 }
  .tools button { min-width: 2.2rem; padding-inline: 0.4rem }
  .tools .icon { flex: 0 1 auto; min-width: 1.5rem; padding-inline: 0 }
}

/* On a narrow screen, the figures get rows of their own and the pedal is under a thumb. */
@media (max-width: 56rem) and (min-height: 32rem), (max-width: 38rem) {
  main > header {
    grid-template: "title tools" "progress progress" / 1fr minmax(0, auto);
    gap: 0;
    padding: 0.3rem 0.4rem 0.2rem 0.75rem;
  }

  h1 { font-size: clamp(0.95rem, 4.6vw, 1.4rem) }

  main > footer {
    grid-template: "coach" 1.4rem "pedal" "ledger" / minmax(0, 1fr);
    padding: 0.5rem 0.75rem 0.6rem;
  }

  .pedal { margin-bottom: 0.25rem }
}

@media (height < 32rem) and (width > 38rem) {
  main > header { gap: 0 0.5rem; padding: 0 0.4rem 0 0.75rem }
  main > footer { grid-template-columns: 1.3fr 10rem 1fr; gap: 1rem; padding: 0.3rem 0.75rem 0.5rem }
  h1 { font-size: 1.05rem }
  .pedal { height: 2.6rem; font-size: 1.1rem }
}

/* Here the figures can't be in the middle and leave the buttons enough room. */
@media (height < 32rem) and (38rem < width < 48rem) {
  main > header { grid-template-columns: 1fr auto minmax(0, auto) }
}

/* A window that's both narrow and short has no rows to spare, nor room for the title. */
@media (max-width: 38rem) and (max-height: 28rem) {
  main > header { grid-template: "progress tools" / 1fr minmax(0, auto); padding: 0 0.2rem 0 0.5rem }
  h1 { position: absolute; clip-path: inset(50%) }
  .tools button { flex: 0 1 auto; min-width: 1.5rem; width: 2rem; padding-inline: 0 }

  main > footer {
    grid-template: "coach coach" "ledger pedal" / minmax(14.5rem, 3fr) 2fr;
    gap: 0.1rem 0.5rem;
    padding: 0.15rem 0.5rem 0.3rem;
  }

  .pedal { height: 2.6rem; font-size: clamp(0.8rem, 3.4vw, 1.1rem); line-height: 1.1 }
}

/* The cloths have to be seen, so in a very short window it's the footer that gives way. */
@media (max-height: 20rem) {
  main { grid-template-rows: auto minmax(min(5rem, 50dvh), 1fr) minmax(0, auto) }
  main > footer { overflow-y: auto }
}
