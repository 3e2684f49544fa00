.cart-panel {
  --column: clamp(4.25rem, 11cqw, 9rem);
  grid-area: cart;
  display: grid;
  grid-template: auto minmax(0, 17rem) / var(--column);
  align-content: start;
  gap: 0.4rem;
  height: 100cqh;
  padding: 0.25rem 0.3rem;
  font-size: clamp(0.75rem, min(1.3cqw, 3.2cqh), 1rem);
  line-height: 1.15;
}

.idle { opacity: 0.35 }

/* The cart is a wooden box on two wheels. */
.cart {
  --wheel: radial-gradient(circle, #e6bb55 0.15em, #7c828e 0.2em 0.5em, transparent 0.55em);
  display: grid;
  grid-template-rows: auto minmax(0, 1fr);
  height: 10.6em;
  max-height: 100%;
  padding-bottom: 1em;
  background:
    var(--wheel) 15% 100% / 1.1em 1.1em no-repeat,
    var(--wheel) 85% 100% / 1.1em 1.1em no-repeat;
}

h2 { margin: 0 0 0.2em; color: #d6bf9c; font: inherit; text-align: center; white-space: nowrap }

ol {
  display: grid;
  align-content: start;
  gap: 0.2em;
  margin: 0;
  padding: 0.25em;
  overflow: hidden auto;
  border-bottom: 0.3em solid #a5693a;
  border-radius: 0.25em;
  background: #6e4123;
  list-style: none;
}

li {
  margin: 0;
  padding: 0.15em 0;
  border-left: 0.4em solid var(--peel);
  border-radius: 0.4em;
  background: var(--cream);
  color: var(--ink);
  text-align: center;
}

.patched small {
  display: block;
  margin: 0 0.2em;
  outline: 1px dashed var(--cream);
  outline-offset: -1px;
  background: #44698d;
  color: white;
  font-size: 0.92em;
}

.layer-buttons { display: grid; grid-auto-rows: minmax(0, 1fr); gap: 0.2rem }

button {
  display: grid;
  grid-template: "number share" "apple apple" / auto 1fr;
  align-content: center;
  align-items: baseline;
  gap: 0;
  min-height: 0;
  padding: 0 0.35em;
  overflow: hidden;
  border-left: 0.4em solid var(--peel);
  border-radius: 0.5rem;
  background: var(--cream);
  color: var(--ink);
  font: inherit;
}

button strong { grid-area: number; font: bold 1.35em / 1.1 var(--font-heading) }
.apple { grid-area: apple }
.share { grid-area: share; font-weight: 700; font-variant-numeric: tabular-nums; text-align: end }

/* The shares are still worth reading when nothing can be marked. */
button[aria-disabled="true"] { background: #b9a888; opacity: 1 }

/* scene/paint.stet has the same color for the mark. */
button[aria-pressed="true"] { background: #1667c9; color: white; box-shadow: inset 0 0 0 2px white }

/* As the picture gets shorter, these spread sideways so that each button still suits a thumb. */
@container (height < 20.5rem) {
  .cart-panel { --column: 4.25rem; grid-template: minmax(0, 1fr) / var(--column) auto }
  .layer-buttons { grid-template-columns: var(--column) }
}

@container (height < 12.25rem) {
  .layer-buttons { grid-template-columns: repeat(2, var(--column)) }
}
