.markets { width: 44rem }

header { display: flex; align-items: baseline; justify-content: space-between }
header p { margin: 0; font-weight: 600 }

ol {
  display: grid;
  grid-template-columns: repeat(auto-fill, minmax(8.25rem, 1fr));
  gap: 0.6rem;
  margin: 1rem 0;
  padding: 0;
  list-style: none;
}

li { margin: 0 }

.tile {
  display: grid;
  justify-items: center;
  width: 100%;
  padding: 0.7rem 0.4rem;
  border: 2px solid transparent;
  border-radius: 0.6rem;
  background: #f3e2bd;
  color: var(--ink);
  text-align: center;
}

.tile:hover { background: #f8d992 }
.tile[aria-current="true"] { border-color: #b5371f }
.tile strong { font: bold 1.02rem var(--font-heading) }
.tile small { color: #6b5335 }

.layers { display: grid; align-content: end; gap: 2px; height: 3.2rem; margin-bottom: 0.4rem }
.layers span { width: 3.6rem; height: 0.5rem; border-radius: 0.25rem; background: var(--peel) }

.stars { color: #8a7450; font-size: 1.3rem; line-height: 1.3 }
.won { color: #d98300 }

/* Stet's look would exempt the current tile from a high-contrast theme, and leave it our colors. */
@media (forced-colors: active) {
  .tile[aria-current="true"] { forced-color-adjust: auto; border: 5px solid Highlight }
}
