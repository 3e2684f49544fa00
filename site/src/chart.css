figure { display: flex; flex-direction: column; min-height: 0; margin: 0.7rem 0 0.1rem }
svg { flex: 0 1 auto; width: 100%; min-height: 0 }

.player { --tint: #c2560c }
.gran { --tint: #7b4b9b }
.stroke { --tint: #f6dca0 }
.change { --tint: #9cc3f0 }

rect { fill: var(--tint) }
text { fill: var(--ink); font-size: 11px; font-weight: 700; text-anchor: middle }
line { stroke: #33200f26 }
polyline { fill: none; stroke: var(--tint); stroke-width: 2.5; stroke-linejoin: round }
polyline.gran { stroke-width: 1.5; stroke-dasharray: 4 2 }

figcaption {
  display: flex;
  flex-wrap: wrap;
  gap: 0 0.9rem;
  margin: 0.1rem 0 0;
  color: #6b5335;
  font-size: 0.78rem;
}

figcaption span:not(.end)::before {
  content: "";
  display: inline-block;
  width: 0.7em;
  height: 0.7em;
  margin-inline-end: 0.35em;
  background: var(--tint);
}
