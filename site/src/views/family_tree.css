.family-tree {
  display: flex;
  --tree-row: 2.5rem;
}

/* The drawing is six rows wide, so that its rows line up with the list's. */
svg {
  flex: none;
  width: calc(6 * var(--tree-row));
  height: auto;
  overflow: visible;
}

.descent {
  fill: none;
  stroke: var(--ink, var(--input));
  stroke-width: 2.2;
}

.slender {
  stroke-dasharray: 2 4;
}

.source {
  fill: var(--gold);
}

.family circle {
  fill: var(--paper);
  stroke: var(--ink, var(--primary-text));
  stroke-dasharray: 3.2 2.2;
  stroke-width: 1.8;
}

.family text {
  fill: var(--ink, var(--primary-text));
  font: italic 700 15px var(--font-heading);
  text-anchor: middle;
  dominant-baseline: central;
}

@media (prefers-reduced-motion: no-preference) {
  .descent {
    transition: d 0.45s ease, stroke 0.2s;
  }

  .family {
    animation: appear 0.6s;
  }
}

@keyframes appear {
  from { opacity: 0 }
}

ol {
  flex: 1;
  min-width: 0;
  margin: 0;
  padding: 0;
  list-style: none;
}

li {
  display: flex;
  align-items: center;
  gap: 0.55rem;
  height: var(--tree-row);
  margin: 0;
  color: var(--ink, inherit);
}

li b {
  display: grid;
  flex: none;
  place-items: center;
  width: calc(0.7 * var(--tree-row));
  height: calc(0.7 * var(--tree-row));
  border-radius: 50%;
  background: var(--ink, var(--primary-text));
  color: var(--paper);
  font-family: var(--font-heading);
}

li div {
  min-width: 0;
  overflow-x: clip;
  line-height: var(--tree-row);
  text-overflow: ellipsis;
  white-space: nowrap;
}

@media (max-width: 34rem) {
  .family-tree {
    --tree-row: 2rem;
  }
}

.left-out {
  margin: 0.4rem 0 0.25rem;
  font-size: 0.88rem;
}
