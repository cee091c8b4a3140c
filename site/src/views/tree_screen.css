.kinship {
  display: grid;
  grid-template-columns: repeat(auto-fit, minmax(min(32rem, 100%), 1fr));
  align-items: start;
  gap: 1.5rem 2.5rem;
}

h2 {
  margin: 0 0 0.65rem;
  font-size: 1.3rem;
}

p {
  margin-block: 0.9rem;
}

.drawing {
  padding: 1rem clamp(0.4rem, 2vw, 1.4rem);
}

.places {
  display: flex;
  flex-wrap: wrap;
  gap: 0 0.7rem;
  max-height: 6rem;
  overflow-y: auto;
}

.in-tree {
  display: flex;
  flex-wrap: wrap;
  gap: 0.3rem 1.4rem;
  min-width: 0;
  overflow-wrap: anywhere;
}

.in-tree p {
  flex-basis: 100%;
  max-width: none;
  margin: 0 0 0.3rem;
}

.apart {
  margin-top: 1.75rem;
}

.where {
  display: flex;
  flex-wrap: wrap;
  align-items: baseline;
  gap: 0 0.7rem;
}

@media (min-width: 38rem) {
  .drawing .large {
    --tree-row: 3.5rem;
  }
}
