.folio {
  display: grid;
  grid-template-columns: auto minmax(2.5rem, max-content) auto minmax(2.5rem, max-content);
  justify-content: start;
  padding: 1rem 0.5rem 1rem 0;
}

.margin {
  margin-block: -1rem;
  padding: 1rem 0.9rem;
  border-right: 4px double var(--rule);
  color: var(--primary-text);
  font-family: var(--font-heading);
  font-weight: 700;
  text-align: center;
}

/* The sides give way, so the place itself stays in the middle at any width. */
.side {
  display: flex;
  overflow: hidden;
  color: var(--muted-foreground);
}

.before {
  justify-content: flex-end;
  padding-left: 1.5rem;
  mask-image: linear-gradient(to right, transparent, black 1.75rem);
}

.after {
  padding-right: 1.5rem;
  mask-image: linear-gradient(to left, transparent, black 1.75rem);
}

.here {
  display: flex;
  margin-inline: 0.35rem;
  overflow-x: auto;
  border-radius: 6px;
  outline: 2px solid var(--gold);
  font-weight: 600;
}

.column {
  flex: none;
}

.differs {
  background: color-mix(in oklab, var(--gold) 13%, transparent);
}

.cell {
  display: block;
  height: var(--row);
  padding-inline: 0.3rem;
  line-height: var(--row);
  white-space: nowrap;
}

.here .cell {
  padding-inline: 0.6rem;
  background: var(--tint);
  color: var(--ink);
  text-align: center;
}
