.folio {
  display: flex;
  padding: 1rem 0.5rem 1rem 0;
}

/* Tibetan letters are stacked, and need taller rows. */
.folio:has(:global([lang="bo"])) {
  --row: 2.5rem;
}

.margin {
  flex: none;
  margin-block: -1rem;
  padding: 1rem 0.9rem;
  border-right: 4px double var(--rule);
  color: var(--primary-text);
  font-family: var(--font-heading);
  font-weight: 700;
  text-align: center;
}

/* The sides give way, so the place itself stays in the middle at any width. */
.side {
  display: flex;
  flex: 1 1 0;
  min-width: 0;
  max-width: max-content;
  overflow-x: clip;
  color: var(--muted-foreground);
}

.before {
  justify-content: flex-end;
  padding-left: 1.5rem;
  mask-image: linear-gradient(to right, transparent, black 1.75rem);
}

.after {
  padding-right: 1.5rem;
  mask-image: linear-gradient(to left, transparent, black 1.75rem);
}

.here {
  display: flex;
  flex: none;
  max-width: 56%;
  margin-inline: 0.35rem;
  overflow: auto hidden;
  border-radius: 6px;
  outline: 2px solid var(--gold);
  font-weight: 600;
}

.column {
  flex: none;
}

.differs {
  background: color-mix(in oklab, var(--gold) 13%, transparent);
}

.cell {
  display: block;
  height: var(--row);
  padding-inline: 0.3rem;
  line-height: var(--row);
  white-space: nowrap;
}

.here .cell {
  padding-inline: 0.6rem;
  background: var(--tint);
  color: var(--ink);
  text-align: center;
}

/* Where a copy is lost, its row is hatched. */
.column .torn {
  min-width: 1.5rem;
  background: repeating-linear-gradient(135deg, var(--paper-edge) 0 1px, var(--paper) 1px 6px) fixed;
}
